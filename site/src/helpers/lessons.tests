// Tanks that try the limits of what a link may hold.
import ../rules/honeycomb { Column, Row, cell_count, spot }
import ../rules/number { Number, one }
import ../rules/primes { PrimeSet, prime_count }
import ../world/building { factored }
import ../world/jars { Jar }
import ../world/lesson { Lesson }
import ../world/taps { Tap }
import ../world/tools { Brush, Tool }
import ../world/world { World }
import ./tanks { place }

fn blank() -> Lesson { Lesson.of(World(), "", is_puzzle: false) }

fn tap_at(column: Column, row: Row) -> Tap { Tap(spot(column, row), [factored(6)], 600) }

fn jar_at(column: Int, wanted: Number = factored(5)) -> Jar {
  Jar { left: column - 8, right: column + 8, top: 46, wanted }
}

fn with_taps(taps: List<Tap>) -> Lesson { Lesson { ..blank(), taps } }

fn with_jars(jars: List<Jar>) -> Lesson { Lesson { ..blank(), jars, is_puzzle: true } }

fn with_cell(held: Number) -> Lesson {
  var lesson = blank()
  lesson.tank.pour(spot(111, 61), held)
  lesson
}

// For each of the page's limits, a lesson that just keeps to it, and one that just breaks it.
pub fn lessons_at_limits() -> List<(Lesson, Lesson)> {
  taps = List.filled_by(13, k => tap_at(8 * k, 5))
  six = with_taps([tap_at(9, 9)])
  [
    (with_taps(taps[..12]), with_taps(taps)),
    (with_taps([tap_at(9, 5)]), with_taps([tap_at(9, 4)])),
    (with_taps([tap_at(9, 9), tap_at(9, 14)]), with_taps([tap_at(9, 9), tap_at(9, 13)])),
    (with_taps([Tap(999, [factored(6)], 2400)]), with_taps([Tap(999, [factored(6)], 2401)])),
    (with_taps([Tap(999, [factored(6)], 1)]), with_taps([Tap(999, [], 1)])),
    (six, with_taps([Tap(999, [factored(6), one], 1)])),
    (
      with_taps([Tap(999, [factored(1_000_000)], 1)]),
      with_taps([Tap(999, [factored(1 << 20)], 1)]),
    ),
    (with_jars([jar_at(56), jar_at(73)]), with_jars([jar_at(56), jar_at(8), jar_at(72)])),
    (with_jars([jar_at(56, factored(2))]), with_jars([jar_at(56, one)])),
    (with_jars([jar_at(56, factored(1_000_000))]), with_jars([jar_at(56, factored(2_000_000))])),
    (with_jars([jar_at(56)]), with_jars([])),
    (with_cell(factored(108_839_116_800_000_000)), with_cell(factored(1 << 20))),
  ]
    + ["a", "数", "🙂", "e\u{301}", "कि"].map(
      character => (
        Lesson { ..blank(), question: character.repeat(200) },
        Lesson { ..blank(), question: character.repeat(201) },
      )
    )
}

// Every cell has all 25 primes or nearly so, and no cell or sieve is like the one before it.
pub fn fullest_lesson() -> Lesson {
  var world = World()
  for at in 0..cell_count {
    var held = Number { powers: [3; prime_count] }
    for prime in 0..7 { held.powers[prime] = u8((at >> (2 * prime)) & 3) }
    world.tank.pour(at, if at == spot(50, 20) { factored(108_839_116_800_000_000) } else { held })
    world.tank.set_sieve(at, PrimeSet.of([97, at % 2 + 2]))
  }

  Lesson.of(world, "🙂".repeat(200), is_puzzle: false)
}

// With so few places, taps and jars often meet.
type Near = Int where 0 <= it < 24
type Poured = Int where 2 <= it <= 1_000_000
pub type Move = use(Tool, Near, Near, Poured) | step | turn_over | toggle_taps

pub fn after_moves(moves: [Move]) -> World {
  var world = World()
  for move in moves {
    match move {
      :use(tool, column, row, value) => {
        held = Brush { tool, number: Number.of(value), passes: PrimeSet.of([2, value]) }
        held.press(edit world, place(column, row + 38))
      }
      :step => for _ in 0..3 { world.step() }
      :turn_over => if world.can_turn_over() { world.turn_over() }
      :toggle_taps => world.are_taps_open = not world.are_taps_open
    }
  }

  world
}
