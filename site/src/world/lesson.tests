import ../rules/honeycomb { Column, Row, spot }
import ../rules/number { Number, one }
import ../rules/primes { PrimeSet }
import ./geometry { center_of }
import ./building { factored }
import ./scenes { Scene }
import ./surprise { build_surprise }
import ./tools { Brush, Tool }

fn blank() -> Lesson { Lesson.of(World(), "", is_puzzle: false) }

fn tap_at(column: Column, row: Row) -> Tap { Tap(spot(column, row), [factored(6)], 600) }

fn jar_at(column: Int, wanted: Number = factored(5)) -> Jar {
  Jar { left: column - 8, right: column + 8, top: 46, wanted }
}

fn with_taps(taps: List<Tap>) -> Lesson { Lesson { ..blank(), taps } }

fn with_jars(jars: List<Jar>) -> Lesson { Lesson { ..blank(), jars, is_puzzle: true } }

fn with_cell(held: Number) -> Lesson {
  var lesson = blank()
  lesson.tank.pour(spot(111, 61), held)
  lesson
}

// For each of the page's limits, a lesson that just keeps to it, and one that just breaks it.
pub fn lessons_at_limits() -> List<(Lesson, Lesson)> {
  taps = List.filled_by(13, k => tap_at(8 * k, 5))
  six = with_taps([tap_at(9, 9)])
  [
    (with_taps(taps[..12]), with_taps(taps)),
    (with_taps([tap_at(9, 5)]), with_taps([tap_at(9, 4)])),
    (with_taps([tap_at(9, 9), tap_at(9, 14)]), with_taps([tap_at(9, 9), tap_at(9, 13)])),
    (with_taps([Tap(999, [factored(6)], 2400)]), with_taps([Tap(999, [factored(6)], 2401)])),
    (with_taps([Tap(999, [factored(6)], 1)]), with_taps([Tap(999, [], 1)])),
    (six, with_taps([Tap(999, [factored(6), one], 1)])),
    (
      with_taps([Tap(999, [factored(1_000_000)], 1)]),
      with_taps([Tap(999, [factored(1 << 20)], 1)]),
    ),
    (with_jars([jar_at(56), jar_at(73)]), with_jars([jar_at(56), jar_at(8), jar_at(72)])),
    (with_jars([jar_at(56, factored(2))]), with_jars([jar_at(56, one)])),
    (with_jars([jar_at(56, factored(1_000_000))]), with_jars([jar_at(56, factored(2_000_000))])),
    (with_jars([jar_at(56)]), with_jars([])),
    (with_cell(factored(108_839_116_800_000_000)), with_cell(factored(1 << 20))),
  ]
    + ["a", "数", "🙂", "e\u{301}", "कि"].map(
      character => (
        Lesson { ..blank(), question: character.repeat(200) },
        Lesson { ..blank(), question: character.repeat(201) },
      )
    )
}

test "a lesson may reach each of the page's limits, but not pass it" {
  for (kept, broken) in lessons_at_limits() {
    expect kept.is_within_limits() and not broken.is_within_limits()
  }
}

test "every scene is within the limits as it opens" {
  set_time_limit(120s)
  scene = each(Scene.all)
  expect Lesson.of(scene.build(), scenes.about(scene), scene.is_puzzle).is_within_limits()
}

test "so is any surprise" (seed: Int) {
  var world = World()
  build_surprise(edit world, seed)
  expect Lesson.of(world, "", is_puzzle: false).is_within_limits()
}

// With so few places, taps and jars often meet.
type Near = Int where 0 <= it < 24
type Poured = Int where 2 <= it <= 1_000_000
pub type Move = use(Tool, Near, Near, Poured) | step | turn_over | toggle_taps

pub fn after_moves(moves: [Move]) -> World {
  var world = World()
  for move in moves {
    match move {
      :use(tool, column, row, value) => {
        brush = Brush { tool, number: Number.of(value), passes: PrimeSet.of([2, value]) }
        brush.press(edit world, center_of(spot(column, row + 38)))
      }
      :step => for _ in 0..3 { world.step() }
      :turn_over => if world.can_turn_over() { world.turn_over() }
      :toggle_taps => world.are_taps_open = not world.are_taps_open
    }
  }

  world
}

test "whatever a person makes is within the limits" (moves: List<Move>) {
  set_time_limit(120s)
  expect Lesson.of(after_moves(moves), "", is_puzzle: false).is_within_limits()
}

test "so are taps that are hung as near to each other as they can be" {
  set_time_limit(120s)
  var world = World()
  brush = Brush { tool: :tap, number: factored(6), passes: PrimeSet.of([]) }
  for k in 0..400 {
    brush.press(edit world, center_of(spot(k * 4 % 111, k * 2 % 61)))
    expect could_hang(world.taps)
  }
}

test "however long a lesson waits with its taps shut, it then goes the same way" {
  lesson = Lesson.of(Scene.fifteen.build(), "", is_puzzle: true)
  var prompt = lesson.start(), late = lesson.start()
  for _ in 0..7 { late.step() }
  (prompt.are_taps_open, late.are_taps_open) = (true, true)
  for _ in 0..40 {
    prompt.step()
    late.step()
  }

  expect prompt.tank == late.tank and prompt.tank != lesson.tank
}
