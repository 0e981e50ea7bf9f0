import ../helpers/lessons { Move, after_moves, fullest_lesson, lessons_at_limits }
import ../helpers/tanks { brush, number, place, run_until_still }
import ../rules/digits { written }
import ../rules/honeycomb { neighbors, spot }
import ../rules/primes { prime_count, primes }
import ./scenes { Scene }
import ./world { World }

fn fragment_for(world: World) -> Text { fragment_of(Lesson.of(world, "Why?", is_puzzle: false)) }

fn opened(fragment: Str) -> World { (lesson_in(fragment) else panic("it was refused")).start() }

test "whatever a person makes opens as it was shared" (moves: List<Move>, question: Text) {
  set_time_limit(120s)
  world = after_moves(moves)
  shared = Lesson.of(world, question.first_bytes(200), is_puzzle: world.jars.size == 1)
  expect lesson_in(fragment_of(shared)) == shared
}

test "each scene opens as it was shared, and a puzzle's link has room for any likely address" {
  set_time_limit(120s)
  scene = each(Scene.all)
  shared = Lesson.of(scene.build(), scenes.about(scene), scene.is_puzzle)
  expect lesson_in(fragment_of(shared)) == shared
  if scene.is_puzzle { expect fragment_of(shared).size < 1500 }
}

test "a tap that has poured 100 of its 600 pours just the other 500" {
  set_time_limit(120s)
  var world = World()
  brush(:tap, 6).press(edit world, place(56, 6))
  for _ in 0..100 { world.step() }
  world = opened(fragment_for(world))
  expect world.tank.counts[..3] == [100, 100, 0]

  run_until_still(edit world)
  expect world.tank.counts[..3] == [600, 600, 0] and world.taps.is_empty()
}

test "a tap that's partway through a batch pours the rest of it, and then the next number" {
  set_time_limit(120s)

  // It has poured 60: eight each of 2 to 8, and four 9s.
  fragment = fragment_for(Scene.sorter.build())
  var first = opened(fragment), second = opened(fragment), next = List<Number?>()
  for _ in 0..50 {
    next.push(first.taps[1].number())
    first.step()
    second.step()
  }

  expect first.tank == second.tank
  expect next[..13] == [9, 9, 9, 9, 10, 10, 10, 10, 10, 10, 10, 10, 11].map(Number.of)
}

test "a full tank with no two neighbors equal opens with every cell and the ledger as they were" {
  set_time_limit(120s)
  shared = fullest_lesson()
  cells = shared.tank.numbers
  expect every at in 0..cell_count { neighbors(at).all(next => cells[next] != cells[at]) }

  tank = opened(fragment_of(shared)).tank
  expect tank == shared.tank and tank.counts.all(count => count > 0)
  expect written(tank.numbers[spot(50, 20)]) == "108,839,116,800,000,000"

  // Firefox takes addresses of up to a megabyte, and Chromium two.
  expect fragment_of(shared).size < 400_000
}

test "a cell that has been dropped into until it takes no more is shared, even after it trades" {
  set_time_limit(120s)
  var world = World()
  for prime in primes {
    for _ in 0..300 { brush(:drop, prime).press(edit world, place(50, 20)) }
  }

  expect world.tank.counts[..4] == [19, 12, 8, 7] and world.tank.counts[24] == 3
  for _ in 0..3 {
    expect opened(fragment_for(world)).tank == world.tank
    world.step()
  }
}

// ## Links that are refused

test "a link that's cut short anywhere, or has any one character changed, is refused" {
  set_time_limit(120s)
  var world = World()
  brush(:pour, 12).press(edit world, place(50, 20))
  fragment = fragment_for(world)
  expect lesson_in(fragment) is not none and lesson_in("{fragment}A") is none
  for at in 0..fragment.size {
    expect lesson_in(fragment[..at]) is none
    for other in List.filled_by(95, k => "{Char(u8(k + 32))}") + ["", "é"] {
      changed = "{fragment[..at]}{other}{fragment[at + 1..]}"
      expect changed == fragment or lesson_in(changed) is none
    }
  }
}

test "a link opens if it reaches one of the page's limits, and is refused if it passes one" {
  for (kept, broken) in lessons_at_limits() {
    expect lesson_in(fragment_of(kept)) == kept and lesson_in(fragment_of(broken)) is none
  }
}

fn forged(contents: [u8]) -> Text { "tank-{sealed(contents)}" }

test "a link with too few cells or too many is refused" {
  var pack = packed(Lesson.of(World(), "", is_puzzle: false))
  expect lesson_in(forged(bytes.encode(pack))) is not none
  for count in [0, 2, 50_000] {
    expect lesson_in(forged(bytes.encode(Packed {
      ..pack,
      passes: List.filled(count, pack.passes[0]),
    }))) is none
  }

  pack.numbers[0].length -= 1
  expect lesson_in(forged(bytes.encode(pack))) is none
}

test "a forged link with a true checksum is refused, or else opens a tank with a true ledger" (
  changes: List<(u16, u8)>,
) {
  set_time_limit(120s)
  var world = World()
  brush(:jar, 5).press(edit world, place(56, 6))
  world.taps.push(Tap(spot(56, 6), [number(10), number(97)], 300))
  for _ in 0..3 { world.step() }
  var contents = bytes.encode(packed(Lesson.of(world, "é", is_puzzle: true)))
  for (at, byte) in changes[..min(changes.size, 2)] { contents[Int(at) % contents.size] = byte }
  found = lesson_in(forged(contents)) else return
  world = found.start()
  world.are_taps_open = true
  world.step()
  for prime in 0..prime_count {
    expect world.tank.counts[prime] == world.tank.numbers.sum(held => Int(held.powers[prime]))
  }
}

// ## Links that have been handed out

fn sample_lesson() -> Lesson {
  var world = World()
  brush(:jar, 5).press(edit world, place(56, 6))
  world.taps.push(Tap(spot(56, 6), [number(10), number(97)], 300))
  _ = world.taps[0].drip(edit world.tank)
  world.tank.set_sieve(spot(50, 14), PrimeSet.of([5]))
  Lesson.of(world, "Où?", is_puzzle: true)
}

test "a link that the first version of Share made still opens" {
  handed_out = [
    "tank-hzIDrAxJM7o5GUKQrmCwAQGhBLo5rUL4xSTzYkMBAAFYGQAAAAAAAAAAAAAAAAAAAAAAAAAAAAAAAAEZ2AI",
    "ZLAEBowLerMW1QBnYAkMBAAEBQBlHGKEEBlUNcix7Ov4YQEMAAAEYLhgwRE_DuT-4QwLerMW1gRuNG____wEZUga",
    "BG40EAYEbjRv___8BGf0NgRuNAAGBG40b____AQ-BG40AAYEbjRv___8BGF-BG40AAYEbjRv___8BD4EbjQABgRu",
    "NG____wEYX4EbjQABgRuNG____wEPgRuNAAGBG40b____ARhfgRuNAAGBG40b____AQ-BG40AAYEbjRv___8BGF-",
    "BG40AAYEbjRv___8BD4EbjQABgRuNG____wEYX4EbjQABgRuNG____wEPgRuNAAGBG40b____ARhfgRuNAAGBG40",
    "b____AQ-BG40AAYEbjRv___8BGF-BG40AAYEbjRv___8BD4EbjQABgRuNG____wEYX4EbjQABgRuNG____wEPgRu",
    "NAAGBG40b____ARhfgRuNAAGBG40b____AQ-BG40AAYEbjRv___8BGF-BG40AAYEbjRv___8BD4EbjQABgRuNG__",
    "__wEYX4EbjQABgRuNG____wEPgRuNAAGBG40b____ARhfgRuNAAGBG40b____AQ-BG40AAYEbjRv___8BGF-BG40",
    "AAYEbjRv___8BD4EbjQABgRuNG____wEYX4EbjQABgRuNG____wEPgRuNAAGBG40b____ARhfgRuNAAGBG40b___",
    "_AQ-BG40AAYEbjRv___8BGC8.cae47809",
  ].join("")
  expect lesson_in(handed_out) == sample_lesson()
}
