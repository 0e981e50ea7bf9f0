import ../helpers/lessons { Move, after_moves, lessons_at_limits }
import ./scenes { Scene }
import ./surprise { build_surprise }

test "a lesson may reach each of the page's limits, but not pass it" {
  for (kept, broken) in lessons_at_limits() {
    expect kept.is_within_limits() and not broken.is_within_limits()
  }
}

test "every scene is within the limits as it opens" {
  set_time_limit(120s)
  scene = each(Scene.all)
  expect Lesson.of(scene.build(), scenes.about(scene), scene.is_puzzle).is_within_limits()
}

test "so is any surprise" (seed: Int) {
  var world = World()
  build_surprise(edit world, seed)
  expect Lesson.of(world, "", is_puzzle: false).is_within_limits()
}

test "whatever a person makes is within the limits" (moves: List<Move>) {
  set_time_limit(120s)
  expect Lesson.of(after_moves(moves), "", is_puzzle: false).is_within_limits()
}

test "however long a lesson waits with its taps shut, it then goes the same way" {
  lesson = Lesson.of(Scene.fifteen.build(), "", is_puzzle: true)
  var prompt = lesson.start(), late = lesson.start()
  for _ in 0..7 { late.step() }
  (prompt.are_taps_open, late.are_taps_open) = (true, true)
  for _ in 0..40 {
    prompt.step()
    late.step()
  }

  expect prompt.tank == late.tank and prompt.tank != lesson.tank
}
