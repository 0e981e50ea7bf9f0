// What the GPU draws.
import shading { vec2 }
import test_tabs { wait }
import ../helpers/pixels { color_at, look, open_empty_with_gpu, open_with_gpu, seen_at }
import ../helpers/tabs { ledger, open_page, point_at, touch }
import ../helpers/tanks { place }
import ../picture/lens { Lens }

with test_tabs

test "the first screen has water, a sieve, the 3s that it holds, and the 2s that it passed" {
  set_time_limit(5m)
  tab = open_with_gpu()
  look(tab)
  expect seen_at(tab, place(4, 4)) == "dark"
  expect seen_at(tab, place(13, 19) + vec2(0, 0.38)) == "yellow"
  expect seen_at(tab, place(16, 18)) == "red"
  expect seen_at(tab, place(17, 48)) == "yellow"
}

test "a cell has a bead of its factors' colors and lights the water, and the brush has a ring" {
  set_time_limit(5m)
  tab = open_empty_with_gpu(1920, 1200)  // A bead is only a few pixels across.
  tab.click("6")
  touch(tab, place(50, 50))
  tab.click("Scoop")
  point_at(tab, place(20, 30))
  wait(1s)  // The first scene's glow has to fade.
  look(tab)
  expect seen_at(tab, place(50, 50) + vec2(0.1, 0)) == "yellow"
  expect seen_at(tab, place(50, 50) + vec2(-0.1, 0)) == "red"
  expect seen_at(tab, place(50, 50) + vec2(0, 0.32)) == "orange"
  expect color_at(tab, place(50, 52)).r > color_at(tab, place(80, 52)).r + 15
  expect seen_at(tab, place(20, 30) + vec2(3.7, 0)) == "gray"
}

test "8 and 16 are drawn in 2's yellow, and 12 isn't" {
  set_time_limit(5m)
  tab = open_empty_with_gpu(1440, 860)
  for value in [8, 12, 16] {
    tab.click("{value}")
    touch(tab, place(4 * value, 50))
  }

  tab.hover("Read")
  wait(1s)
  look(tab)
  expect [8, 12, 16].map(value => seen_at(tab, place(4 * value, 50) + vec2(0.32, 0)))
    == ["yellow", "orange", "yellow"]
}

test "the lens shows a cell's number, in a ring of its factors" {
  set_time_limit(5m)
  tab = open_empty_with_gpu(1440, 860)  // In a smaller window, the hole in a 0 is too fine to find.
  tab.click("10")
  touch(tab, place(50, 50))
  tab.click("Read")
  look(tab)
  middle = Lens(place(50, 50)).center
  expect seen_at(tab, middle + vec2(1.2, -1.9)) == "yellow"
  expect seen_at(tab, middle + vec2(-1.2, -1.9)) == "blue"

  // A line across the middle crosses the 1's stroke, and the two sides of the 0.
  for (start, strokes) in [(F32(-1.4), 1), (F32(0), 2)] {
    is_dark =
      List.filled_by(15, k => seen_at(tab, middle + vec2(start + F32(k) * 0.1, 0)) == "dark")
    expect List.filled_by(14, k => is_dark[k] and not is_dark[k + 1]).count(begins => begins)
      == strokes
  }
}

test "the tank is drawn again, as it was, after the GPU is lost" {
  set_time_limit(5m)
  tab = open_with_gpu()
  tab.click("Pause")
  before = ledger(tab)
  tab.lose_gpu(missing_for: 1s)
  wait(3s)
  look(tab)
  expect seen_at(tab, place(16, 18)) == "red" and ledger(tab) == before
}

test "a browser with no GPU is told what it needs" {
  expect open_page().is_visible("This page needs WebGPU.")
}
