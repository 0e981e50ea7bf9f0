import shading { vec2 }
import test_tabs { css, wait }
import ./helpers/pixels { color_at, look, open_empty_with_gpu, open_with_gpu, seen_at }
import ./helpers/tabs {
  drag, is_in_window, is_wall, ledger, open_page, open_scene, pixel_of, point_at, product_in, touch,
  touch_with,
}
import ./helpers/tanks { place }
import ./picture/lens { Lens }

with test_tabs

test "the first screen has water, a sieve, the 3s that it holds, and the 2s that it passed" {
  set_time_limit(5m)
  tab = open_with_gpu()
  look(tab)
  expect seen_at(tab, place(4, 4)) == "dark"
  expect seen_at(tab, place(13, 19) + vec2(0, 0.38)) == "yellow"
  expect seen_at(tab, place(16, 18)) == "red"
  expect seen_at(tab, place(17, 48)) == "yellow"
}

test "a drawn sieve holds back the 3s of poured 15s, and a wall catches the 5s" {
  set_time_limit(5m)
  tab = open_with_gpu()
  tab.type("Scene", "Empty tank")
  tab.click("Sieve")
  tab.click("Pass 2")
  tab.click("Pass 5")
  drag(tab, place(20, 20), place(90, 20))
  tab.click("Wall")
  drag(tab, place(20, 40), place(90, 40))
  tab.click("Pour")
  tab.click("15")
  point_at(tab, place(56, 8))
  tab.pointer_down()
  wait(2s)
  tab.pointer_up()
  wait(3s)
  look(tab)
  expect [17, 37, 60].map(row => seen_at(tab, place(56, row))) == ["red", "blue", "dark"]
  expect seen_at(tab, place(24, 20) + vec2(0, 0.38)) == "blue"
  expect seen_at(tab, place(24, 40)) == "gray"

  // Without the sieve, the 3s join the 5s again.
  before = ledger(tab)
  tab.click("Erase")
  drag(tab, place(20, 20), place(90, 20))
  wait(4s)
  look(tab)
  expect seen_at(tab, place(56, 17)) == "dark"
  expect seen_at(tab, place(56, 37) + vec2(0, 0.3)) == "purple"
  expect ledger(tab) == before
}

test "a wall that's dragged in one move past the tank's floor reaches it" {
  set_time_limit(5m)
  tab = open_with_gpu()
  tab.type("Scene", "Empty tank")
  tab.click("Wall")
  drag(tab, place(40, 20), place(40, 61) + vec2(0, 5))
  for row in [20, 41, 61] { expect is_wall(tab, 40, row) }
}

test "a typed number is poured, and one that the tank can't hold is refused" {
  set_time_limit(20m)
  tab = open_empty_with_gpu()
  for refused in ["202", "1", "-6", "", "six", "1000002", "99999999999999999999"] {
    tab.type("Number to pour", refused)
    touch(tab, place(20, 20))
    expect tab.is_visible("Try 2 to 1,000,000, with no prime factor over 100.")
  }

  expect tab.is_visible("1 digit")
  tab.type("Number to pour", "1,164")
  expect product_in(tab, ".chosen") == "2^2 × 3 × 97"
  touch(tab, place(20, 20))
  expect ledger(tab) == "2^14 × 3^7 × 97^7"

  touch_with(tab, "Scoop", 20, 20)
  expect tab.is_visible("1 digit")
}

test "the largest pour reads back, and a multiple that outgrows 64 bits is read in full" {
  set_time_limit(20m)
  tab = open_empty_with_gpu()

  // Factors of different primes don't get in each other's way, so all four land in one heap.
  for typed in ["1,000,000", "531,441", "823,543", "912,673"] {
    tab.click("Pour")
    tab.type("Number to pour", typed)
    touch(tab, place(19, 52))
    expect tab.texts(css(".reading strong")) == [typed]
    tab.click("Play")
    wait(1s)
    tab.click("Pause")
  }

  touch_with(tab, "Read", 19, 61)
  expect tab.texts(css(".reading strong")) == ["399,444,586,321,162,599,000,000"]
}

test "a second finger doesn't disturb the first one's stroke" {
  set_time_limit(5m)
  tab = open_empty_with_gpu()
  (first, second) = (pixel_of(tab, place(20, 20)), pixel_of(tab, place(80, 20)))
  tab.finger_down(css("canvas"), first.0, first.1)
  tab.finger_down(css("canvas"), second.0, second.1, finger: 2)
  tab.finger_move(css("canvas"), second.0, second.1 + 40, finger: 2)
  wait(300ms)
  expect ledger(tab) == "2^14 × 3^7 × 5^7"
}

test "a touched cell is read out and outlined, and stays so when the pointer leaves" {
  set_time_limit(5m)
  tab = open_empty_with_gpu()
  tab.click("84")
  touch(tab, place(20, 20))
  tab.click("Sieve")
  tab.click("Pass 7")
  touch(tab, place(20, 21))
  expect tab.texts(css(".reading .mesh")) == ["It's a sieve that passes 2 7"]

  point_at(tab, place(60, 20))
  expect tab.texts(css(".reading strong")) == ["1"]

  tab.hover("Read")
  look(tab)
  expect tab.texts(css(".reading strong")) == ["84"]
  expect product_in(tab, ".reading") == "2^2 × 3 × 7"
  expect tab.is_visible("84 over 1 trades to 3 over 28.")
  expect seen_at(tab, place(20, 21) + vec2(0, 0.53)) == "white"
}

test "the card of a number on a dab of wall says that it will slide, and it does" {
  set_time_limit(5m)
  tab = open_empty_with_gpu()
  tab.click("Tap")
  tab.click("6")
  touch(tab, place(20, 20))
  tab.click("One step")
  tab.click("Shut the taps")
  touch_with(tab, "Wall", 20, 21)
  touch_with(tab, "Read", 20, 20)
  expect tab.texts(css(".outlook")) == ["Sliding left, 6 over 1 trades to 1 over 6."]

  // The step may take it to either side.
  tab.click("One step")
  expect tab.texts(css(".outlook")) == ["Clear water has no prime factors."]
  expect ledger(tab) == "2 × 3"
}

test "the lens shows a cell's number, in a ring of its factors" {
  set_time_limit(5m)
  tab = open_empty_with_gpu(1440, 860)  // In a smaller window, the hole in a 0 is too fine to find.
  tab.click("10")
  touch(tab, place(50, 50))
  tab.click("Read")
  look(tab)
  middle = Lens(place(50, 50)).center
  expect seen_at(tab, middle + vec2(1.2, -1.9)) == "yellow"
  expect seen_at(tab, middle + vec2(-1.2, -1.9)) == "blue"

  // A line across the middle crosses the 1's stroke, and the two sides of the 0.
  for (start, strokes) in [(F32(-1.4), 1), (F32(0), 2)] {
    is_dark =
      List.filled_by(15, k => seen_at(tab, middle + vec2(start + F32(k) * 0.1, 0)) == "dark")
    expect List.filled_by(14, k => is_dark[k] and not is_dark[k + 1]).count(begins => begins)
      == strokes
  }
}

test "a tap is drawn and labeled, and so is the heap that it leaves" {
  set_time_limit(5m)
  tab = open_with_gpu()
  tab.type("Scene", "Empty tank")
  tab.click("Tap")
  tab.click("5")
  touch(tab, place(30, 40))
  look(tab)
  expect seen_at(tab, place(30, 38)) == "blue" and seen_at(tab, place(36, 38)) == "dark"
  expect tab.texts(css(".tag")) == ["5"]

  tab.click("Fast")
  wait(7s)
  expect ledger(tab) == "5^600"
  expect tab.texts(css(".tag.stratum")) == ["5"] and tab.count(css(".tag.tap")) == 0

  (label, canvas) = (tab.bounding_box(css(".tag")), tab.bounding_box(css("canvas")))
  (x, y) = pixel_of(tab, place(30, 55))
  expect (label.x - canvas.x - x).abs() < 25 and (label.y - canvas.y - y).abs() < 25

  tab.press("l")
  expect tab.count(css(".tag")) == 0
}

test "turning the tank over carries a cell round to the opposite corner" {
  set_time_limit(5m)
  tab = open_empty_with_gpu()
  tab.click("3")
  touch(tab, place(10, 55))
  tab.click("Turn over")
  wait(700ms)
  look(tab)

  // Halfway round, it stands on end, and can't be poured into.
  expect seen_at(tab, place(10, 55)) == "dark"
  touch(tab, place(56, 30))
  wait(1s)
  look(tab)
  expect seen_at(tab, place(101, 6)) == "red" and seen_at(tab, place(10, 55)) == "dark"
  expect ledger(tab) == "3^7"
}

test "a puzzle can be drained and tried again, and then solved" {
  set_time_limit(5m)
  tab = open_with_gpu()
  tab.type("Scene", "A jar of 3s")
  expect ["Pour", "Tap", "Jar", "Turn over"].all(button => tab.is_disabled(button))
  tab.press("p")
  expect tab.attribute("Sieve", "aria-pressed") == "true"
  expect tab.texts(css(".goal strong")) == ["3"]

  tab.click("Pass 2")
  tab.click("Pass 3")
  drag(tab, place(50, 14), place(80, 29))
  tab.click("Open the taps")
  wait(500ms)
  expect not tab.is_visible("1 digit") and not tab.is_visible("Solved!")
  tab.click("Drain, and keep my drawing")
  expect tab.is_visible("1 digit")

  tab.click("Open the taps")
  wait(6s)
  expect tab.is_visible("Solved!") and tab.count(css(".goal.met")) == 1
  tab.click("Next puzzle")
  expect tab.texts(css(".goal strong")) == ["10", "21"] and tab.count(css(".goal.met")) == 0
}

test "on a phone, the page fits, and a finger reads a cell" {
  set_time_limit(5m)
  tab = open_with_gpu(390, 800)
  expect not tab.overflows_horizontally(css("html"))
  tab.click("Pause")
  tab.click("Read")
  (x, y) = pixel_of(tab, place(14, 17))
  tab.finger_down(css("canvas"), x, y)
  tab.finger_up()
  expect tab.texts(css(".reading strong")) == ["3"]
  reading = tab.bounding_box(css(".reading"))
  expect reading.y + reading.height < 800
}

test "the tank is drawn again, as it was, after the GPU is lost" {
  set_time_limit(5m)
  tab = open_with_gpu()
  tab.click("Pause")
  before = ledger(tab)
  tab.lose_gpu(missing_for: 1s)
  wait(3s)
  look(tab)
  expect seen_at(tab, place(16, 18)) == "red" and ledger(tab) == before
}

test "a cell has a bead of its factors' colors and lights the water, and the brush has a ring" {
  set_time_limit(5m)
  tab = open_empty_with_gpu(1920, 1200)  // A bead is only a few pixels across.
  tab.click("6")
  touch(tab, place(50, 50))
  tab.click("Scoop")
  point_at(tab, place(20, 30))
  wait(1s)  // The first scene's glow has to fade.
  look(tab)
  expect seen_at(tab, place(50, 50) + vec2(0.1, 0)) == "yellow"
  expect seen_at(tab, place(50, 50) + vec2(-0.1, 0)) == "red"
  expect seen_at(tab, place(50, 50) + vec2(0, 0.32)) == "orange"
  expect color_at(tab, place(50, 52)).r > color_at(tab, place(80, 52)).r + 15
  expect seen_at(tab, place(20, 30) + vec2(3.7, 0)) == "gray"
}

test "8 and 16 are drawn in 2's yellow, and 12 isn't" {
  set_time_limit(5m)
  tab = open_empty_with_gpu(1440, 860)
  for value in [8, 12, 16] {
    tab.click("{value}")
    touch(tab, place(4 * value, 50))
  }

  tab.hover("Read")
  wait(1s)
  look(tab)
  expect [8, 12, 16].map(value => seen_at(tab, place(4 * value, 50) + vec2(0.32, 0)))
    == ["yellow", "orange", "yellow"]
}

// ## Numbers that have to be in sight

test "on a phone, the number of a tap at the tank's side isn't cut off" {
  set_time_limit(5m)
  tab = open_with_gpu(390, 800)
  tab.type("Scene", "Empty tank")
  tab.click("Tap")
  tab.type("Number to pour", "1,000,000")
  touch(tab, place(0, 20))
  expect is_in_window(tab.bounding_box(css(".tag.tap")), 390, 800)
}

test "the largest pour fits in its field" {
  tab = open_page()
  tab.type("Number to pour", "1,000,000")
  expect not tab.overflows_horizontally("Number to pour")
}

test "in a laptop's short window, a touched cell's reading is in sight" {
  set_time_limit(5m)
  tab = open_page()
  tab.resize(1280, 560)
  touch(tab, place(50, 60))
  expect is_in_window(tab.bounding_box(css(".reading")), 1280, 560)

  tab.type("Scene", "Two jars")
  (puzzle, reading) = (tab.bounding_box(css(".puzzle")), tab.bounding_box(css(".reading")))
  expect is_in_window(reading, 1280, 560) and not reading.overlaps(puzzle)
}

test "in any window, the taps' numbers, the typed number and the reading are all in sight" {
  set_time_limit(5m)
  tab = open_empty_with_gpu()
  tab.click("Tap")
  tab.type("Number to pour", "1,000,000")
  for corner in [place(0, 0), place(111, 0), place(0, 61), place(111, 61)] { touch(tab, corner) }
  tab.click("One step")
  for (width, height) in [
    (360, 740), (760, 1000), (780, 500), (1280, 560), (1366, 650), (1920, 1080),
  ] {
    tab.resize(width, height)
    touch(tab, place(111, 61))
    for k in 1..=4 {
      expect is_in_window(tab.bounding_box(css(".tag.tap:nth-of-type({k})")), width, height)
    }

    expect is_in_window(tab.bounding_box(css(".reading")), width, height)
    for target in [css("html"), css(".tank"), css(".panel"), "Number to pour"] {
      expect not tab.overflows_horizontally(target)
    }
  }
}

test "a long number on the card breaks only after its commas, in its sentence too" {
  set_time_limit(5m)
  tab = open_scene("Empty tank")
  for typed in ["1,000,000", "531,441", "823,543", "912,673", "704,969", "571,787", "493,039"] {
    tab.type("Number to pour", typed)
    touch(tab, place(19, 60))
    wait(500ms)
  }

  tab.click("Pause")
  tab.click("Turn over")
  wait(2s)
  tab.click("Read")
  for (width, height) in [(1280, 800), (320, 740)] {
    tab.resize(width, height)
    touch(tab, place(92, 0))
    expect tab.texts(css(".reading strong"))
      == ["79,385,669,263,537,487,082,532,387,932,310,683,000,000"]
    expect not tab.overflows_horizontally(css(".reading"))

    // A group of digits that was split would be two lines high.
    for groups in [".reading strong span", ".outlook span:not(:first-of-type)"] {
      boxes = tab.bounding_boxes(css(groups))[..12]
      expect boxes.all(box => (box.height - boxes[0].height).abs() < 1)
    }

    boxes = tab.bounding_boxes(css(".reading strong span"))
    expect boxes[boxes.size - 1].y > boxes[0].y
  }
}
