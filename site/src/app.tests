// How the whole page is laid out, in windows of different sizes.
import test_tabs { css }
import ./helpers/pixels { open_empty_with_gpu, open_with_gpu }
import ./helpers/tabs { is_in_window, open_page, pixel_of, touch }
import ./helpers/tanks { place }

with test_tabs

test "on a phone, the page fits, and a finger reads a cell" {
  set_time_limit(5m)
  tab = open_with_gpu(390, 800)
  expect not tab.overflows_horizontally(css("html"))
  tab.click("Pause")
  tab.click("Read")
  (x, y) = pixel_of(tab, place(14, 17))
  tab.finger_down(css("canvas"), x, y)
  tab.finger_up()
  expect tab.texts(css(".reading strong")) == ["3"]
  reading = tab.bounding_box(css(".reading"))
  expect reading.y + reading.height < 800
}

test "in a laptop's short window, a touched cell's reading is in sight" {
  set_time_limit(5m)
  tab = open_page()
  tab.resize(1280, 560)
  touch(tab, place(50, 60))
  expect is_in_window(tab.bounding_box(css(".reading")), 1280, 560)

  tab.type("Scene", "Two jars")
  (puzzle, reading) = (tab.bounding_box(css(".puzzle")), tab.bounding_box(css(".reading")))
  expect is_in_window(reading, 1280, 560) and not reading.overlaps(puzzle)
}

test "in any window, the taps' numbers, the typed number and the reading are all in sight" {
  set_time_limit(5m)
  tab = open_empty_with_gpu()
  tab.click("Tap")
  tab.type("Number to pour", "1,000,000")
  for corner in [place(0, 0), place(111, 0), place(0, 61), place(111, 61)] { touch(tab, corner) }
  tab.click("One step")
  for (width, height) in [
    (360, 740), (760, 1000), (780, 500), (1280, 560), (1366, 650), (1920, 1080),
  ] {
    tab.resize(width, height)
    touch(tab, place(111, 61))
    for k in 1..=4 {
      expect is_in_window(tab.bounding_box(css(".tag.tap:nth-of-type({k})")), width, height)
    }

    expect is_in_window(tab.bounding_box(css(".reading")), width, height)
    for target in [css("html"), css(".tank"), css(".panel"), "Number to pour"] {
      expect not tab.overflows_horizontally(target)
    }
  }
}
