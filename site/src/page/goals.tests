import test_tabs { BoundingBox, BrowserTab, becomes_true, css, wait }
import ../helpers/pixels { open_with_gpu }
import ../helpers/tabs { drag, drag_with, is_in_window, open_page, pixel_of, touch, touch_with }
import ../helpers/tanks { place }

with test_tabs

test "outside a puzzle, a full jar only shows its progress" {
  set_time_limit(5m)
  tab = open_with_gpu()
  tab.type("Scene", "Empty tank")
  tab.click("5")
  for tool in ["Jar", "Tap"] { touch_with(tab, tool, 56, 40) }

  tab.click("Fast")
  wait(2s)
  expect tab.count(css(".goal.met")) == 1 and not tab.is_visible("Solved!")
}

test "the labels of jars that stand side by side don't cover each other, even on a phone" {
  set_time_limit(5m)
  tab = open_with_gpu()
  tab.type("Scene", "Empty tank")
  tab.click("Jar")
  for k, typed in ["2", "999", "1,000,000", "1,000,000"] {
    tab.type("Number to pour", typed)
    touch(tab, place(8 + 17 * k, 20))
  }

  for (width, height) in [(1280, 720), (360, 740)] {
    tab.resize(width, height)
    labels = tab.bounding_boxes(css(".goal"))
    expect labels.size == 4 and every k in 1..4 { not labels[k].overlaps(labels[k - 1]) }
    expect not tab.overflows_horizontally(css(".goal:last-of-type"))
  }
}

test "a puzzle can be drained and tried again, and then solved" {
  set_time_limit(5m)
  tab = open_with_gpu()
  tab.type("Scene", "A jar of 3s")
  expect ["Pour", "Tap", "Jar", "Turn over"].all(button => tab.is_disabled(button))
  tab.press("p")
  expect tab.attribute("Sieve", "aria-pressed") == "true"
  expect tab.texts(css(".goal strong")) == ["3"]

  tab.click("Pass 2")
  tab.click("Pass 3")
  drag(tab, place(50, 14), place(80, 29))
  tab.click("Open the taps")
  wait(500ms)
  expect not tab.is_visible("1 digit") and not tab.is_visible("Solved!")
  tab.click("Drain, and keep my drawing")
  expect tab.is_visible("1 digit")

  tab.click("Open the taps")
  wait(6s)
  expect tab.is_visible("Solved!") and tab.count(css(".goal.met")) == 1
  tab.click("Next puzzle")
  expect tab.texts(css(".goal strong")) == ["10", "21"] and tab.count(css(".goal.met")) == 0
}

test "a solved puzzle stays solved when its jar is emptied, until it's started again" {
  set_time_limit(5m)
  tab = open_with_gpu()
  tab.type("Scene", "A jar of 3s")
  for button in ["Pass 2", "Pass 3", "Fast"] { tab.click(button) }
  drag(tab, place(50, 14), place(80, 29))
  tab.click("Open the taps")
  expect becomes_true(8s, () => tab.is_visible("Solved!"))
  tab.click("Shut the taps")
  wait(3s)
  tab.click("Pause")
  expect tab.count(css(".goal.met")) == 1

  for row in [48, 52, 56, 60] { drag_with(tab, "Scoop", place(49, row), place(63, row)) }
  tab.click("One step")
  expect tab.count(css(".goal")) == 1 and tab.count(css(".goal.met")) == 0
  expect tab.is_visible("Solved!") and tab.is_visible("Next puzzle")

  tab.click("Start again")
  expect not tab.is_visible("Solved!")
}

// ## Where "Solved!" shows

fn open_with_sieve_for_3(width: Int, height: Int) -> BrowserTab {
  tab = open_page()
  tab.resize(width, height)
  for button in ["Sieve", "Pass 2", "Pass 3", "Fast"] { tab.click(button) }
  tab
}

fn scroll_page(tab: BrowserTab, down: F64) {
  tab.scroll_by(css(".about"), 0, -2000)
  tab.scroll_by(css(".about"), 0, down)
}

// Solves A jar of 3s with the page scrolled down so far, and expects the tank to stay where it is.
fn solve_threes(tab: BrowserTab, scrolled: F64) {
  tab.type("Scene", "A jar of 3s")
  drag(tab, place(50, 14), place(80, 29))
  tab.click("Open the taps")
  scroll_page(tab, scrolled)
  before = tab.bounding_box(css("canvas"))
  expect not tab.is_visible("Solved!") and becomes_true(8s, () => tab.is_visible("Solved!"))
  wait(200ms)
  expect tab.bounding_box(css("canvas")) == before
}

fn verdict() -> List<Text> { [css("strong", text: "Solved!"), "Next puzzle"] }

fn out_of_sight(tab: BrowserTab, targets: [Text], width: Int, height: Int) -> List<Text> {
  targets.filter(target => not is_in_window(tab.bounding_box(target), width, height))
}

test "a phone shows Solved! and Next puzzle with the tank, and then the next question" {
  set_time_limit(5m)
  tab = open_with_sieve_for_3(390, 664)
  solve_threes(tab, 0)
  expect out_of_sight(tab, verdict() + [css("canvas")], 390, 664) == []
  tank = tab.bounding_box(css("canvas"))
  expect verdict().all(target => not tab.bounding_box(target).overlaps(tank))

  tab.tap("Next puzzle")
  expect tab.texts(css(".about")) == ["Split 210 between the two jars."]
  expect out_of_sight(tab, [css(".about"), css("canvas")], 390, 664) == []
}

// How far apart they are, across or down.
fn gap_between(a: BoundingBox, b: BoundingBox) -> F64 {
  across = max(a.x - b.x - b.width, b.x - a.x - a.width)
  max(across, max(a.y - b.y - b.height, b.y - a.y - a.height))
}

// The part of the tank that any jar could stand in, with its label.
fn room_for_jars(tab: BrowserTab) -> BoundingBox {
  (tank, top) = (tab.bounding_box(css("canvas")), pixel_of(tab, place(0, 40)).1)
  BoundingBox { ..tank, y: tank.y + top, height: tank.height - top }
}

const windows: List<(Int, Int)> = [
  (320, 480), (375, 550), (390, 844), (600, 960), (760, 600), (568, 320), (844, 390), (780, 500),
  (1280, 720),
]

test "in any window, however it's scrolled, solving moves no tank and hides no jar or question" {
  set_time_limit(5m)
  (width, height) = each(windows)
  tab = open_with_sieve_for_3(width, height)
  is_panel_below = width <= 760 or height <= 480
  for scrolled in [0.0, 140.0, 2000.0] {
    solve_threes(tab, scrolled)
    if scrolled < 2000 { expect out_of_sight(tab, verdict(), width, height) == [] }
    for target in verdict() {
      box = tab.bounding_box(target)
      expect not box.overlaps(room_for_jars(tab))
      expect [".about", ".ledger"].all(other => not box.overlaps(tab.bounding_box(css(other))))
      if is_panel_below {
        expect gap_between(box, tab.bounding_box(css("canvas"))) < 40
      }
    }

    tab.click("Next puzzle")
    expect out_of_sight(tab, [css(".about"), css("canvas")], width, height) == []
  }
}
