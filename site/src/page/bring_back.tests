// Which tank is set aside, and how it comes back.
import test_tabs { BrowserTab, becomes_true, css, wait }
import ../helpers/links { expect_twelves, lesson_shown, link_to, puzzle_link, twelves_link }
import ../helpers/tabs {
  drag_with, draw_chute, is_touring, is_turning, is_wall, ledger, open_empty_tank, open_page,
  open_scene, pause_on_empty_tank, press_times, reading_at, touch, touch_with, use_tool,
}
import ../helpers/tanks { brush, place }
import ../world/lesson { Lesson }
import ../world/tools { Tool }
import ../world/world { World }

with test_tabs

const bring_back = "Bring back my last tank"

// Its cells, ledger, sieves, taps and jars, as Share gives them.
fn contents(tab: BrowserTab) -> Lesson {
  tab.click("Share")
  lesson = lesson_shown(tab)
  tab.press("escape")
  lesson
}

test "12 over 18 comes back paused, and has yet to trade" {
  set_time_limit(5m)
  tab = if each(false, true) { open_page(link_to(World())) } else { open_empty_tank() }
  draw_chute(tab)
  use_tool(tab, "Drop", "18", 50, 61)
  use_tool(tab, "Drop", "12", 50, 60)
  if each(false, true) {
    tab.click("Tour the scenes")
  } else {
    tab.type("Scene", "Springs")
    tab.click("Play")
  }

  tab.click(bring_back)
  wait(500ms)
  expect tab.is_visible("Play") and [60, 61].map(row => reading_at(tab, 50, row)) == ["12", "18"]
  tab.click("One step")
  expect [60, 61].map(row => reading_at(tab, 50, row)) == ["6", "36"]
}

test "a paused Hourglass comes back from the tour unsettled, and the right way up" {
  set_time_limit(5m)
  tab = open_empty_tank()
  tab.type("Scene", "Hourglass")
  touch_with(tab, "Wall", 10, 30)
  before = contents(tab)
  tab.click("Fast")
  tab.click("Tour the scenes")

  // The tour still shows the tank that it began with, drawing and all.
  expect becomes_true(30s, () => is_turning(tab))
  wait(2s)
  expect tab.value("Scene") == "hourglass" and is_wall(tab, 101, 31)
  expect becomes_true(30s, () => tab.value("Scene") == "mountains")

  tab.click(bring_back)
  expect is_wall(tab, 10, 30) and not is_wall(tab, 101, 31)
  expect tab.is_visible("Play") and contents(tab) == before
}

test "a tank that was left running comes back running" {
  set_time_limit(5m)
  tab = open_empty_tank()
  tab.click("Play")
  touch_with(tab, "Wall", 10, 30)
  tab.type("Scene", "Springs")
  tab.click("Pause")
  tab.click(bring_back)
  expect is_wall(tab, 10, 30) and tab.is_visible("Pause")
}

test "whatever replaces a tank, and however many scenes follow, it comes back as it was" {
  set_time_limit(5m)
  tab = open_empty_tank()
  touch(tab, place(60, 10))
  touch_with(tab, "Wall", 25, 10)
  for way in ["Start again", "Tour the scenes", "Shelves", "Make 15", "up", "h"] {
    match way {
      "Start again" | "Tour the scenes" => tab.click(way)
      "up" | "h" => tab.press_in("Scene", way)
      else => tab.type("Scene", way)
    }

    expect not is_wall(tab, 25, 10)
    tab.type("Scene", "Two jars")
    tab.click("Drain, and keep my drawing")
    tab.click(bring_back)
    expect tab.value("Scene") == "empty"
      and is_wall(tab, 25, 10)
      and ledger(tab) == "2^14 × 3^7 × 5^7"
  }
}

test "two tanks that were both worked on change places, and a puzzle still can't be poured into" {
  set_time_limit(5m)
  tab = open_scene("A jar of 3s")
  touch_with(tab, "Wall", 25, 10)
  tab.click("Drain, and keep my drawing")
  pause_on_empty_tank(tab)
  touch_with(tab, "Pour", 60, 10)

  tab.click(bring_back)
  touch(tab, place(70, 10))
  expect tab.value("Scene") == "threes" and is_wall(tab, 25, 10) and ledger(tab) == "1"

  tab.click(bring_back)
  expect tab.value("Scene") == "empty" and ledger(tab) == "2^14 × 3^7 × 5^7"
}

test "a tank that a pasted link replaced comes back with its own question and its own start" {
  set_time_limit(5m)
  tab = open_page(twelves_link())
  touch_with(tab, "Wall", 25, 10)
  tab.visit(puzzle_link())
  expect tab.texts(css(".about")) == ["Fill it."]
    and tab.is_disabled("Pour")
    and not is_wall(tab, 25, 10)

  tab.click(bring_back)
  expect is_wall(tab, 25, 10) and tab.is_enabled("Pour") and tab.address() == twelves_link()
  expect_twelves(tab)

  tab.click("Start again")
  expect not is_wall(tab, 25, 10)
  expect_twelves(tab)
}

test "refusals and strokes that do nothing leave the 7 to be brought back, and a wall doesn't" {
  set_time_limit(5m)
  tab = open_empty_tank()
  use_tool(tab, "Drop", "7", 10, 10)
  tab.click("Start again")
  use_tool(tab, "Jar", "7", 2, 30)
  expect tab.is_visible("A jar there would stick out of the tank.")
  for tool in ["Pour", "Tap"] { use_tool(tab, tool, "101", 50, 30) }
  for tool in ["Drop", "Erase", "Scoop", "Read"] {
    drag_with(tab, tool, place(40, 30), place(60, 30))
  }

  is_wall_drawn = each(false, true)
  if is_wall_drawn { touch_with(tab, "Wall", 50, 30) }
  tab.type("Scene", "Springs")
  tab.click(bring_back)
  expect is_wall(tab, 50, 30) == is_wall_drawn
  expect (reading_at(tab, 10, 10), ledger(tab))
    == if is_wall_drawn { ("1", "1") } else { ("7", "7") }
}

// ## Every kind of tank, and every way of leaving it

type Departure = start_again | list | link | puzzle_link | tour | restarted_tour | swap

fn open_tank(tab: BrowserTab, name: Str) {
  match name {
    "a link" => tab.visit(twelves_link())
    "a puzzle's link" => tab.visit(puzzle_link())
    else => tab.type("Scene", name)
  }
}

fn set_paused(tab: BrowserTab, is_paused: Bool) {
  if tab.is_visible("Play") != is_paused { tab.press_in(css("canvas"), "k") }
}

fn draw_by_keys(tab: BrowserTab) {
  for key in ["w", "enter"] { tab.press_in(css("canvas"), key) }
}

fn all_that_shows(tab: BrowserTab) -> (Text, Bool, Lesson) {
  (tab.value("Scene"), tab.is_visible("Play"), contents(tab))
}

test "any tank comes back as it was left, whatever replaced it and whatever the clock did since" {
  set_time_limit(5m)
  tab = open_page()
  name = each("Shelves", "Empty tank", "Two jars", "a link", "a puzzle's link")
  is_paused = each(true, false)
  for departure in Departure.all {
    // A swap needs another tank to have been set aside.
    open_tank(tab, "Make 15")
    draw_by_keys(tab)

    open_tank(tab, name)
    draw_by_keys(tab)
    set_paused(tab, is_paused)
    left = all_that_shows(tab)
    match departure {
      :start_again => tab.click("Start again")
      :list => open_tank(tab, "Hourglass")
      :link => open_tank(tab, "a link")
      :puzzle_link => open_tank(tab, "a puzzle's link")
      :tour => tab.click("Tour the scenes")
      :restarted_tour => for _ in 0..3 {
        tab.click("Tour the scenes")
        wait(200ms)
      }
      :swap => tab.click(bring_back)
    }

    wait(300ms)
    set_paused(tab, not is_paused)
    tab.click(bring_back)
    expect not is_touring(tab) and all_that_shows(tab) == left
  }
}

// ## Every tool, on every kind of thing

const sample_row = 50
const sample_columns = [6, 16, 26, 36, 46, 56, 66, 76]

// From the left: water where no jar fits, water where one does, 12s, a wall, a sieve, two taps and
// a jar. They're made with the number and the primes that the test holds.
fn samples() -> World {
  var world = World()
  for k, tool in [Tool.read, :read, :pour, :wall, :sieve, :tap, :tap, :jar] {
    brush(tool, 12, passes: [2]).press(edit world, place(sample_columns[k], sample_row))
  }

  world
}

// Nothing on the page shows what order the taps are in.
fn is_alike(a: Lesson, b: Lesson) -> Bool {
  a.tank == b.tank
    and a.jars == b.jars
    and a.taps.sorted_by(tap => tap.at) == b.taps.sorted_by(tap => tap.at)
}

// A drag begins in the clear water above the cell.
fn use_by_keys(tab: BrowserTab, is_dragged: Bool) {
  tab.focus(css("canvas"))
  if is_dragged { tab.press("shift+up") }
  tab.key_down("space")
  if is_dragged { tab.press("shift+down") }
  tab.key_up("space")
}

test "a touch takes the place of the tank that was set aside just when it changes something" {
  set_time_limit(5m)
  (tool, typed) = each(
    Tool.all.map(tool => (tool, "12")) + [Tool.pour, :drop, :tap, :jar].map(tool => (tool, "101"))
  )
  tab = open_page(link_to(samples()))
  untouched = contents(tab)
  tab.type("Number to pour", typed)
  tab.click(tool.label)

  // The keys start in clear water, at column 56 and row 30, and nothing has been set aside yet.
  expect tab.is_disabled(bring_back)
  use_by_keys(tab, is_dragged: false)
  tab.click("Start again")
  expect tab.is_disabled(bring_back) == (typed == "101" or tool is :read | :erase | :scoop)

  draw_by_keys(tab)
  var kept = contents(tab)
  tab.focus(css("canvas"))
  press_times(tab, "shift+left", 10)
  press_times(tab, "shift+down", 4)
  tab.click(tool.label)
  for _ in sample_columns {
    for is_dragged in [false, true] {
      tab.click("Start again")
      use_by_keys(tab, is_dragged)
      touched = contents(tab)
      if not is_alike(touched, untouched) { kept = touched }
      tab.click("Start again")
      tab.click(bring_back)
      expect contents(tab) == kept
    }

    tab.focus(css("canvas"))
    press_times(tab, "shift+right", 2)
  }
}
