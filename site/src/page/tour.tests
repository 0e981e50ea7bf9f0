import test_tabs { BrowserTab, becomes_true, css, role, wait }
import ../helpers/tabs {
  is_touring, is_turning, ledger, open_empty_tank, open_page, pause_on_empty_tank, point_at,
}
import ../helpers/tanks { place }
import ./commands { shortcut_list }

with test_tabs

fn open_fast_tour() -> BrowserTab {
  tab = open_page()
  tab.click("Fast")
  tab
}

test "left alone, the page turns the tank over, and then moves on to the next scene" {
  set_time_limit(5m)
  tab = open_fast_tour()
  expect becomes_true(20s, () => is_turning(tab))
  expect tab.value("Scene") == "springs"
  expect becomes_true(20s, () => tab.value("Scene") == "sorter")
}

test "once somebody picks up a tool, their tank is left as it is" {
  set_time_limit(5m)
  tab = open_fast_tour()
  tab.press("s")
  expect tab.attribute("Sieve", "aria-pressed") == "true"
  wait(30s)
  expect tab.value("Scene") == "springs"
  expect not is_touring(tab)
}

test "the tour can be started from a tank that isn't on it" {
  tab = open_fast_tour()
  tab.type("Scene", "Empty tank")
  tab.click("Tour the scenes")
  expect tab.value("Scene") == "springs"
}

test "the tour can be started while the tank is paused" {
  tab = open_fast_tour()
  pause_on_empty_tank(tab)
  tab.click("Tour the scenes")
  expect tab.value("Scene") == "springs" and tab.is_visible("Pause")
}

test "whatever was pressed before, the tour is running whenever its button is lit" {
  set_time_limit(5m)
  tab = open_fast_tour()
  tab.type("Scene", "Empty tank")
  tab.click(each("One step", "Pause", "Shut the taps", "Turn over", "Start again", "Read"))
  tab.click("Tour the scenes")
  before = ledger(tab)
  wait(500ms)
  expect is_touring(tab)
  expect tab.value("Scene") == "springs" and ledger(tab) != before
}

test "the tour moves on from a tank with a jar without turning it over" {
  set_time_limit(5m)
  tab = open_page()
  tab.click("Fast")
  tab.press_in(css("canvas"), "j")
  tab.press("enter")
  expect tab.is_disabled("Turn over")
  tab.click("Tour the scenes")
  for _ in 0..60 {
    if tab.value("Scene") != "springs" { break }
    expect not is_turning(tab)
    wait(500ms)
  }

  expect tab.value("Scene") == "sorter"
}

// ## Watching, and taking over

test "the tour goes on while it's watched, and ends at a number or an arrow key" {
  set_time_limit(5m)
  tab = open_fast_tour()
  tab.click("Label the strata")
  for column in [10, 50, 100] { point_at(tab, place(column, 30)) }
  expect is_touring(tab)
  match each("choose", "type", "arrow") {
    "choose" => tab.click("12")
    "type" => tab.type("Number to pour", "360")
    else => tab.press_in(css("canvas"), "left")
  }

  expect not is_touring(tab)
  wait(30s)
  expect tab.value("Scene") == "springs"
}

test "choosing a sieve's prime ends the tour" {
  tab = open_fast_tour()
  tab.click("Sieve")
  tab.click("Tour the scenes")
  expect is_touring(tab)
  tab.click("Pass 3")
  expect not is_touring(tab)
}

// The page's own text has each button in brackets, as in "[Fast, on]".
fn buttons_to_press(tab: BrowserTab) -> List<Text> {
  var names = List<Text>()
  for piece in tab.screen().split('[') {
    (button, some(_)) = piece.cut(']') else continue
    if not button.ends_with(", disabled") { names.push(button.cut(',').0) }
  }

  names
}

fn start_tour_holding(tab: BrowserTab, tool: Str) {
  tab.click(role(:button, tool))
  tab.click(role(:button, "Tour the scenes"))
  expect is_touring(tab)
}

test "every button on the page ends the tour, but for the speeds and the labels" {
  set_time_limit(5m)
  tab = open_fast_tour()
  (tool, picked) = each(("Pour", "100"), ("Sieve", "Pass 97"))
  start_tour_holding(tab, tool)
  buttons = buttons_to_press(tab)
  expect buttons.has(picked) and buttons.has("Fast")
  ways_to_watch = buttons.filter(button => {
    start_tour_holding(tab, tool)
    tab.click(role(:button, button))
    if tab.count(css("dialog")) > 0 { tab.press("escape") }
    is_touring(tab)
  })

  expect ways_to_watch == ["Label the strata", "Slow", "Normal", "Fast"]
}

test "every key that works on the tank ends the tour but L, and so does whatever is typed" {
  set_time_limit(5m)
  tab = open_fast_tour()
  arrows = ["left", "right", "up", "down"].flat_map(key => ["{key}", "shift+{key}"])
  keys = arrows + ["space", "enter"] + shortcut_list.map(shortcut => "{shortcut.keys}")
  ways_to_watch = keys.filter(key => {
    start_tour_holding(tab, "Read")
    tab.press_in(css("canvas"), key)
    is_touring(tab)
  })

  expect ways_to_watch == ["l"]
  for typed in ["360", "101", ""] {
    start_tour_holding(tab, "Pour")
    tab.type("Number to pour", typed)
    expect not is_touring(tab)
  }
}

test "a stroke that goes on after the tour has started ends it" {
  set_time_limit(5m)
  tab = open_empty_tank()
  tab.type("Scene", "Shelves")
  tab.click(each("Pour", "Wall"))
  point_at(tab, place(20, 10))
  tab.pointer_down()
  tab.press_in("Tour the scenes", "enter")
  wait(300ms)
  point_at(tab, place(30, 10))
  expect not is_touring(tab)
}
