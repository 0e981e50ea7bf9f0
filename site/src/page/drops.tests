// The Drop tool, as a person uses it.
import test_tabs { BrowserTab, becomes_true, css, wait }
import ../helpers/tabs {
  draw_chute, is_touring, is_turning, ledger, open_empty_tank, pixel_of, point_at, reading_at,
  touch, touch_with, use_tool,
}
import ../helpers/tanks { place }

with test_tabs

fn card(tab: BrowserTab) -> List<Text> { tab.texts(css(".reading strong, .outlook")) }

test "12 is dropped over 18 and trades to 6 over 36, and then the 6 is given one more 5" {
  set_time_limit(5m)
  tab = open_empty_tank()
  draw_chute(tab)
  use_tool(tab, "Drop", "18", 50, 61)
  use_tool(tab, "Drop", "12", 50, 60)

  // These two account for the whole ledger, so no other cell holds a factor.
  expect card(tab) == ["12", "12 over 18 trades to 6 over 36."]
  expect reading_at(tab, 50, 61) == "18" and ledger(tab) == "2^3 × 3^3"
  tab.click("One step")
  expect [60, 61].map(row => reading_at(tab, 50, row)) == ["6", "36"]
  expect ledger(tab) == "2^3 × 3^3"

  tab.click("5")
  touch(tab, place(50, 60))
  expect card(tab) == ["30", "30 over 36 trades to 6 over 180."]
  expect ledger(tab) == "2^3 × 3^3 × 5"
  tab.click("One step")
  expect [60, 61].map(row => reading_at(tab, 50, row)) == ["6", "180"]
}

test "a drop multiplies the middle of a pour, where another pour changes nothing" {
  set_time_limit(5m)
  tab = open_empty_tank()
  use_tool(tab, "Pour", "12", 50, 20)
  use_tool(tab, "Drop", "12", 50, 20)
  expect reading_at(tab, 50, 20) == "144" and ledger(tab) == "2^16 × 3^8"
  for (column, row) in [(50, 19), (50, 21), (49, 19), (49, 20), (51, 19), (51, 20)] {
    expect reading_at(tab, column, row) == "12"
  }

  for (tool, typed) in [("Drop", "35"), ("Pour", "2")] {
    use_tool(tab, tool, typed, 50, 20)
    expect reading_at(tab, 50, 20) == "5,040" and ledger(tab) == "2^16 × 3^8 × 5 × 7"
  }
}

test "a press that's held or dragged makes one drop" {
  set_time_limit(5m)
  tab = open_empty_tank()
  tab.press("d")
  tab.click("7")
  point_at(tab, place(10, 10))
  tab.pointer_down()
  wait(2s)
  point_at(tab, place(30, 10))
  tab.pointer_up()
  expect tab.texts(css(".reading strong")) == ["1"] and ledger(tab) == "7"

  for _ in 0..4 { tab.press("shift+left") }
  expect tab.texts(css(".reading strong")) == ["7"]
  tab.key_down("space")
  for _ in 0..10 {
    wait(200ms)
    tab.key_repeat("space")
  }

  tab.key_up("space")
  expect tab.texts(css(".reading strong")) == ["49"] and ledger(tab) == "7^2"
}

test "a drop on a sieve or a wall, or with no number, is refused with the reason" {
  set_time_limit(5m)
  tab = open_empty_tank()
  use_tool(tab, "Pour", "12", 50, 20)
  for (tool, column) in [("Sieve", 50), ("Wall", 60)] { touch_with(tab, tool, column, 20) }

  for (typed, column, reason) in [
    ("2", 50, "A number can't be dropped on a sieve."),
    ("2", 60, "A number can't be dropped on a wall."),
    ("101", 70, "Choose a number to drop first."),
  ] {
    use_tool(tab, "Drop", typed, column, 20)
    expect tab.is_visible(reason) and ledger(tab) == "2^14 × 3^7"
  }

  use_tool(tab, "Drop", "2", 70, 20)
  expect ledger(tab) == "2^15 × 3^7" and becomes_true(1s, () => tab.count(css(".toast")) == 0)
}

test "a drop that would give a cell too many of a prime is refused whole" {
  set_time_limit(5m)
  tab = open_empty_tank()
  for _ in 0..2 { use_tool(tab, "Drop", "1,000,000", 50, 20) }
  expect tab.is_visible("A cell can't hold more than 8 factors of 5.")
  expect reading_at(tab, 50, 20) == "1,000,000" and ledger(tab) == "2^6 × 5^6"
}

test "a drop ends the tour, and none is made while the tank turns" {
  set_time_limit(5m)
  tab = open_empty_tank()
  tab.click("Drop")
  tab.click("97")
  tab.click("Turn over")
  wait(800ms)
  point_at(tab, place(56, 2))
  tab.pointer_down()
  wait(2s)
  tab.pointer_up()
  expect not is_turning(tab) and ledger(tab) == "1"

  tab.click("Tour the scenes")
  touch(tab, place(56, 2))
  expect not is_touring(tab) and ledger(tab).ends_with(" × 97")
}

test "a puzzle takes Drop out of the hand, and D doesn't pick it up" {
  tab = open_empty_tank()
  tab.click("Drop")
  tab.type("Scene", "A jar of 3s")
  for control in ["Scene", css("canvas")] {
    tab.press_in(control, "d")
    expect tab.attribute("Sieve", "aria-pressed") == "true" and tab.is_disabled("Drop")
    expect tab.value("Scene") == "threes"
  }
}

test "on a phone, each touch of a finger makes one drop, and the card shows it" {
  set_time_limit(5m)
  tab = open_empty_tank()
  tab.resize(360, 740)
  tab.tap("Drop")
  tab.tap("6")
  (x, y) = pixel_of(tab, place(50, 20))
  for held in ["6", "36"] {
    tab.finger_down(css("canvas"), x, y)
    wait(500ms)
    tab.finger_up()
    expect tab.texts(css(".reading strong")) == [held]
  }

  // A second finger adds nothing while the first is down.
  tab.finger_down(css("canvas"), x, y)
  tab.finger_down(css("canvas"), x + 60, y, finger: 2)
  tab.finger_move(css("canvas"), x - 60, y)
  expect ledger(tab) == "2^3 × 3^3"
}
