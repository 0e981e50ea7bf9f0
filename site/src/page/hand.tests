import test_tabs { css, wait }
import ../helpers/pixels { open_empty_with_gpu }
import ../helpers/tabs { drag, is_wall, ledger, open_empty_tank, pixel_of, point_at, press_times }
import ../helpers/tanks { place }

with test_tabs

test "with only a keyboard, a person can reach the tank, pour a number and read it" {
  tab = open_empty_tank()
  tab.press_in("100", "tab")
  expect tab.is_focused(css("canvas"))
  tab.press("space")
  expect ledger(tab) == "2^14 × 3^7 × 5^7" and tab.texts(css(".reading strong")) == ["60"]
}

// The ledger, and the readings down a column, after a tool is drawn down part of it in Hourglass.
fn marks_of(tool_in_hand: Tool, by_keys: Bool) -> List<Text> {
  tab = open_empty_tank()
  tab.type("Scene", "Hourglass")
  tab.click(tool_in_hand.label)
  if by_keys {
    // The keys start from the cell at column 56 and row 30.
    tab.focus(css("canvas"))
    for key in ["shift+left", "shift+up"] { press_times(tab, key, 4) }
    tab.press("down")
    tab.key_down("space")
    press_times(tab, "shift+down", 3)
    tab.key_up("space")
    tab.press("shift+down")
  } else {
    drag(tab, place(36, 11), place(36, 26))
  }

  var marks: List<Text> = [ledger(tab)]
  tab.click("One step")
  for row in [9, 11, 20, 26, 33] {
    point_at(tab, place(36, row))
    marks += tab.texts(css(".reading"))
  }

  marks.push(ledger(tab))
  tab.close()
  marks
}

test "each tool does by the keys just what it does by the mouse" {
  set_time_limit(5m)
  for chosen in Tool.all {
    expect marks_of(chosen, by_keys: true) == marks_of(chosen, by_keys: false)
  }
}

test "the keys reach the tank's corners, and stop there" {
  set_time_limit(5m)
  tab = open_empty_tank()
  tab.click("Wall")
  tab.focus(css("canvas"))
  for keys in [["shift+left", "shift+up"], ["shift+right", "shift+down"]] {
    for key in keys { press_times(tab, key, 24) }
    tab.press("enter")
  }

  expect is_wall(tab, 0, 0) and is_wall(tab, 111, 61)
}

test "a held key pours until the focus leaves, and the cell is still read out then" {
  set_time_limit(5m)
  tab = open_empty_tank()
  tab.click("Play")
  tab.focus(css("canvas"))
  tab.key_down("space")
  wait(1s)
  tab.focus("Slow")
  poured = ledger(tab)
  expect tab.count(css(".ledger .power")) == 3 and poured != "2^14 × 3^7 × 5^7"
  wait(1s)
  expect ledger(tab) == poured and tab.is_visible("This cell holds")
}

test "a second finger doesn't disturb the first one's stroke" {
  set_time_limit(5m)
  tab = open_empty_with_gpu()
  (first, second) = (pixel_of(tab, place(20, 20)), pixel_of(tab, place(80, 20)))
  tab.finger_down(css("canvas"), first.0, first.1)
  tab.finger_down(css("canvas"), second.0, second.1, finger: 2)
  tab.finger_move(css("canvas"), second.0, second.1 + 40, finger: 2)
  wait(300ms)
  expect ledger(tab) == "2^14 × 3^7 × 5^7"
}
