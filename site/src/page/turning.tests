import test_tabs { BrowserTab, css, wait }
import ../helpers/pixels { look, open_empty_with_gpu, seen_at }
import ../helpers/tabs { is_turning, ledger, open_scene, point_at, touch }
import ../helpers/tanks { place }
import ./commands { shortcut_list }

with test_tabs

test "turning the tank over carries a cell round to the opposite corner" {
  set_time_limit(5m)
  tab = open_empty_with_gpu()
  tab.click("3")
  touch(tab, place(10, 55))
  tab.click("Turn over")
  wait(700ms)
  look(tab)

  // Halfway round, it stands on end, and can't be poured into.
  expect seen_at(tab, place(10, 55)) == "dark"
  touch(tab, place(56, 30))
  wait(1s)
  look(tab)
  expect seen_at(tab, place(101, 6)) == "red" and seen_at(tab, place(10, 55)) == "dark"
  expect ledger(tab) == "3^7"
}

// ## While the tank turns

fn open_half_turned() -> BrowserTab {
  tab = open_scene("Shelves")
  tab.click("Pause")
  tab.click("Turn over")
  wait(800ms)
  tab
}

test "a tank that stands on end isn't read as if it were upright" {
  set_time_limit(5m)
  tab = open_half_turned()
  point_at(tab, place(12, 16))
  expect not tab.is_visible("This cell holds")
  wait(1s)
  expect tab.is_visible("This cell holds")
}

test "a tank that stands on end takes no step" {
  tab = open_half_turned()
  tab.click("One step")
  expect ledger(tab) == "2^180 × 3^140 × 5^100 × 7^100"
}

test "no key or tool changes a tank while it turns" {
  set_time_limit(5m)
  tab = open_half_turned()
  before = ledger(tab)
  for shortcut in shortcut_list {
    tab.press_in(css("canvas"), shortcut.keys)
    for key in ["space", "shift+up"] { tab.press(key) }
    expect ledger(tab) == before and is_turning(tab)
  }
}
