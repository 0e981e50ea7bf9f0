// The Jar tool, as a person uses it.
import test_tabs { becomes_true, css }
import ../helpers/pixels { open_empty_with_gpu }
import ../helpers/tabs {
  drag_with, is_turning, is_wall, ledger, mesh_at, touch, touch_with, use_tool,
}
import ../helpers/tanks { place }

with test_tabs

test "jars are stood, refused and removed, and keep the tank from being turned over" {
  set_time_limit(5m)
  tab = open_empty_with_gpu()
  tab.click("12")
  touch(tab, place(48, 50))
  tab.click("Jar")
  tab.click("5")
  touch(tab, place(56, 20))
  expect is_wall(tab, 48, 46) and is_wall(tab, 64, 61) and not is_wall(tab, 64, 45)
  expect tab.texts(css(".goal")) == ["Fill with 5"] and tab.is_disabled("Turn over")
  tab.press("u")
  expect not is_turning(tab)
  expect is_wall(tab, 48, 50) and tab.texts(css(".reading strong")) == ["12"]

  for (column, reason) in [
    (7, "A jar there would stick out of the tank."),
    (72, "A jar there would share a column with another."),
    (104, "A jar there would stick out of the tank."),
  ] {
    touch(tab, place(column, 20))
    expect tab.is_visible(reason) and tab.count(css(".goal")) == 1
  }

  for column in [8, 73, 103] { touch(tab, place(column, 20)) }
  expect tab.count(css(".goal")) == 4 and becomes_true(1s, () => tab.count(css(".toast")) == 0)

  for column in [8, 56, 73, 103] { touch(tab, place(column, 55)) }
  expect tab.count(css(".goal")) == 0 and not is_wall(tab, 48, 46) and not is_wall(tab, 111, 61)
  expect tab.is_enabled("Turn over") and ledger(tab) == "2^14 × 3^7"
}

test "a jar whose walls are erased still stands, until the Jar tool removes it" {
  set_time_limit(5m)
  tab = open_empty_with_gpu()
  use_tool(tab, "Jar", "5", 56, 20)
  for column in [48, 64] {
    expect is_wall(tab, column, 46)
    drag_with(tab, "Erase", place(column, 46), place(column, 61))
    for row in 46..=61 { expect mesh_at(tab, column, row) == [] }
  }

  expect tab.texts(css(".goal")) == ["Fill with 5"] and tab.is_disabled("Turn over")
  touch_with(tab, "Jar", 56, 55)
  expect tab.count(css(".goal")) == 0 and tab.is_enabled("Turn over")
}
