import test_tabs { BrowserTab, becomes_true, css, open_tab, wait }
import ./screen { ledger }

with test_tabs

fn open_quickly() -> BrowserTab {
  tab = open_tab("/")
  tab.set_frame_rate(10)
  tab.click("Fast")
  tab
}

test "left alone, the page turns the tank over, and then moves on to the next scene" {
  set_time_limit(5m)
  tab = open_quickly()
  expect becomes_true(20s, () => tab.attribute(css(".tank"), "aria-busy") == "true")
  expect tab.value("Scene") == "springs"
  expect becomes_true(20s, () => tab.value("Scene") == "sorter")
}

test "once somebody picks up a tool, their tank is left as it is" {
  set_time_limit(5m)
  tab = open_quickly()
  tab.press("s")
  expect tab.attribute("Sieve", "aria-pressed") == "true"
  wait(30s)
  expect tab.value("Scene") == "springs"
  expect tab.attribute("Tour the scenes", "aria-pressed") == "false"
}

test "the tour can be started from a tank that isn't on it" {
  tab = open_quickly()
  tab.type("Scene", "Empty tank")
  tab.click("Tour the scenes")
  expect tab.value("Scene") == "springs"
}

test "the tour can be started while the tank is paused" {
  tab = open_quickly()
  tab.type("Scene", "Empty tank")
  tab.click("Pause")
  tab.click("Tour the scenes")
  expect tab.value("Scene") == "springs" and tab.is_visible("Pause")
}

test "whatever was pressed before, the tour is running whenever its button is lit" {
  set_time_limit(5m)
  tab = open_quickly()
  tab.type("Scene", "Empty tank")
  tab.click(each("One step", "Pause", "Shut the taps", "Turn over", "Start again", "Read"))
  tab.click("Tour the scenes")
  before = ledger(tab)
  wait(500ms)
  expect tab.attribute("Tour the scenes", "aria-pressed") == "true"
  expect tab.value("Scene") == "springs" and ledger(tab) != before
}
