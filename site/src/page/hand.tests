import test_tabs { BrowserTab, css, open_tab }
import ./screen { ledger }

with test_tabs

fn open_empty_tank() -> BrowserTab {
  tab = open_tab("/")
  tab.set_frame_rate(10)
  tab.type("Scene", "Empty tank")
  tab.click("Pause")
  tab
}

test "with only a keyboard, a person can reach the tank, pour a number and read it" {
  tab = open_empty_tank()
  tab.press_in("100", "tab")
  expect tab.is_focused(css("canvas"))
  tab.press("space")
  expect ledger(tab) == ["214", "37", "57"] and tab.texts(css(".reading strong")) == ["60"]
}
