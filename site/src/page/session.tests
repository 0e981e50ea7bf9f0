import test_tabs
import ../helpers/tabs { ledger, open_page }

with test_tabs

test "each surprise is a new one" {
  set_time_limit(5m)
  tab = open_page()
  tab.click("Pause")
  tab.type("Scene", "Surprise me")
  first = ledger(tab)
  tab.click("Start again")
  expect ledger(tab) != first
}
