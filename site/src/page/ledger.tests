import test_tabs { open_tab, wait }
import ../helpers/tabs { ledger, open_scene }

with test_tabs

test "the ledger grows while the taps run, and holds still while the tank settles" {
  set_time_limit(5m)
  tab = open_tab("/")  // At a browser's own frame rate, a step is due on only some frames.
  tab.click("Pause")
  tab.type("Scene", "Shelves")
  expect ledger(tab) == "2^180 × 3^140 × 5^100 × 7^100"

  // The taps are on 420, 210, 840, 630 and 1260.
  tab.click("One step")
  expect ledger(tab) == "2^189 × 3^147 × 5^105 × 7^105"

  tab.click("Shut the taps")
  tab.click("Play")
  wait(2s)
  expect ledger(tab) == "2^189 × 3^147 × 5^105 × 7^105"

  tab.click("Open the taps")
  wait(5s)
  expect ledger(tab) == "2^1,900 × 3^1,400 × 5^1,000 × 7^500"
}

test "an empty tank multiplies to 1" {
  tab = open_scene("Empty tank")
  expect ledger(tab) == "1"
  expect tab.is_visible("1 digit")
}
