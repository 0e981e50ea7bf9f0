import test_tabs { css, open_tab, wait }
import ../helpers/tabs { ledger, open_page, open_scene }

with test_tabs

test "the ledger grows while the taps run, and holds still while the tank settles" {
  set_time_limit(5m)
  tab = open_tab("/")  // At a browser's own frame rate, a step is due on only some frames.
  tab.click("Pause")
  tab.type("Scene", "Shelves")
  expect ledger(tab) == "2^180 × 3^140 × 5^100 × 7^100"

  // The taps are on 420, 210, 840, 630 and 1260.
  tab.click("One step")
  expect ledger(tab) == "2^189 × 3^147 × 5^105 × 7^105"

  tab.click("Shut the taps")
  tab.click("Play")
  wait(2s)
  expect ledger(tab) == "2^189 × 3^147 × 5^105 × 7^105"

  tab.click("Open the taps")
  wait(5s)
  expect ledger(tab) == "2^1,900 × 3^1,400 × 5^1,000 × 7^500"
}

test "each surprise is a new one" {
  set_time_limit(5m)
  tab = open_page()
  tab.click("Pause")
  tab.type("Scene", "Surprise me")
  first = ledger(tab)
  tab.click("Start again")
  expect ledger(tab) != first
}

test "an empty tank multiplies to 1" {
  tab = open_scene("Empty tank")
  expect ledger(tab) == "1"
  expect tab.is_visible("1 digit")
}

test "the help works its example by the real rule, and lists the keys" {
  tab = open_page()
  tab.click("How it works")
  expect tab.texts(css(".example strong")) == ["12", "18", "6", "36"]
  expect tab.has_text(css(".help dl"), "Turn over")

  tab.click("Close")
  expect tab.count(css(".help")) == 0
}
