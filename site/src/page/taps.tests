// The Tap tool, as a person uses it.
import test_tabs { css }
import ../helpers/pixels { open_empty_with_gpu }
import ../helpers/tabs { ledger, reading_at, use_tool }

with test_tabs

test "a 13th tap replaces the oldest, and the other twelve pour" {
  set_time_limit(5m)
  tab = open_empty_with_gpu()
  for k in 0..13 { use_tool(tab, "Tap", "{k + 2}", 4 + 8 * k, 10) }
  expect tab.texts(css(".tag.tap")) == List.filled_by(12, k => "{k + 3}")

  tab.click("One step")
  expect reading_at(tab, 4, 10) == "1" and reading_at(tab, 100, 10) == "14"
  expect ledger(tab) == "2^10 × 3^5 × 5^2 × 7^2 × 11 × 13"
}
