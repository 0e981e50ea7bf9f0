import shading { vec2 }
import test_tabs
import ./screen { look, open_page, place, seen_at }

with test_tabs

test "the first screen has water, a sieve, the 3s that it holds, and the 2s that it passed" {
  set_time_limit(120s)
  tab = open_page()
  look(tab)
  expect seen_at(tab, place(4, 4)) == "dark"
  expect seen_at(tab, place(13, 19) + vec2(0, 0.38)) == "yellow"
  expect seen_at(tab, place(16, 18)) == "red"
  expect seen_at(tab, place(17, 48)) == "yellow"
}
