import test_tabs { css, wait }
import ../helpers/pixels { look, open_with_gpu, seen_at }
import ../helpers/tabs { is_in_window, ledger, pixel_of, touch }
import ../helpers/tanks { place }

with test_tabs

test "a tap is drawn and labeled, and so is the heap that it leaves" {
  set_time_limit(5m)
  tab = open_with_gpu()
  tab.type("Scene", "Empty tank")
  tab.click("Tap")
  tab.click("5")
  touch(tab, place(30, 40))
  look(tab)
  expect seen_at(tab, place(30, 38)) == "blue" and seen_at(tab, place(36, 38)) == "dark"
  expect tab.texts(css(".tag")) == ["5"]

  tab.click("Fast")
  wait(7s)
  expect ledger(tab) == "5^600"
  expect tab.texts(css(".tag.stratum")) == ["5"] and tab.count(css(".tag.tap")) == 0

  (label, canvas) = (tab.bounding_box(css(".tag")), tab.bounding_box(css("canvas")))
  (x, y) = pixel_of(tab, place(30, 55))
  expect (label.x - canvas.x - x).abs() < 25 and (label.y - canvas.y - y).abs() < 25

  tab.press("l")
  expect tab.count(css(".tag")) == 0
}

test "on a phone, the number of a tap at the tank's side isn't cut off" {
  set_time_limit(5m)
  tab = open_with_gpu(390, 800)
  tab.type("Scene", "Empty tank")
  tab.click("Tap")
  tab.type("Number to pour", "1,000,000")
  touch(tab, place(0, 20))
  expect is_in_window(tab.bounding_box(css(".tag.tap")), 390, 800)
}
