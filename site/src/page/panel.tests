import test_tabs { BrowserTab, css }
import ../helpers/pixels { open_empty_with_gpu }
import ../helpers/tabs { ledger, open_empty_tank, open_page, product_in, touch, touch_with }
import ../helpers/tanks { place }

with test_tabs

test "a typed number is poured, and one that the tank can't hold is refused" {
  set_time_limit(20m)
  tab = open_empty_with_gpu()
  for refused in ["202", "1", "-6", "", "six", "1000002", "99999999999999999999"] {
    tab.type("Number to pour", refused)
    touch(tab, place(20, 20))
    expect tab.is_visible("Try 2 to 1,000,000, with no prime factor over 100.")
  }

  expect tab.is_visible("1 digit")
  tab.type("Number to pour", "1,164")
  expect product_in(tab, ".chosen") == "2^2 × 3 × 97"
  touch(tab, place(20, 20))
  expect ledger(tab) == "2^14 × 3^7 × 97^7"

  touch_with(tab, "Scoop", 20, 20)
  expect tab.is_visible("1 digit")
}

test "the largest pour fits in its field" {
  tab = open_page()
  tab.type("Number to pour", "1,000,000")
  expect not tab.overflows_horizontally("Number to pour")
}

test "in any window, each of the nine tools' names is whole, and stands clear of the next" {
  set_time_limit(5m)
  tab = open_empty_tank()
  for (width, height) in [(320, 700), (390, 800), (780, 500), (1280, 720)] {
    tab.resize(width, height)
    names = tab.bounding_boxes(css(".tools span"))
    expect names.size == 9 and not tab.overflows_horizontally(css(".tools"))
    for k, button in tab.bounding_boxes(css(".tools button")) {
      expect button.width >= max(names[k].width + 4, 24.0)
    }
  }
}

fn tools_with(tab: BrowserTab, picker: Str) -> List<Text> {
  tab.texts(css(".tools button")).filter(tool => {
    tab.click(tool)
    tab.count(css(picker)) == 1
  })
}

test "each tool has the picker that it needs, and a puzzle allows only those that need no number" {
  tab = open_empty_tank()
  expect tools_with(tab, ".hundred") == ["Pour", "Drop", "Tap", "Jar"]
  expect tools_with(tab, ".prime-picker") == ["Sieve"]

  tab.type("Scene", "A jar of 3s")
  expect tab.texts(css(".tools button:disabled")) == ["Pour", "Drop", "Tap", "Jar"]
}
