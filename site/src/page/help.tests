import test_tabs { BrowserTab, becomes_true, css, role, wait }
import ../helpers/tabs { is_in_window, open_page }

with test_tabs

test "the help works its example by the real rule, and lists the keys" {
  tab = open_page()
  tab.click("How it works")
  expect tab.texts(css(".example strong")) == ["12", "18", "6", "36"]
  expect tab.has_text(css(".help dl"), "Turn over")

  tab.click("Close")
  expect tab.count(css(".help")) == 0
}

// A dialog hides whatever has been scrolled past its edges.
fn is_in_dialog(tab: BrowserTab, target: Str) -> Bool {
  (box, dialog) = (tab.bounding_box(target), tab.bounding_box(css("dialog")))
  dialog.y <= box.y and box.y + box.height <= dialog.y + dialog.height
}

fn open_dialog(tab: BrowserTab, button: Str) {
  tab.click(role(:button, button))
  wait(500ms)
}

test "the help opens at its title and its first paragraph, even after it was read to its end" {
  set_time_limit(5m)
  tab = open_page()
  tab.click("Pause")
  for (width, height) in [(390, 664), (375, 550), (1366, 625)] {
    tab.resize(width, height)
    for _ in 0..2 {
      open_dialog(tab, "How it works")
      expect is_in_window(tab.bounding_box(css("dialog")), width, height)
      expect is_in_dialog(tab, css(".help h2")) and is_in_dialog(tab, css(".help h2 + p"))
      tab.scroll_by(css(".help"), 0, 2000)
      expect is_in_dialog(tab, "Close") and not is_in_dialog(tab, css(".help h2"))
      tab.click("Close")
    }
  }
}

test "in any window, each dialog opens at its title, and Tab and Enter reach its end and close it" {
  set_time_limit(5m)
  tab = open_page()
  tab.click("Pause")
  for (width, height) in [(320, 480), (568, 320), (844, 340), (780, 500), (1920, 1080)] {
    tab.resize(width, height)
    for button in ["How it works", "Share"] {
      open_dialog(tab, button)
      expect is_in_window(tab.bounding_box(css("dialog")), width, height)
      expect is_in_dialog(tab, css("dialog h2"))
      for _ in 0..5 {
        if not tab.is_focused("Close") { tab.press("tab") }
      }

      expect is_in_dialog(tab, "Close")
      tab.press("enter")
      expect tab.count(css("dialog")) == 0 and tab.is_focused(role(:button, button))
    }
  }
}

test "the help is scrolled by the keys, and by a finger" {
  set_time_limit(5m)
  tab = open_page()
  tab.click("Pause")
  tab.resize(375, 550)
  open_dialog(tab, "How it works")
  expect not is_in_dialog(tab, "Close")
  if each(true, false) {
    for _ in 0..20 { tab.press("down") }
  } else {
    tab.finger_down(css(".help"), 150, 480)
    tab.finger_move(css(".help"), 150, 10)
    tab.finger_up()
  }

  expect becomes_true(2s, () => is_in_dialog(tab, "Close"))
}

test "on the narrowest phone, none of the help is cut off at either side" {
  set_time_limit(5m)
  tab = open_page()
  tab.click("Pause")
  tab.resize(320, 568)
  open_dialog(tab, "How it works")
  dialog = tab.bounding_box(css("dialog"))

  // The page's toasts move into an open dialog, but float above it.
  for box in tab.bounding_boxes(css("dialog :not(.toasts)")) {
    expect dialog.x <= box.x and box.x + box.width <= dialog.x + dialog.width
  }
}
