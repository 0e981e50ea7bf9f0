import test_tabs { BrowserTab, css, open_tab, wait }
import ./screen { is_in_window }

with test_tabs

// A dialog hides whatever has been scrolled past its edges.
fn is_in_dialog(tab: BrowserTab, target: Str) -> Bool {
  (box, dialog) = (tab.bounding_box(target), tab.bounding_box(css("dialog")))
  dialog.y <= box.y and box.y + box.height <= dialog.y + dialog.height
}

fn open_dialog(tab: BrowserTab, button: Str) {
  tab.click(button)
  wait(500ms)
}

test "the help opens at its title and its first paragraph, even after it was read to its end" {
  set_time_limit(5m)
  tab = open_tab("/")
  tab.click("Pause")
  for (width, height) in [(390, 664), (375, 550), (1366, 625)] {
    tab.resize(width, height)
    for _ in 0..2 {
      open_dialog(tab, "How it works")
      expect is_in_window(tab.bounding_box(css("dialog")), width, height)
      expect is_in_dialog(tab, css(".help h2")) and is_in_dialog(tab, css(".help h2 + p"))
      tab.scroll_by(css(".help"), 0, 2000)
      expect is_in_dialog(tab, "Close") and not is_in_dialog(tab, css(".help h2"))
      tab.click("Close")
    }
  }
}
