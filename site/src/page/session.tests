import test_tabs { BrowserTab, css, open_tab }
import ./screen { drag, place, point_at }

with test_tabs

fn open_scene(title: Str) -> BrowserTab {
  tab = open_tab("/")
  tab.set_frame_rate(10)
  tab.type("Scene", title)
  tab
}

fn draw_wall(tab: BrowserTab) {
  tab.click("Wall")
  drag(tab, place(20, 10), place(30, 10))
}

fn has_wall(tab: BrowserTab) -> Bool {
  point_at(tab, place(25, 10))
  tab.texts(css(".reading .mesh")) == ["It's a wall."]
}

test "a drawing that the tour replaced can be brought back" {
  set_time_limit(5m)
  tab = open_scene("Empty tank")
  draw_wall(tab)
  tab.click("Tour the scenes")
  expect tab.value("Scene") == "springs" and not has_wall(tab)

  tab.click("Bring back my last tank")
  expect tab.value("Scene") == "empty" and has_wall(tab)
  expect tab.attribute("Tour the scenes", "aria-pressed") == "false"
}
