// Helpers for opening the page in a tab with a GPU, and looking at its picture.
import shading { Vec2 }
import test_tabs { BrowserTab, TestColor, css, open_blank_tab, wait }
import ./tabs { pause_on_empty_tank, pixel_of }

// Drawing in software is slow, so it's off except in `look`.
pub fn open_with_gpu(width: Int = 1000, height: Int = 640) -> BrowserTab {
  tab = open_blank_tab()
  tab.add_gpu()
  tab.resize(width, height)
  tab.set_frame_rate(10)
  tab.visit("/")
  tab.set_gpu_drawing(false)
  wait(200ms)
  tab
}

pub fn open_empty_with_gpu(width: Int = 1000, height: Int = 640) -> BrowserTab {
  tab = open_with_gpu(width, height)
  pause_on_empty_tank(tab)
  tab
}

// Brings the picture up to date.
pub fn look(tab: BrowserTab) {
  tab.set_gpu_drawing(true)
  wait(200ms)
  tab.set_gpu_drawing(false)
}

pub fn color_at(tab: BrowserTab, at: Vec2) -> TestColor {
  (x, y) = pixel_of(tab, at)
  tab.color_at(css("canvas"), x, y)
}

// A rough name for the color at a place in the tank.
pub fn seen_at(tab: BrowserTab, at: Vec2) -> Text {
  color = color_at(tab, at)
  (r, g, b) = (Int(color.r), Int(color.g), Int(color.b))
  if max(r, max(g, b)) < 100 { return "dark" }
  if min(r, min(g, b)) > 200 { return "white" }
  if max(r, max(g, b)) - min(r, min(g, b)) < 50 { return "gray" }
  if r > b and g > b and g * 10 > r * 7 {
    return if g > r { "green" } else { "yellow" }
  }

  if r > g and r > b {
    return if g > b { "orange" } else { "red" }
  }

  if g > b { "green" } else if r > g { "purple" } else { "blue" }
}
