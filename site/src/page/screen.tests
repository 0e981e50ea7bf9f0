// Helpers for the tests that open the page in a tab with a GPU, and look at its picture.
import shading { Vec2 }
import test_tabs { BoundingBox, BrowserTab, TestColor, css, open_blank_tab, wait }
import ../world/geometry { camera }

// Drawing in software is slow, so it's off except in `look`.
pub fn open_page(width: Int = 1000, height: Int = 640) -> BrowserTab {
  tab = open_blank_tab()
  tab.add_gpu()
  tab.resize(width, height)
  tab.set_frame_rate(10)
  tab.visit("/")
  tab.set_gpu_drawing(false)
  wait(200ms)
  tab
}

// Brings the picture up to date.
pub fn look(tab: BrowserTab) {
  tab.set_gpu_drawing(true)
  wait(200ms)
  tab.set_gpu_drawing(false)
}

pub fn pixel_of(tab: BrowserTab, at: Vec2) -> (F64, F64) {
  box = tab.bounding_box(css("canvas"))
  share = (at - camera.top_left) / camera.size
  (F64(share.x) * box.width, F64(share.y) * box.height)
}

pub fn color_at(tab: BrowserTab, at: Vec2) -> TestColor {
  (x, y) = pixel_of(tab, at)
  tab.color_at(css("canvas"), x, y)
}

// A rough name for the color at a place in the tank.
pub fn seen_at(tab: BrowserTab, at: Vec2) -> Text {
  color = color_at(tab, at)
  (r, g, b) = (Int(color.r), Int(color.g), Int(color.b))
  if max(r, max(g, b)) < 100 { return "dark" }
  if min(r, min(g, b)) > 200 { return "white" }
  if max(r, max(g, b)) - min(r, min(g, b)) < 50 { return "gray" }
  if r > b and g > b and g * 10 > r * 7 {
    return if g > r { "green" } else { "yellow" }
  }

  if r > g and r > b {
    return if g > b { "orange" } else { "red" }
  }

  if g > b { "green" } else if r > g { "purple" } else { "blue" }
}

pub fn point_at(tab: BrowserTab, at: Vec2) {
  (x, y) = pixel_of(tab, at)
  tab.point_at(css("canvas"), x, y)
}

pub fn drag(tab: BrowserTab, from: Vec2, to: Vec2) {
  point_at(tab, from)
  tab.pointer_down()
  point_at(tab, to)
  tab.pointer_up()
}

pub fn touch(tab: BrowserTab, at: Vec2) { drag(tab, at, at) }

// The product of primes that a part of the page shows, written as in "2^14 × 3^7 × 5".
pub fn product_in(tab: BrowserTab, part: Str) -> Text {
  chips = tab.texts(css("{part} .power .prime"))
  if chips.is_empty() { return tab.texts(css("{part} .product")).join("") }

  // In the page's text, a chip runs straight into its exponent.
  var powers = List<Text>()
  for k, shown in tab.texts(css("{part} .power")) {
    exponent = shown[chips[k].size..]
    powers.push(if exponent.is_empty() { chips[k] } else { "{chips[k]}^{exponent}" })
  }

  powers.join(" × ")
}

pub fn ledger(tab: BrowserTab) -> Text { product_in(tab, ".ledger") }

pub fn is_in_window(box: BoundingBox, width: Int, height: Int) -> Bool {
  0 <= box.x
    and box.x + box.width <= F64(width)
    and 0 <= box.y
    and box.y + box.height <= F64(height)
}
