// Helpers for opening the page, working it as a person would, and reading its text.
import shading { Vec2 }
import test_tabs { BoundingBox, BrowserTab, css, open_tab, role }
import ../world/geometry { camera }
import ./tanks { place }

// ## Opening the page

// Every frame has to be run, so a low rate makes a wait cheap.
pub fn open_page(address: Str = "/") -> BrowserTab {
  tab = open_tab(address)
  tab.set_frame_rate(10)
  tab
}

pub fn open_scene(title: Str) -> BrowserTab {
  tab = open_page()
  tab.type("Scene", title)
  tab
}

// It's paused, so what a test puts in it stays where it's put.
pub fn open_empty_tank() -> BrowserTab {
  tab = open_page()
  pause_on_empty_tank(tab)
  tab
}

pub fn pause_on_empty_tank(tab: BrowserTab) {
  tab.type("Scene", "Empty tank")
  tab.click("Pause")
}

// ## Using the tools

pub fn pixel_of(tab: BrowserTab, at: Vec2) -> (F64, F64) {
  box = tab.bounding_box(css("canvas"))
  share = (at - camera.top_left) / camera.size
  (F64(share.x) * box.width, F64(share.y) * box.height)
}

pub fn point_at(tab: BrowserTab, at: Vec2) {
  (x, y) = pixel_of(tab, at)
  tab.point_at(css("canvas"), x, y)
}

pub fn drag(tab: BrowserTab, from: Vec2, to: Vec2) {
  point_at(tab, from)
  tab.pointer_down()
  point_at(tab, to)
  tab.pointer_up()
}

pub fn touch(tab: BrowserTab, at: Vec2) { drag(tab, at, at) }

pub fn touch_with(tab: BrowserTab, tool: Str, column: Int, row: Int) {
  tab.click(tool)
  touch(tab, place(column, row))
}

pub fn drag_with(tab: BrowserTab, tool: Str, from: Vec2, to: Vec2) {
  tab.click(tool)
  drag(tab, from, to)
}

// Two walls make a chute, so that what's in column 50 can only fall straight to the floor.
pub fn draw_chute(tab: BrowserTab) {
  for column in [49, 51] { drag_with(tab, "Wall", place(column, 55), place(column, 61)) }
}

pub fn use_tool(tab: BrowserTab, tool: Str, typed: Str, column: Int, row: Int) {
  tab.click(tool)
  tab.type("Number to pour", typed)
  touch(tab, place(column, row))
}

pub fn press_times(tab: BrowserTab, key: Str, times: Int) {
  for _ in 0..times { tab.press(key) }
}

// ## Reading the page

// The product of primes that a part of the page shows, written as in "2^14 × 3^7 × 5".
pub fn product_in(tab: BrowserTab, part: Str) -> Text {
  chips = tab.texts(css("{part} .power .prime"))
  if chips.is_empty() { return tab.texts(css("{part} .product")).join("") }

  // In the page's text, a chip runs straight into its exponent.
  var powers = List<Text>()
  for k, shown in tab.texts(css("{part} .power")) {
    exponent = shown[chips[k].size..]
    powers.push(if exponent.is_empty() { chips[k] } else { "{chips[k]}^{exponent}" })
  }

  powers.join(" × ")
}

pub fn ledger(tab: BrowserTab) -> Text { product_in(tab, ".ledger") }

pub fn reading_at(tab: BrowserTab, column: Int, row: Int) -> Text {
  point_at(tab, place(column, row))
  tab.texts(css(".reading strong")).join("")
}

// What a cell's card says of its next trade.
pub fn outlook_at(tab: BrowserTab, column: Int, row: Int) -> Text {
  point_at(tab, place(column, row))
  tab.texts(css(".outlook")).join("")
}

// What a cell's card says of its sieve or wall, which is nothing in open water.
pub fn mesh_at(tab: BrowserTab, column: Int, row: Int) -> List<Text> {
  point_at(tab, place(column, row))
  tab.texts(css(".reading .mesh"))
}

pub fn is_wall(tab: BrowserTab, column: Int, row: Int) -> Bool {
  mesh_at(tab, column, row) == ["It's a wall."]
}

pub fn is_touring(tab: BrowserTab) -> Bool {
  is_set(tab, role(:button, "Tour the scenes"), "aria-pressed")
}

pub fn is_turning(tab: BrowserTab) -> Bool { is_set(tab, css(".tank"), "aria-busy") }

// A missing attribute doesn't pass for one that's false.
fn is_set(tab: BrowserTab, target: Str, attribute: Str) -> Bool {
  state = tab.attribute(target, attribute)
  expect state == "true" or state == "false"
  state == "true"
}

pub fn is_in_window(box: BoundingBox, width: Int, height: Int) -> Bool {
  0 <= box.x
    and box.x + box.width <= F64(width)
    and 0 <= box.y
    and box.y + box.height <= F64(height)
}
