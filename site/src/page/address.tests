import test_tabs { BrowserTab, becomes_true, css, open_tab, wait }
import ../helpers/lessons { fullest_lesson }
import ../helpers/tanks { brush, place }
import ../world/lesson { Lesson }
import ../world/link { fragment_of }
import ../world/world { World }
import ./screen { drag, ledger, point_at, touch }
import ./session { draw_wall, has_wall }

with test_tabs

pub const question = "Où va le 3 ? <b>12</b> & 18 #1 100%"
const damaged = "This link is damaged. Ask for a new one."

pub fn twelves_link() -> Text {
  var world = World()
  brush(:pour, 12).press(edit world, place(50, 20))
  "/#{fragment_of(Lesson.of(world, question, is_puzzle: false))}"
}

// Its taps were open when it was shared.
pub fn puzzle_link() -> Text {
  var world = World()
  brush(:tap, 10).press(edit world, place(56, 6))
  brush(:jar, 5).press(edit world, place(56, 6))
  "/#{fragment_of(Lesson.of(world, "Fill it.", is_puzzle: true))}"
}

pub fn open_link(address: Str) -> BrowserTab {
  tab = open_tab(address)
  tab.set_frame_rate(10)
  tab
}

pub fn reading_at(tab: BrowserTab, column: Int, row: Int) -> Text {
  point_at(tab, place(column, row))
  tab.texts(css(".reading strong")).join("")
}

// The 12s are where they were poured, under their question, and the clock is stopped.
pub fn expect_twelves(tab: BrowserTab) {
  wait(300ms)
  expect tab.value("Scene") == "shared" and tab.is_visible("Play")
  expect tab.texts(css(".about")) == [question] and tab.count(css(".about *")) == 0
  expect ledger(tab) == "2^14 × 3^7"
  for (column, row) in [(50, 19), (50, 20), (50, 21), (49, 19), (49, 20), (51, 19), (51, 20)] {
    expect reading_at(tab, column, row) == "12"
  }
}

test "a link opens paused as Shared tank, which a reload, Start again and the list return to" {
  set_time_limit(5m)
  tab = open_link(twelves_link())
  expect tab.attribute("Tour the scenes", "aria-pressed") == "false"
  expect_twelves(tab)
  for way in ["reload", "start again", "list", "paste"] {
    tab.click("Scoop")
    touch(tab, place(50, 20))
    tab.click("Play")
    expect ledger(tab) == "1"
    if way is "list" | "paste" { tab.type("Scene", "Empty tank") }
    match way {
      "reload" => tab.reload()
      "start again" => tab.click("Start again")
      "list" => tab.type("Scene", "Shared tank")
      else => tab.visit(twelves_link())
    }

    expect_twelves(tab)
  }
}

test "the list has Shared tank only once a link has been opened, and the tour can leave it" {
  tab = open_link("/")
  expect tab.count(css("option", text: "Shared tank")) == 0 and not tab.is_visible(damaged)
  tab.visit(twelves_link())
  tab.click("Tour the scenes")
  expect tab.value("Scene") == "springs" and tab.count(css("option", text: "Shared tank")) == 1
}

test "a shared puzzle follows the puzzles' rules, but has no next one" {
  set_time_limit(5m)
  tab = open_link(puzzle_link())
  expect ["Pour", "Tap", "Jar", "Turn over"].all(button => tab.is_disabled(button))
  expect tab.is_visible("Pause") and tab.attribute("Sieve", "aria-pressed") == "true"
  tab.click("Fast")
  tab.click("Open the taps")
  wait(8s)
  expect ledger(tab) == "2^600 × 5^600" and not tab.is_visible("Solved!")

  tab.click("Start again")
  tab.click("Pass 2")
  tab.click("Pass 5")
  drag(tab, place(50, 14), place(80, 29))
  tab.click("Open the taps")
  wait(300ms)
  tab.click("Drain, and keep my drawing")
  expect ledger(tab) == "1"
  tab.click("Open the taps")
  point_at(tab, place(50, 14))
  expect tab.texts(css(".reading .mesh")) == ["It's a sieve that passes 5"]
  expect becomes_true(8s, () => tab.is_visible("Solved!")) and not tab.is_visible("Next puzzle")

  tab.click("Start again")
  point_at(tab, place(50, 14))
  expect tab.count(css(".reading .mesh")) == 0 and not tab.is_visible("Solved!")
  tab.click("Open the taps")
  wait(6s)
  expect ledger(tab) == "2^600 × 5^600"
}

fn damaged_links() -> List<Text> {
  whole = twelves_link()
  middle = whole.size / 2
  other = if whole[middle] == 'A' { "B" } else { "A" }
  [whole[..whole.size - 1], "{whole[..middle]}{other}{whole[middle + 1..]}", "/#%ff%"]
}

test "in a new page, a damaged link is refused, and Springs opens" {
  set_time_limit(5m)
  tab = open_link(each(damaged_links()))
  expect tab.is_visible(damaged) and tab.value("Scene") == "springs"
  tab.click("Pause")
  wait(1m)
  expect tab.is_visible(damaged) and tab.count(css("option", text: "Shared tank")) == 0

  tab.visit(twelves_link())
  expect becomes_true(1s, () => not tab.is_visible(damaged)) and tab.value("Scene") == "shared"
}

test "pasted into a page, a damaged link leaves the tank, and the link that a reload returns to" {
  set_time_limit(5m)
  tab = open_link(twelves_link())
  draw_wall(tab)
  for address in damaged_links() {
    tab.visit(address)
    expect tab.is_visible(damaged) and has_wall(tab) and tab.address() == twelves_link()
    tab.click("OK")
    expect becomes_true(1s, () => not tab.is_visible(damaged))
  }
}

test "a tank that a pasted link replaced comes back with its own question and its own start" {
  set_time_limit(5m)
  tab = open_link(twelves_link())
  draw_wall(tab)
  tab.visit(puzzle_link())
  expect tab.texts(css(".about")) == ["Fill it."] and tab.is_disabled("Pour") and not has_wall(tab)

  tab.click("Bring back my last tank")
  expect has_wall(tab) and tab.is_enabled("Pour") and tab.address() == twelves_link()
  expect_twelves(tab)

  tab.click("Start again")
  expect not has_wall(tab)
  expect_twelves(tab)
}

test "a link that's pasted while the tank turns opens upright" {
  set_time_limit(5m)
  tab = open_link("/")
  tab.click("Turn over")
  wait(800ms)
  tab.visit(twelves_link())
  wait(2s)
  expect_twelves(tab)
}

test "the fullest tank's link opens" {
  set_time_limit(5m)
  tab = open_link("/#{fragment_of(fullest_lesson())}")
  expect tab.count(css(".ledger .power")) == 25
  expect reading_at(tab, 50, 20) == "108,839,116,800,000,000"
}
