import test_tabs { becomes_true, css, wait }
import ../helpers/lessons { fullest_lesson }
import ../helpers/links { expect_twelves, puzzle_link, twelves_link }
import ../helpers/tabs {
  drag, is_touring, is_wall, ledger, mesh_at, open_page, reading_at, touch_with,
}
import ../helpers/tanks { place }
import ../world/link { fragment_of }

with test_tabs

const damaged = "This link is damaged. Ask for a new one."

test "a link opens paused as Shared tank, which a reload, Start again and the list return to" {
  set_time_limit(5m)
  tab = open_page(twelves_link())
  expect not is_touring(tab)
  expect_twelves(tab)
  for way in ["reload", "start again", "list", "paste"] {
    touch_with(tab, "Scoop", 50, 20)
    tab.click("Play")
    expect ledger(tab) == "1"
    if way is "list" | "paste" { tab.type("Scene", "Empty tank") }
    match way {
      "reload" => tab.reload()
      "start again" => tab.click("Start again")
      "list" => tab.type("Scene", "Shared tank")
      else => tab.visit(twelves_link())
    }

    expect_twelves(tab)
  }
}

test "the list has Shared tank only once a link has been opened, and the tour can leave it" {
  tab = open_page(each("/", "/#"))
  expect tab.count(css("option", text: "Shared tank")) == 0 and not tab.is_visible(damaged)
  tab.visit(twelves_link())
  tab.click("Tour the scenes")
  expect tab.value("Scene") == "springs" and tab.count(css("option", text: "Shared tank")) == 1
}

test "a shared puzzle follows the puzzles' rules, but has no next one" {
  set_time_limit(5m)
  tab = open_page(puzzle_link())
  expect ["Pour", "Tap", "Jar", "Turn over"].all(button => tab.is_disabled(button))
  expect tab.is_visible("Pause") and tab.attribute("Sieve", "aria-pressed") == "true"
  tab.click("Fast")
  tab.click("Open the taps")
  wait(8s)
  expect ledger(tab) == "2^600 × 5^600" and not tab.is_visible("Solved!")

  tab.click("Start again")
  tab.click("Pass 2")
  tab.click("Pass 5")
  drag(tab, place(50, 14), place(80, 29))
  tab.click("Open the taps")
  wait(300ms)
  tab.click("Drain, and keep my drawing")
  expect ledger(tab) == "1"
  tab.click("Open the taps")
  expect mesh_at(tab, 50, 14) == ["It's a sieve that passes 5"]
  expect becomes_true(8s, () => tab.is_visible("Solved!")) and not tab.is_visible("Next puzzle")

  tab.click("Start again")
  expect mesh_at(tab, 50, 14) == [] and not tab.is_visible("Solved!")
  tab.click("Open the taps")
  wait(6s)
  expect ledger(tab) == "2^600 × 5^600"
}

fn damaged_links() -> List<Text> {
  whole = twelves_link()
  middle = whole.size / 2
  other = if whole[middle] == 'A' { "B" } else { "A" }
  [whole[..whole.size - 1], "{whole[..middle]}{other}{whole[middle + 1..]}", "/#%ff%"]
}

test "in a new page, a damaged link is refused, and Springs opens" {
  set_time_limit(5m)
  tab = open_page(each(damaged_links()))
  expect tab.is_visible(damaged) and tab.value("Scene") == "springs"
  tab.click("Pause")
  wait(1m)
  expect tab.is_visible(damaged) and tab.count(css("option", text: "Shared tank")) == 0

  tab.visit(twelves_link())
  expect becomes_true(1s, () => not tab.is_visible(damaged)) and tab.value("Scene") == "shared"
}

test "pasted into a page, a damaged link leaves the tank, and the link that a reload returns to" {
  set_time_limit(5m)
  tab = open_page(twelves_link())
  touch_with(tab, "Wall", 25, 10)
  for address in damaged_links() {
    tab.visit(address)
    expect tab.is_visible(damaged) and is_wall(tab, 25, 10) and tab.address() == twelves_link()
    tab.click("OK")
    expect becomes_true(1s, () => not tab.is_visible(damaged))
  }
}

test "a link that's pasted while the tank turns opens upright" {
  set_time_limit(5m)
  tab = open_page()
  tab.click("Turn over")
  wait(800ms)
  tab.visit(twelves_link())
  wait(2s)
  expect_twelves(tab)
}

test "the fullest tank's link opens" {
  set_time_limit(5m)
  tab = open_page("/#{fragment_of(fullest_lesson())}")
  expect tab.count(css(".ledger .power")) == 25
  expect reading_at(tab, 50, 20) == "108,839,116,800,000,000"
}
