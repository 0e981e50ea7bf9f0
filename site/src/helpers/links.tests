// Links for a page to open, and helpers for reading the one that Share gives.
import test_tabs { BrowserTab, css, wait }
import ../world/lesson { Lesson }
import ../world/link { fragment_of, lesson_in }
import ../world/world { World }
import ./tabs { ledger, reading_at }
import ./tanks { brush, place }

const site = "https://page.test"

pub const twelves_question = "Où va le 3 ? <b>12</b> & 18 #1 100%"

pub fn link_to(world: World, question: Str = "", is_puzzle: Bool = false) -> Text {
  "/#{fragment_of(Lesson.of(world, question, is_puzzle))}"
}

pub fn twelves_link() -> Text {
  var world = World()
  brush(:pour, 12).press(edit world, place(50, 20))
  link_to(world, question: twelves_question)
}

// The 12s are where they were poured, under their question, and the clock is stopped.
pub fn expect_twelves(tab: BrowserTab) {
  wait(300ms)
  expect tab.value("Scene") == "shared" and tab.is_visible("Play")
  expect tab.texts(css(".about")) == [twelves_question] and tab.count(css(".about *")) == 0
  expect ledger(tab) == "2^14 × 3^7"
  for (column, row) in [(50, 19), (50, 20), (50, 21), (49, 19), (49, 20), (51, 19), (51, 20)] {
    expect reading_at(tab, column, row) == "12"
  }
}

// Its taps were open when it was shared.
pub fn puzzle_link() -> Text {
  var world = World()
  brush(:tap, 10).press(edit world, place(56, 6))
  brush(:jar, 5).press(edit world, place(56, 6))
  link_to(world, question: "Fill it.", is_puzzle: true)
}

pub fn address_in(tab: BrowserTab) -> Text {
  tab.value("Link").strip_prefix(site) else panic("the link isn't to this page")
}

pub fn lesson_shown(tab: BrowserTab) -> Lesson {
  lesson_in(address_in(tab).strip_prefix("/#") else "") else panic("the link is damaged")
}
