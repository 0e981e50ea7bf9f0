import test_tabs { BrowserTab, css, wait }
import ../helpers/lessons { fullest_lesson }
import ../helpers/links { address_in, expect_twelves, lesson_shown, twelves_link, twelves_question }
import ../helpers/tabs {
  is_touring, ledger, open_empty_tank, open_page, open_scene, touch, use_tool,
}
import ../helpers/tanks { place }
import ../world/scenes { Scene }

with test_tabs

test "a tank is shared with a question, and its link opens in a new page" {
  set_time_limit(5m)
  tab = open_empty_tank()
  tab.click("12")
  touch(tab, place(50, 20))
  tab.click("Share")
  expect tab.value("Question") == "Pour some numbers, and draw some sieves."
  expect tab.is_disabled("As a puzzle") and not tab.is_checked("As a puzzle")
  tab.type("Question", twelves_question)
  tab.click("Copy link")
  expect tab.copied() == tab.value("Link") and tab.is_visible("Copied.")
  expect tab.address() == "/" and tab.stored_keys(:local) + tab.stored_keys(:session) == []
  expect ledger(tab) == "2^14 × 3^7"

  address = address_in(tab)
  tab.type("Question", "Another")
  expect not tab.is_visible("Copied.")
  tab.close()
  expect_twelves(open_page(address))
}

fn type_and_close(tab: BrowserTab, typed: Str) {
  tab.click("Share")
  tab.type("Question", typed)
  tab.click("Close")
}

fn question_offered(tab: BrowserTab) -> Text {
  tab.click("Share")
  offered = tab.value("Question")
  tab.press("escape")
  offered
}

test "a typed question is still there after a jar is stood, and goes when a scene is chosen" {
  set_time_limit(5m)
  typed = "Can you fill the jar with 5s?"
  tab = open_empty_tank()
  type_and_close(tab, typed)
  expect tab.texts(css(".about")) == ["Pour some numbers, and draw some sieves."]

  tab.click("Jar")
  tab.click("5")
  touch(tab, place(56, 20))
  tab.click("Share")
  expect tab.value("Question") == typed and tab.is_enabled("As a puzzle")
  other = open_page(address_in(tab))
  expect other.texts(css(".about")) == [typed]
  other.close()

  tab.click("Close")
  tab.type("Scene", "Springs")
  expect question_offered(tab) == scenes.about(:springs)
}

test "Share keeps the question when it's closed, but As a puzzle has to be ticked afresh" {
  set_time_limit(5m)
  tab = open_empty_tank()
  use_tool(tab, "Jar", "5", 56, 20)
  tab.click("Share")
  tab.type("Question", "Why?")
  tab.click("As a puzzle")
  expect tab.is_checked("As a puzzle")
  tab.click("Close")

  tab.click("Share")
  expect tab.value("Question") == "Why?" and not tab.is_checked("As a puzzle")
}

test "a typed question goes when a tank is started again, brought back, toured or opened" {
  set_time_limit(5m)
  tab = open_scene("Empty tank")
  tab.press_in(css("canvas"), "space")
  for way in ["Start again", "Bring back my last tank", "Tour the scenes", "a link"] {
    type_and_close(tab, "Why?")
    expect question_offered(tab) == "Why?"
    if way == "a link" { tab.visit(twelves_link()) } else { tab.click(way) }
    expect [question_offered(tab)] == tab.texts(css(".about"))
  }
}

test "a question, even a blank or too long one, outlasts a turn, a damaged link and a drain" {
  set_time_limit(5m)
  typed = each("", "W".repeat(201))
  tab = open_scene("Empty tank")
  type_and_close(tab, typed)
  tab.click("Turn over")
  wait(2s)
  tab.visit("/#tank-cut")
  expect question_offered(tab) == typed

  tab.type("Scene", "A jar of 3s")
  type_and_close(tab, typed)
  tab.click("Drain, and keep my drawing")
  expect question_offered(tab) == typed
}

test "sharing ends the tour, and holds the tank as it stands until the dialog is closed" {
  set_time_limit(5m)
  tab = open_page("/?from=mail")
  wait(300ms)
  tab.click("Share")
  (before, address) = (ledger(tab), address_in(tab))
  wait(1s)
  expect ledger(tab) == before and address_in(tab) == address and address.starts_with("/#")

  tab.click("Close")
  wait(300ms)
  expect ledger(tab) != before and not is_touring(tab)
  tab.visit(address)
  expect ledger(tab) == before
}

test "a tank can't be shared while it turns" {
  tab = open_scene("Empty tank")
  tab.click("Turn over")
  wait(800ms)
  expect tab.is_disabled("Share")
  wait(2s)
  expect tab.is_enabled("Share")
}

test "a question takes 200 characters of any language, and there's no link for a longer one" {
  set_time_limit(5m)
  tab = open_scene("Empty tank")
  tab.click("Share")
  for character in ["数", "🙂", "कि"] {
    tab.type("Question", "")
    tab.paste("Question", character.repeat(200))
    expect lesson_shown(tab).question == character.repeat(200)
    expect tab.is_visible("0 characters left")

    tab.paste("Question", character)
    expect tab.is_visible("1 character too many")
    expect tab.value("Link") == "" and tab.is_disabled("Copy link")
  }
}

test "each built-in puzzle has a short link, which is a puzzle, and so is a link made from that" {
  set_time_limit(5m)
  scene = each(Scene.all.filter(other => other.is_puzzle))
  tab = open_scene(scene.title)
  for _ in 0..2 {
    tab.click("Share")
    expect tab.is_checked("As a puzzle") and tab.is_disabled("As a puzzle")
    expect tab.value("Link").size < 2000
    expect lesson_shown(tab) == Lesson.of(scene.build(), scenes.about(scene), is_puzzle: true)

    // A pasted link closes the dialog.
    tab.visit(address_in(tab))
    expect tab.count(css(".share")) == 0 and tab.value("Scene") == "shared"
  }
}

test "with only a keyboard, a teacher stands a jar, hangs a tap and shares them as a puzzle" {
  set_time_limit(5m)
  tab = open_scene("Empty tank")
  tab.focus(css("canvas"))
  for key in ["o", "j", "enter", "t", "enter"] { tab.press(key) }
  tab.press_in("Share", "enter")
  expect tab.is_focused("Question") and not lesson_shown(tab).is_puzzle

  // A letter in the dialog isn't a shortcut.
  for key in ["tab", "space", "o", "tab", "tab", "tab", "enter"] { tab.press(key) }
  shared = lesson_shown(tab)
  expect shared.is_puzzle and not shared.are_taps_open and tab.copied() == tab.value("Link")
  expect shared.jars.map(jar => jar.left) == [48] and shared.taps.size == 1

  tab.press("escape")
  expect tab.count(css(".share")) == 0 and tab.is_focused("Share")
}

test "a teacher is warned of a puzzle whose jars are full" {
  set_time_limit(5m)
  warning = "Its jars are full already, so it will be solved as soon as it opens."
  tab = open_scene("Empty tank")
  tab.click("Fast")
  tab.focus(css("canvas"))
  for key in ["j", "enter", "t", "enter"] { tab.press(key) }
  for is_full in [false, true] {
    tab.click("Share")
    tab.click("As a puzzle")
    expect tab.is_visible(warning) == is_full
    tab.click("Close")
    wait(3s)
  }
}

test "the fullest tank is shared again just as it came" {
  set_time_limit(5m)
  address = "/#{fragment_of(fullest_lesson())}"
  tab = open_page(address)
  tab.click("Share")
  expect address_in(tab) == address
}

test "on a phone, the dialog and a question with no spaces both fit" {
  set_time_limit(5m)
  tab = open_page(twelves_link())
  tab.resize(340, 640)
  tab.tap("Share")
  tab.type("Question", "")
  tab.paste("Question", "W".repeat(200))
  for target in [css(".share"), "Link", "Copy link"] {
    box = tab.bounding_box(target)
    expect box.x >= 0 and box.x + box.width <= 340 and box.y >= 0 and box.y + box.height <= 640
  }

  tab.visit(address_in(tab))
  expect tab.texts(css(".about")) == ["W".repeat(200)]
  for target in [css("html"), css(".about")] { expect not tab.overflows_horizontally(target) }
}
