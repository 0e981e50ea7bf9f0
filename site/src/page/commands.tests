import test_tabs { css }
import ../helpers/tabs { open_page, open_scene }

with test_tabs

test "S picks up the sieve just after a scene is chosen, and leaves the scene alone" {
  tab = open_scene("Empty tank")
  tab.press_in("Scene", "s")
  expect tab.value("Scene") == "empty" and tab.attribute("Sieve", "aria-pressed") == "true"
}

// What the page says of itself after each shortcut in turn is pressed in a control.
fn states_after_shortcuts(control: Str) -> List<List<Text>> {
  tab = open_scene("Empty tank")
  var states = List<List<Text>>()
  for shortcut in shortcut_list {
    tab.press_in(control, shortcut.keys)
    states.push(
      [tab.value("Scene"), tab.attribute(css(".tank"), "aria-busy") else ""]
        + tab.texts(css("[aria-pressed=true], .transport .primary"))
        + ["{tab.count("Play")} {tab.count(css(".toolbar [aria-pressed=true]"))}"]
    )
  }

  tab.close()
  states
}

test "each shortcut does the same in any control but the number's field, and keeps the scene" {
  set_time_limit(5m)
  expected = states_after_shortcuts("Read")
  expect expected.all(state => state[0] == "empty")
  for control in ["Scene", "Start again", "Slow"] {
    expect states_after_shortcuts(control) == expected
  }
}

test "what's typed in the number's field isn't a shortcut" {
  tab = open_page()
  tab.type("Number to pour", "1.5s")
  expect tab.value("Number to pour") == "1.5s"
  expect tab.is_visible("Pause") and tab.attribute("Pour", "aria-pressed") == "true"
}
