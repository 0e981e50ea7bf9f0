import test_tabs
import ../helpers/tabs {
  is_touring, is_wall, ledger, open_empty_tank, open_scene, pause_on_empty_tank, touch, touch_with,
}
import ../helpers/tanks { place }

with test_tabs

test "a drawing that the tour replaced can be brought back" {
  set_time_limit(5m)
  tab = open_scene("Empty tank")
  touch_with(tab, "Wall", 25, 10)
  tab.click("Tour the scenes")
  expect tab.value("Scene") == "springs" and not is_wall(tab, 25, 10)

  tab.click("Bring back my last tank")
  expect tab.value("Scene") == "empty" and is_wall(tab, 25, 10)
  expect not is_touring(tab)
}

test "whatever replaces a tank, and however many scenes follow, it comes back as it was" {
  set_time_limit(5m)
  tab = open_empty_tank()
  touch(tab, place(60, 10))
  touch_with(tab, "Wall", 25, 10)
  for way in ["Start again", "Shelves", "Make 15", "up", "h"] {
    match way {
      "Start again" => tab.click(way)
      "up" | "h" => tab.press_in("Scene", way)
      else => tab.type("Scene", way)
    }

    expect not is_wall(tab, 25, 10)
    tab.type("Scene", "Two jars")
    tab.click("Drain, and keep my drawing")
    tab.click("Bring back my last tank")
    expect tab.value("Scene") == "empty"
      and is_wall(tab, 25, 10)
      and ledger(tab) == "2^14 × 3^7 × 5^7"
  }
}

test "an empty tank is set aside once it's touched by any tool but Read, Erase or Scoop" {
  set_time_limit(5m)
  tab = open_scene("Empty tank")
  for tool in ["Read", "Pour", "Drop", "Tap", "Sieve", "Wall", "Jar", "Erase", "Scoop"] {
    tab.type("Scene", "Empty tank")
    expect tab.is_disabled("Bring back my last tank")
    touch_with(tab, tool, 20, 10)
    tab.click("Start again")
    does_nothing = tool is "Read" | "Erase" | "Scoop"
    expect tab.is_disabled("Bring back my last tank") == does_nothing
    if not does_nothing { tab.reload() }
  }
}

test "two tanks that were both worked on change places, and a puzzle still can't be poured into" {
  set_time_limit(5m)
  tab = open_scene("A jar of 3s")
  touch_with(tab, "Wall", 25, 10)
  tab.click("Drain, and keep my drawing")
  pause_on_empty_tank(tab)
  touch_with(tab, "Pour", 60, 10)

  tab.click("Bring back my last tank")
  touch(tab, place(70, 10))
  expect tab.value("Scene") == "threes" and is_wall(tab, 25, 10) and ledger(tab) == "1"

  tab.click("Bring back my last tank")
  expect tab.value("Scene") == "empty" and ledger(tab) == "2^14 × 3^7 × 5^7"
}
