import test_tabs { open_tab }

with test_tabs

test "S picks up the sieve just after a scene is chosen, and leaves the scene alone" {
  tab = open_tab("/")
  tab.type("Scene", "Empty tank")
  tab.press_in("Scene", "s")
  expect tab.value("Scene") == "empty" and tab.attribute("Sieve", "aria-pressed") == "true"
}
