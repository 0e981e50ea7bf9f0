// The tools that are dragged, as a person uses them.
import shading { vec2 }
import test_tabs { wait }
import ../helpers/pixels { look, open_with_gpu, seen_at }
import ../helpers/tabs { drag, is_wall, ledger, point_at }
import ../helpers/tanks { place }

with test_tabs

test "a drawn sieve holds back the 3s of poured 15s, and a wall catches the 5s" {
  set_time_limit(5m)
  tab = open_with_gpu()
  tab.type("Scene", "Empty tank")
  tab.click("Sieve")
  tab.click("Pass 2")
  tab.click("Pass 5")
  drag(tab, place(20, 20), place(90, 20))
  tab.click("Wall")
  drag(tab, place(20, 40), place(90, 40))
  tab.click("Pour")
  tab.click("15")
  point_at(tab, place(56, 8))
  tab.pointer_down()
  wait(2s)
  tab.pointer_up()
  wait(3s)
  look(tab)
  expect [17, 37, 60].map(row => seen_at(tab, place(56, row))) == ["red", "blue", "dark"]
  expect seen_at(tab, place(24, 20) + vec2(0, 0.38)) == "blue"
  expect seen_at(tab, place(24, 40)) == "gray"

  // Without the sieve, the 3s join the 5s again.
  before = ledger(tab)
  tab.click("Erase")
  drag(tab, place(20, 20), place(90, 20))
  wait(4s)
  look(tab)
  expect seen_at(tab, place(56, 17)) == "dark"
  expect seen_at(tab, place(56, 37) + vec2(0, 0.3)) == "purple"
  expect ledger(tab) == before
}

test "a wall that's dragged in one move past the tank's floor reaches it" {
  set_time_limit(5m)
  tab = open_with_gpu()
  tab.type("Scene", "Empty tank")
  tab.click("Wall")
  drag(tab, place(40, 20), place(40, 61) + vec2(0, 5))
  for row in [20, 41, 61] { expect is_wall(tab, 40, row) }
}
