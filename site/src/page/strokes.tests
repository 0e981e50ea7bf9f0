// The tools that are dragged, as a person uses them.
import shading { vec2 }
import test_tabs { wait }
import ../helpers/pixels { look, open_empty_with_gpu, open_with_gpu, seen_at }
import ../helpers/tabs {
  drag, drag_with, draw_chute, is_wall, ledger, mesh_at, open_empty_tank, outlook_at, point_at,
  reading_at, touch, touch_with, use_tool,
}
import ../helpers/tanks { place }
import ../rules/primes { primes }

with test_tabs

test "the README's example parts 12 into 3s on the sieve and 4s on the floor" {
  set_time_limit(5m)
  tab = open_empty_with_gpu()
  for button in ["Pour", "12"] { tab.click(button) }
  touch(tab, place(56, 8))
  expect reading_at(tab, 56, 8) == "12" and ledger(tab) == "2^14 × 3^7"

  drag_with(tab, "Sieve", place(0, 30), place(111, 30))
  tab.click("Play")
  wait(4s)
  tab.click("Read")
  for (row, gathered) in [(29, "3"), (61, "4")] {
    held = List.filled_by(13, k => reading_at(tab, 50 + k, row))
    expect held.has(gathered) and held.all(text => text == gathered or text == "1")
  }

  expect ledger(tab) == "2^14 × 3^7"
}

test "a drawn sieve holds back the 3s of poured 15s, and a wall catches the 5s" {
  set_time_limit(5m)
  tab = open_with_gpu()
  tab.type("Scene", "Empty tank")
  tab.click("Sieve")
  tab.click("Pass 2")
  tab.click("Pass 5")
  drag(tab, place(20, 20), place(90, 20))
  drag_with(tab, "Wall", place(20, 40), place(90, 40))
  tab.click("Pour")
  tab.click("15")
  point_at(tab, place(56, 8))
  tab.pointer_down()
  wait(2s)
  tab.pointer_up()
  wait(3s)
  look(tab)
  expect [17, 37, 60].map(row => seen_at(tab, place(56, row))) == ["red", "blue", "dark"]
  expect seen_at(tab, place(24, 20) + vec2(0, 0.38)) == "blue"
  expect seen_at(tab, place(24, 40)) == "gray"

  // Without the sieve, the 3s join the 5s again.
  before = ledger(tab)
  drag_with(tab, "Erase", place(20, 20), place(90, 20))
  wait(4s)
  look(tab)
  expect seen_at(tab, place(56, 17)) == "dark"
  expect seen_at(tab, place(56, 37) + vec2(0, 0.3)) == "purple"
  expect ledger(tab) == before
}

test "a wall that's dragged in one move past the tank's floor reaches it" {
  set_time_limit(5m)
  tab = open_with_gpu()
  tab.type("Scene", "Empty tank")
  drag_with(tab, "Wall", place(40, 20), place(40, 61) + vec2(0, 5))
  for row in [20, 41, 61] { expect is_wall(tab, 40, row) }
}

test "a sieve that's drawn over a wall makes a way through it" {
  set_time_limit(5m)
  tab = open_empty_tank()
  draw_chute(tab)
  touch_with(tab, "Wall", 50, 58)
  use_tool(tab, "Drop", "6", 50, 57)
  expect outlook_at(tab, 50, 57) == "A sieve or a wall holds it up."

  touch_with(tab, "Sieve", 50, 58)
  expect outlook_at(tab, 50, 57) == "6 over 1 trades to 3 over 2."
  tab.click("Play")
  wait(1s)
  expect reading_at(tab, 50, 57) == "3" and reading_at(tab, 50, 61) == "2"
}

test "a sieve for all the primes is clear water, and one for none is a wall" {
  set_time_limit(5m)
  tab = open_empty_tank()
  touch_with(tab, "Wall", 50, 20)
  expect is_wall(tab, 50, 20)

  // It passes 2 to begin with.
  tab.click("Sieve")
  for prime in primes[1..] { tab.click("Pass {prime}") }
  touch(tab, place(50, 20))
  expect outlook_at(tab, 50, 20) == "Clear water has no prime factors."
  expect mesh_at(tab, 50, 20) == []

  for prime in primes { tab.click("Pass {prime}") }
  touch(tab, place(50, 20))
  expect is_wall(tab, 50, 20)
}

test "a sieve that's drawn over a number keeps it, and Scoop takes the number but not the sieve" {
  set_time_limit(5m)
  tab = open_empty_tank()
  use_tool(tab, "Drop", "6", 50, 20)
  touch_with(tab, "Sieve", 50, 20)
  expect reading_at(tab, 50, 20) == "6"

  touch_with(tab, "Scoop", 50, 20)
  expect reading_at(tab, 50, 20) == "1" and ledger(tab) == "1"
  expect mesh_at(tab, 50, 20) == ["It's a sieve that passes 2"]
}
