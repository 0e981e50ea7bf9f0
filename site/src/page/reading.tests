import shading { vec2 }
import test_tabs { css, wait }
import ../helpers/pixels { look, open_empty_with_gpu, seen_at }
import ../helpers/tabs { ledger, open_scene, point_at, product_in, touch, touch_with }
import ../helpers/tanks { number, place, run_until_still }
import ../rules/honeycomb { cell_count, columns, rows, spot }
import ../world/scenes { Scene }

// A cell in the middle of the tank, and its three lower neighbors.
const middle = spot(4, 7)
const straight_below = spot(4, 8)
const lower_left = spot(3, 7)
const lower_right = spot(5, 7)

fn tank_with(values: [(Spot, Int)], walls: [Spot] = []) -> Tank {
  var tank = Tank()
  for (at, value) in values { tank.pour(at, number(value)) }
  for at in walls { tank.set_sieve(at, no_primes) }
  tank
}

// Walls at both sides leave only the way straight down.
fn outlook_for(above: Int, under: Int, passes: PrimeSet = all_primes) -> Text {
  var tank = tank_with([(middle, above), (straight_below, under)], walls: [lower_left, lower_right])
  tank.set_sieve(straight_below, passes)
  outlook(tank, middle)
}

test "the outlook gives the trade that's due, or the reason that there's none" {
  expect outlook_for(12, 18) == "12 over 18 trades to 6 over 36."
  expect outlook_for(30, 1, PrimeSet.of([5])) == "30 over 1 trades to 6 over 5."
  expect outlook_for(6, 1, PrimeSet.of([5])) == "A sieve or a wall holds it up."
  expect outlook_for(6, 6) == "The cell below is equal, so they have nothing to trade."
  expect outlook_for(6, 1200) == "It divides the 1,200 below, so they have nothing to trade."
  expect outlook_for(1, 6) == "Clear water has no prime factors."
}

test "a cell on the floor has nothing below it" {
  var tank = Tank()
  tank.pour(spot(5, rows - 1), number(6))
  expect outlook(tank, spot(5, rows - 1)) == "It's on the floor of the tank."
}

test "a trade straight down comes before a slide" {
  expect outlook(tank_with([(middle, 12), (straight_below, 18)]), middle)
    == "12 over 18 trades to 6 over 36."

  var tank = tank_with([(middle, 30)])
  tank.set_sieve(straight_below, PrimeSet.of([5]))
  expect outlook(tank, middle) == "30 over 1 trades to 6 over 5."
}

test "a number on a wall slides left, or else right, and is held up only by three walls" {
  var tank = tank_with([(middle, 6)], walls: [straight_below])
  expect outlook(tank, middle) == "Sliding left, 6 over 1 trades to 1 over 6."
  tank.set_sieve(lower_left, no_primes)
  expect outlook(tank, middle) == "Sliding right, 6 over 1 trades to 1 over 6."
  tank.set_sieve(lower_right, no_primes)
  expect outlook(tank, middle) == "A sieve or a wall holds it up."
}

test "a number slides past the neighbors that it divides" {
  tank = tank_with([(middle, 12), (straight_below, 12), (lower_left, 24), (lower_right, 18)])
  expect outlook(tank, middle) == "Sliding right, 12 over 18 trades to 6 over 36."
}

test "only what a sieve passes slides into it" {
  var tank = tank_with([(middle, 30)], walls: [straight_below])
  tank.set_sieve(lower_left, PrimeSet.of([5]))
  expect outlook(tank, middle) == "Sliding left, 30 over 1 trades to 6 over 5."
}

test "only what a sieve passes slides out of it" {
  var tank = tank_with([(middle, 6)], walls: [straight_below])
  tank.set_sieve(middle, PrimeSet.of([2]))
  expect outlook(tank, middle) == "Sliding left, 6 over 1 trades to 3 over 2."
}

test "a number at the foot of a high column slides into the low one, unless that's taken" {
  (high, low) = (spot(0, rows - 1), spot(1, rows - 1))
  expect outlook(tank_with([(high, 6)]), high) == "Sliding right, 6 over 1 trades to 1 over 6."
  expect outlook(tank_with([(high, 6), (low, 6)]), high) == "It's on the floor of the tank."
}

fn trades_shown(tank: Tank) -> Int {
  List.filled_by(cell_count, at => outlook(tank, at)).count(text => text.contains(" trades to "))
}

test "when Springs opens, all 289 cells that have a trade show it" {
  set_time_limit(120s)
  expect trades_shown(Scene.springs.build().tank) == 289
}

test "once Shelves has come to rest, no cell shows a trade" {
  set_time_limit(120s)
  var world = Scene.shelves.build()
  run_until_still(edit world)
  expect trades_shown(world.tank) == 0
}

// ## The card against plain arithmetic

// The drawn numbers all divide 180, so they're often equal, or divide each other.
type Power = Int where 0 <= it <= 2
type Filling = water | wall | sieve(passes_2: Bool, passes_3: Bool, passes_5: Bool)
data Drawn { twos: Power, threes: Power, has_five: Bool, filling: Filling }

fn Drawn.value(self) -> Int {
  2.pow(@twos) * 3.pow(@threes) * (if @has_five { 5 } else { 1 })
}

fn Drawn.passes(self) -> List<Int> {
  match @filling {
    :water => [2, 3, 5]
    :wall => []
    :sieve(two, three, five) =>
      [(2, two), (3, three), (5, five)].filter(pair => pair.1).map(pair => pair.0)
  }
}

fn place_drawn(edit tank: Tank, at: Spot, cell: Drawn) {
  tank.pour(at, number(cell.value()))
  if cell.filling != :water { tank.set_sieve(at, PrimeSet.of(cell.passes())) }
}

// The product of the factors that would move: those that the upper number has beyond the greatest
// common divisor, and that both cells pass.
fn moving_part(upper: Drawn, lower: Drawn) -> Int {
  var common = upper.value()
  while upper.value() % common != 0 or lower.value() % common != 0 { common -= 1 }

  var part = upper.value() / common
  for prime in [2, 3, 5] {
    if upper.passes().has(prime) and lower.passes().has(prime) { continue }
    while part % prime == 0 { part /= prime }
  }

  part
}

// `lower` has the cells straight below, at the lower left and at the lower right.
fn expected_card(cell: Drawn, lower: [Drawn?]) -> Text {
  a = cell.value()
  for k, start in ["", "Sliding left, ", "Sliding right, "] {
    neighbor = lower[k] else continue
    (b, part) = (neighbor.value(), moving_part(cell, neighbor))
    if part > 1 {
      return "{start}{a} over {b} trades to {a / part} over {b * part}."
    }
  }

  if a == 1 {
    return if cell.filling == :water { "Clear water has no prime factors." } else { "" }
  }

  b = lower[0].map(under => under.value()) else return "It's on the floor of the tank."
  if a == b {
    return "The cell below is equal, so they have nothing to trade."
  }

  if b % a == 0 {
    return "It divides the {b} below, so they have nothing to trade."
  }

  "A sieve or a wall holds it up."
}

test "any cell's card agrees with plain arithmetic" (cell: Drawn, around: [Drawn; 3]) {
  set_time_limit(120s)
  for column in [0, 4, 5, columns - 1] {
    for row in [7, rows - 1] {
      at = spot(column, row)
      var tank = Tank(), lower = List<Drawn?>()
      place_drawn(edit tank, at, cell)
      for k, way in [Way.down, :left, :right] {
        if below(at, way) is some(next) { place_drawn(edit tank, next, around[k]) }
        lower.push(below(at, way).map(_ => around[k]))
      }

      expect outlook(tank, at) == expected_card(cell, lower)
    }
  }
}

// ## The card on the page

test "a touched cell is read out and outlined, and stays so when the pointer leaves"
    with test_tabs {
  set_time_limit(5m)
  tab = open_empty_with_gpu()
  tab.click("84")
  touch(tab, place(20, 20))
  tab.click("Sieve")
  tab.click("Pass 7")
  touch(tab, place(20, 21))
  expect tab.texts(css(".reading .mesh")) == ["It's a sieve that passes 2 7"]

  point_at(tab, place(60, 20))
  expect tab.texts(css(".reading strong")) == ["1"]

  tab.hover("Read")
  look(tab)
  expect tab.texts(css(".reading strong")) == ["84"]
  expect product_in(tab, ".reading") == "2^2 × 3 × 7"
  expect tab.is_visible("84 over 1 trades to 3 over 28.")
  expect seen_at(tab, place(20, 21) + vec2(0, 0.53)) == "white"
}

test "the card of a number on a dab of wall says that it will slide, and it does" with test_tabs {
  set_time_limit(5m)
  tab = open_empty_with_gpu()
  tab.click("Tap")
  tab.click("6")
  touch(tab, place(20, 20))
  tab.click("One step")
  tab.click("Shut the taps")
  touch_with(tab, "Wall", 20, 21)
  touch_with(tab, "Read", 20, 20)
  expect tab.texts(css(".outlook")) == ["Sliding left, 6 over 1 trades to 1 over 6."]

  // The step may take it to either side.
  tab.click("One step")
  expect tab.texts(css(".outlook")) == ["Clear water has no prime factors."]
  expect ledger(tab) == "2 × 3"
}

test "the largest pour reads back, and a multiple that outgrows 64 bits is read in full"
    with test_tabs {
  set_time_limit(20m)
  tab = open_empty_with_gpu()

  // Factors of different primes don't get in each other's way, so all four land in one heap.
  for typed in ["1,000,000", "531,441", "823,543", "912,673"] {
    tab.click("Pour")
    tab.type("Number to pour", typed)
    touch(tab, place(19, 52))
    expect tab.texts(css(".reading strong")) == [typed]
    tab.click("Play")
    wait(1s)
    tab.click("Pause")
  }

  touch_with(tab, "Read", 19, 61)
  expect tab.texts(css(".reading strong")) == ["399,444,586,321,162,599,000,000"]
}

test "a long number on the card breaks only after its commas, in its sentence too" with test_tabs {
  set_time_limit(5m)
  tab = open_scene("Empty tank")
  for typed in ["1,000,000", "531,441", "823,543", "912,673", "704,969", "571,787", "493,039"] {
    tab.type("Number to pour", typed)
    touch(tab, place(19, 60))
    wait(500ms)
  }

  tab.click("Pause")
  tab.click("Turn over")
  wait(2s)
  tab.click("Read")
  for (width, height) in [(1280, 800), (320, 740)] {
    tab.resize(width, height)
    touch(tab, place(92, 0))
    expect tab.texts(css(".reading strong"))
      == ["79,385,669,263,537,487,082,532,387,932,310,683,000,000"]
    expect not tab.overflows_horizontally(css(".reading"))

    // A group of digits that was split would be two lines high.
    for groups in [".reading strong span", ".outlook span:not(:first-of-type)"] {
      boxes = tab.bounding_boxes(css(groups))[..12]
      expect boxes.all(box => (box.height - boxes[0].height).abs() < 1)
    }

    boxes = tab.bounding_boxes(css(".reading strong span"))
    expect boxes[boxes.size - 1].y > boxes[0].y
  }
}
