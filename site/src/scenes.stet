// The ready-made tanks.
import ./building { factored, hang_tap, lay, lay_shelf }
import ./honeycomb { Spot, Way, columns, rows, spot }
import ./world { World }

// A scene runs for its `head_start` of steps before it's shown, so that there's something to see.
pub table Scene | title: Str         | head_start: Int | about: Str {
  springs       | "Springs"          | 620             | "Where heaps overlap, a cell holds the least common multiple of them all."
  sorter        | "The sorting roof" | 110             | "Each stretch of the roof passes one prime. The left tap pours 2,310, and the right one counts from 2 to 100."
  shelves       | "Shelves"          | 120             | "Each shelf keeps back one more prime, until only the 2s are left."
  mountains     | "Mountains"        | 420             | "With no sieves in the way, every number comes to rest on its own multiples."
  hourglass     | "Hourglass"        | 0               | "The 2s leak out on one side and the 3s on the other. Turn it over, and they all meet again."
  empty         | "Empty tank"       | 0               | "Pour some numbers, and draw some sieves."
}

pub fn Scene.build(self) -> World {
  var world = World()
  match self {
    :springs => build_springs(edit world)
    :sorter => build_sorter(edit world)
    :shelves => build_shelves(edit world)
    :mountains => build_mountains(edit world)
    :hourglass => build_hourglass(edit world)
    :empty => {}
  }

  for _ in 0..@head_start { world.step() }
  world
}

fn build_springs(edit world: World) {
  hang_tap(edit world, spot(22, 6), [12, 6, 4], 480)
  hang_tap(edit world, spot(46, 6), [15, 45], 560)
  hang_tap(edit world, spot(68, 6), [14, 35], 560)
  hang_tap(edit world, spot(92, 6), [30, 10], 640)

  // The 3s drop through the ramp on the right, and the rest slides off its end.
  lay(edit world, spot(86, 13), :right, 17, [3])

  // The bowl on the left fills with whatever isn't a 2.
  lay(edit world, spot(9, 17), :right, 14, [2])
  lay(edit world, spot(35, 17), :left, 14, [2])
}

fn build_sorter(edit world: World) {
  hang_tap(edit world, spot(53, 6), [2310], 300)
  hang_tap(edit world, spot(59, 6), List.filled_by(99, k => k + 2), 8)
  lay(edit world, spot(56, 7), :down, rows, [])
  lay_roof(edit world, spot(55, 10), :left)
  lay_roof(edit world, spot(57, 10), :right)
}

// Each stretch has a bin of its own, and the larger primes drop off the end.
fn lay_roof(edit world: World, top: Spot, way: Way) {
  var at = top
  for prime in [2, 3, 5, 7] {
    wall = lay(edit world, at, way, 10, [prime])
    lay(edit world, wall, :down, rows, [])
    at = lay(edit world, wall, way, 1, [])
  }
}

fn build_shelves(edit world: World) {
  for k, values in [[420, 60], [210, 360], [840, 90], [630, 120], [1260, 30]] {
    hang_tap(edit world, spot(12 + 22 * k, 6), values, 100)
  }

  lay_shelf(edit world, 17, 0, columns - 1, [2, 3, 5])
  lay_shelf(edit world, 32, 0, columns - 1, [2, 3])
  lay_shelf(edit world, 47, 0, columns - 1, [2])
}

fn build_mountains(edit world: World) {
  hang_tap(edit world, spot(10, 6), [27, 9, 3], 420)
  hang_tap(edit world, spot(32, 6), [16, 8, 4, 2], 400)
  hang_tap(edit world, spot(56, 6), [125, 25, 5], 800)
  hang_tap(edit world, spot(80, 6), [49, 7], 800)
  hang_tap(edit world, spot(102, 6), [121, 11], 620)
}

fn build_hourglass(edit world: World) {
  for (top, way, neck, prime) in [
    (spot(0, 2), Way.right, spot(54, 30), 2),
    (spot(columns - 1, 2), Way.left, spot(57, 30), 3),
  ] {
    lay(edit world, top, way, 55, [prime])
    base = lay(edit world, neck, :down, 2, [])
    lay(edit world, base, if way == :right { :left } else { :right }, columns, [])
  }

  // The glass widens by two columns on each side for each row.
  for row in 6..26 {
    number = factored([210, 420, 630, 2310][(row - 6) / 5])
    for column in 2 * row..columns - 2 * row { world.tank.pour(spot(column, row), number) }
  }
}
