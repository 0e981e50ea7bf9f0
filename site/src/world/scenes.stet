// The ready-made tanks.
import ../rules/honeycomb { Spot, Way, columns, rows, spot }
import ./building { add_tap, factored, lay, lay_shelf }
import ./puzzles { set_puzzle }
import ./surprise { build_surprise }
import ./world { World }

// A scene runs for its `head_start` of steps before it's shown, so that there's something to see.
pub table Scene | title: Str         | head_start: Int | is_puzzle: Bool {
  springs       | "Springs"          | 620             | false
  sorter        | "The sorting roof" | 60              | false
  hourglass     | "Hourglass"        | 0               | false
  mountains     | "Mountains"        | 200             | false
  shelves       | "Shelves"          | 20              | false
  surprise      | "Surprise me"      | 120             | false
  empty         | "Empty tank"       | 0               | false
  threes        | "A jar of 3s"      | 0               | true
  two_jars      | "Two jars"         | 0               | true
  fifteen       | "Make 15"          | 0               | true
  square        | "A perfect square" | 0               | true
}

pub table about(scene: Scene) -> Str {
  :springs   => "Spare factors sink. Where heaps overlap, a cell holds their least common multiple."
  :sorter    => "Each stretch of the roof passes one prime, into a bin of its own."
  :hourglass => "The 2s leak out on one side, and the 3s on the other. Turn it over to join them."
  :mountains => "With no sieves in the way, every number comes to rest on its own multiples."
  :shelves   => "Each shelf keeps back one more prime, until only the 2s are left."
  :surprise  => "These taps and sieves were picked at random. Start again for some others."
  :empty     => "Pour some numbers, and draw some sieves."
  :threes    => "The tap pours 6s. Can you let just the 3s into the jar?"
  :two_jars  => "Split 210 between the two jars."
  :fifteen   => "Neither tap pours 15, but each has a part of it."
  :square    => "Which of these numbers have the parts of 36? And which would spoil it?"
}

// Only the surprise depends on the seed.
pub fn Scene.build(self, seed: Int = 0) -> World {
  var world = World()
  match self {
    :springs => build_springs(edit world)
    :sorter => build_sorter(edit world)
    :shelves => build_shelves(edit world)
    :mountains => build_mountains(edit world)
    :hourglass => build_hourglass(edit world)
    :surprise => build_surprise(edit world, seed)
    :empty => {}
    :threes => set_puzzle(edit world, [(56, 6)], [(56, 3)])
    :two_jars => set_puzzle(edit world, [(38, 210)], [(38, 10), (74, 21)])
    :fifteen => set_puzzle(edit world, [(24, 6), (88, 10)], [(56, 15)])
    :square => set_puzzle(edit world, [(24, 20), (56, 8), (88, 63)], [(56, 36)])
  }

  for _ in 0..@head_start { world.step() }
  world
}

fn build_springs(edit world: World) {
  add_tap(edit world, spot(22, 6), [12, 6, 4], 480)
  add_tap(edit world, spot(46, 6), [15, 45], 560)
  add_tap(edit world, spot(68, 6), [14, 35], 560)
  add_tap(edit world, spot(92, 6), [30, 10], 640)

  // The 3s drop through the ramp on the right, and the rest slides off its end.
  lay(edit world, spot(86, 13), :right, 17, [3])

  // The bowl on the left fills with whatever isn't a 2.
  lay(edit world, spot(9, 17), :right, 14, [2])
  lay(edit world, spot(35, 17), :left, 14, [2])
}

fn build_sorter(edit world: World) {
  add_tap(edit world, spot(53, 6), [2310], 300)
  add_tap(edit world, spot(59, 6), List.filled_by(99, k => k + 2), 8)
  lay(edit world, spot(56, 7), :down, rows, [])
  lay_roof(edit world, spot(55, 10), :left)
  lay_roof(edit world, spot(57, 10), :right)
}

// Each stretch has a bin of its own, and the larger primes drop off the end.
fn lay_roof(edit world: World, top: Spot, way: Way) {
  var at = top
  for prime in [2, 3, 5, 7] {
    wall = lay(edit world, at, way, 10, [prime])
    lay(edit world, wall, :down, rows, [])
    at = lay(edit world, wall, way, 1, [])
  }
}

fn build_shelves(edit world: World) {
  for k, values in [[420, 60], [210, 360], [840, 90], [630, 120], [1260, 30]] {
    add_tap(edit world, spot(12 + 22 * k, 6), values, 100)
  }

  lay_shelf(edit world, 17, 0, columns - 1, [2, 3, 5])
  lay_shelf(edit world, 32, 0, columns - 1, [2, 3])
  lay_shelf(edit world, 47, 0, columns - 1, [2])
}

fn build_mountains(edit world: World) {
  add_tap(edit world, spot(10, 6), [27, 9, 3], 420)
  add_tap(edit world, spot(32, 6), [16, 8, 4, 2], 400)
  add_tap(edit world, spot(56, 6), [125, 25, 5], 800)
  add_tap(edit world, spot(80, 6), [49, 7], 800)
  add_tap(edit world, spot(102, 6), [121, 11], 620)
}

fn build_hourglass(edit world: World) {
  for (top, way, neck, prime) in [
    (spot(0, 2), Way.right, spot(54, 30), 2),
    (spot(columns - 1, 2), Way.left, spot(57, 30), 3),
  ] {
    lay(edit world, top, way, 55, [prime])
    base = lay(edit world, neck, :down, 2, [])
    lay(edit world, base, if way == :right { :left } else { :right }, columns, [])
  }

  // The glass widens by two columns on each side for each row.
  for row in 6..26 {
    number = factored([210, 420, 630, 2310][(row - 6) / 5])
    for column in 2 * row..columns - 2 * row { world.tank.pour(spot(column, row), number) }
  }
}
