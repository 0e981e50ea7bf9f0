// A scene that's different each time: a row of taps, most of them with a sieve underneath.
import random { Rng }
import ../rules/honeycomb { Column, Way, columns, spot }
import ./building { add_tap, lay }
import ./world { World }

const candidates: List<Int> = [2, 3, 5, 7, 11, 13]

pub fn build_surprise(edit world: World, seed: Int) {
  var rng = random.new(seed)

  // With only four primes among them, the heaps have factors in common.
  chosen = rng.sample(candidates, 4)
  tap_count = 3 + rng.below(3)
  for k in 0..tap_count {
    column = columns * (2 * k + 1) / (2 * tap_count) + rng.below(5) - 2
    factors = rng.sample(chosen, 3)
    (main, second, third) = (factors[0], factors[1], factors[2])
    add_tap(
      edit world,
      spot(column, 6),
      [main * second * third, main * main * second, main * third],
      1200 / tap_count,
    )
    lay_something(edit world, column, factors[rng.below(3)], edit rng)
  }
}

// Puts a bowl, a roof, a ramp or nothing under a tap. Each reaches at most 9 columns to a side.
fn lay_something(edit world: World, column: Column, prime: Int, edit rng: Rng) {
  row = 14 + rng.below(14)
  match rng.below(5) {
    0 => {
      lay(edit world, spot(column - 8, row), :right, 9, [prime])
      lay(edit world, spot(column + 8, row), :left, 9, [prime])
    }
    1 => for way in [Way.left, Way.right] { lay(edit world, spot(column, row), way, 10, [prime]) }
    2 => lay(edit world, spot(column - 5, row), :right, 15, [prime])
    3 => lay(edit world, spot(column + 5, row), :left, 15, [prime])
    else => {}
  }
}
