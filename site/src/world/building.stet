// The pieces that scenes are built from.
import ../rules/honeycomb { Column, Row, Spot, Way, below, spot }
import ../rules/number { Number }
import ../rules/primes { PrimeSet }
import ./taps { Tap, could_hang }
import ./world { World }

pub fn factored(value: Int) -> Number { Number.of(value) else panic("a scene can't pour {value}") }

// Unlike a person's tap, a scene's is never moved and replaces no other, so it has to fit as it is.
pub fn add_tap(edit world: World, at: Spot, values: [Int], batch: Size) {
  world.taps.push(Tap(at, values.map(factored), batch))
  if not could_hang(world.taps) { panic("a scene can't have this tap at cell {at}") }
}

// Lays a straight line of sieve, or of wall if it passes nothing. It stops at the tank's edge, and
// returns the cell where the next piece would begin.
pub fn lay(edit world: World, from: Spot, way: Way, length: Size, passes: [Int]) -> ignorable Spot {
  var at = from
  for _ in 0..length {
    world.tank.set_sieve(at, PrimeSet.of(passes))
    at = below(at, way) else break
  }

  at
}

pub fn lay_shelf(edit world: World, row: Row, left: Column, right: Column, passes: [Int]) {
  for column in left..=right { world.tank.set_sieve(spot(column, row), PrimeSet.of(passes)) }
}
