import ../helpers/tanks { run_until_still }
import ../rules/honeycomb { cell_count, column_of, row_of }
import ../rules/primes { prime_count, primes }

// The primes that lie in a block of the tank.
fn primes_in(world: World, left: Int, right: Int, top: Int, bottom: Int) -> List<Int> {
  var found = Set<Int>()
  for at in 0..cell_count {
    if not (left <= column_of(at) <= right and top <= row_of(at) <= bottom) { continue }
    for prime in 0..prime_count {
      if world.tank.numbers[at].powers[prime] > 0 { found.add(primes[prime]) }
    }
  }

  primes.filter(prime => found.has(prime))
}

fn at_rest(scene: Scene) -> World {
  var world = scene.build()
  run_until_still(edit world)
  world
}

test "every scene comes to rest" {
  set_time_limit(120s)
  expect at_rest(each(Scene.all)).is_still
}

test "the sorting roof puts one prime in each bin, and the rest at its end" {
  set_time_limit(120s)
  world = at_rest(:sorter)
  for bin, prime in [2, 3, 5, 7] {
    expect primes_in(world, 46 - 11 * bin, 55 - 11 * bin, 40, rows) == [prime]
    expect primes_in(world, 57 + 11 * bin, 66 + 11 * bin, 40, rows) == [prime]
  }

  expect primes_in(world, 102, columns, 40, rows) == primes[4..]
}

test "each shelf keeps back one prime" {
  set_time_limit(120s)
  world = at_rest(:shelves)
  for (top, bottom, prime) in [(0, 17, 7), (18, 32, 5), (33, 47, 3), (48, rows, 2)] {
    expect primes_in(world, 0, columns, top, bottom) == [prime]
  }
}

test "the hourglass parts its primes, and joins them again when it's turned over" {
  set_time_limit(120s)
  var world = at_rest(:hourglass)
  expect primes_in(world, 0, 20, 20, 45) == [2] and primes_in(world, 91, columns, 20, 45) == [3]

  counts = world.tank.counts
  world.turn_over()
  run_until_still(edit world)
  expect primes_in(world, 0, columns, 0, 30).is_empty() and world.tank.counts == counts
  expect primes_in(world, 56, 56, 60, 60) == [2, 3, 5, 7, 11]
}
