import ../helpers/tanks { run_until_still }
import ../rules/honeycomb { cell_count }
import ../rules/primes { prime_count }

test "any seed gives a tank with three to five taps" (seed: Int) {
  var world = World()
  build_surprise(edit world, seed)
  expect 3 <= world.taps.size <= 5
}

test "a surprise comes to rest, with nothing in a sieve that it doesn't pass" {
  set_time_limit(5m)
  var world = World()
  build_surprise(edit world, each(1..=4))
  run_until_still(edit world)
  expect world.tank.numbers.count(held => not held.is_one()) > 1000
  for at in 0..cell_count {
    for prime in 0..prime_count {
      expect world.tank.passes[at].has(prime) or world.tank.numbers[at].powers[prime] == 0
    }
  }
}
