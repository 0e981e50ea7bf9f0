import ../helpers/tanks { number, run_until_still }
import ../rules/honeycomb { spot }
import ../rules/primes { all_primes, no_primes }

fn world_with_tap() -> World {
  var world = World()
  world.taps.push(Tap(spot(50, 5), [number(12), number(35)], 20))
  world
}

test "a tap pours a batch of each number in turn, and goes when it's dry" {
  var world = world_with_tap()
  for _ in 0..25 { world.step() }
  expect world.tank.counts[..4] == [40, 20, 5, 5]

  run_until_still(edit world)
  expect world.tank.counts[..4] == [40, 20, 20, 20] and world.taps.is_empty()
}

test "a tap that's shut or blocked keeps its supply" {
  var world = world_with_tap()
  world.are_taps_open = false
  world.step()
  expect world.is_still and world.tank.counts[0] == 0

  world.are_taps_open = true
  world.tank.set_sieve(spot(50, 5), no_primes)
  world.step()
  expect world.is_still and world.taps[0].fullness() == 1

  world.tank.set_sieve(spot(50, 5), all_primes)
  run_until_still(edit world)
  expect world.tank.counts[..4] == [40, 20, 20, 20]
}

test "taps that share a cell, or pour into each other's, still pour all that they have" {
  var world = world_with_tap()
  world.taps.push(Tap(spot(50, 5), [number(11)], 7))
  world.taps.push(Tap(spot(50, 6), [number(13), number(26)], 3))
  world.step()
  expect world.tank.counts[..6] == [2, 1, 0, 0, 0, 1]

  run_until_still(edit world)
  expect world.tank.counts[..6] == [43, 20, 20, 20, 7, 6] and world.taps.is_empty()
}
