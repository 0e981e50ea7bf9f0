import shading { vec2 }
import ../rules/honeycomb { columns }
import ./geometry { tank_size }
import ./helpers { number, run_until_still, value_at }

fn brush(tool: Tool, value: Int = 6) -> Brush {
  Brush { tool, number: number(value), passes: PrimeSet.of([2]) }
}

type Height = Int where 150 <= it <= 500

test "a sieve that's drawn from side to side has no gaps" (
  left: Height,
  middle: Height,
  right: Height,
) {
  var world = World()
  bend = vec2(40, F32(middle) / 10)
  brush(:sieve).stroke(edit world, vec2(0, F32(left) / 10), bend)
  brush(:sieve).stroke(edit world, bend, vec2(tank_size.x, F32(right) / 10))
  for column in 0..columns { world.tank.pour(spot(column, 10), number(6)) }
  run_until_still(edit world)

  floor = world.tank.numbers[spot(0, 53)..]
  expect floor.count(held => held == number(2)) == columns
    and floor.all(held => held.powers[1] == 0)
}

test "pouring fills the seven cells under the pointer, and scooping empties them" {
  var world = World()
  brush(:pour, 12).press(edit world, center_of(spot(50, 20)))
  expect value_at(world.tank, spot(50, 20)) == 12 and world.tank.counts[..2] == [14, 7]

  brush(:scoop).press(edit world, center_of(spot(51, 21)))
  expect world.tank.counts[..2] == [0, 0]
}

test "erasing takes away a wall and a tap" {
  var world = World()
  brush(:wall).press(edit world, center_of(spot(50, 21)))
  brush(:tap).press(edit world, center_of(spot(50, 20)))
  expect world.tank.passes[spot(50, 21)] == no_primes and world.taps.size == 1

  brush(:erase).press(edit world, center_of(spot(50, 20)))
  expect world.tank.passes.all(passes => passes == all_primes) and world.taps.is_empty()
}

test "taps don't overlap or pile up, and can't hang outside the tank" {
  var world = World()
  for place in [vec2(-1, 5), vec2(20, 5), vec2(21, 1)] { brush(:tap).press(edit world, place) }
  expect world.taps.map(tap => tap.at) == [spot(23, 5)]

  for k in 1..18 { brush(:tap).press(edit world, vec2(F32(k) * 5, 20)) }
  expect world.taps.size == 12
}
