import shading { vec2 }
import ../helpers/tanks { brush, place }
import ./world { World }

test "taps don't overlap or pile up, and can't hang outside the tank" {
  var world = World()
  for at in [vec2(-1, 5), vec2(20, 5), vec2(21, 1)] { brush(:tap).press(edit world, at) }
  expect world.taps.map(tap => tap.at) == [spot(23, 5)]

  for k in 1..18 { brush(:tap).press(edit world, vec2(F32(k) * 5, 20)) }
  expect world.taps.size == 12
}

test "taps that are hung as near to each other as they can be are within the limits" {
  set_time_limit(120s)
  var world = World()
  for k in 0..400 {
    brush(:tap).press(edit world, place(k * 4 % 111, k * 2 % 61))
    expect could_hang(world.taps)
  }
}
