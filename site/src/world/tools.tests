import shading { direction, vec2 }
import ../helpers/tanks { brush, number, place, run_until_still, value_at }
import ../rules/honeycomb { Way, below, columns, spot }
import ./geometry { column_width, tank_size }

type Height = Int where 150 <= it <= 500

test "a sieve that's drawn from side to side has no gaps" (
  left: Height,
  middle: Height,
  right: Height,
) {
  var world = World()
  bend = vec2(40, F32(middle) / 10)
  brush(:sieve).stroke(edit world, vec2(0, F32(left) / 10), bend)
  brush(:sieve).stroke(edit world, bend, vec2(tank_size.x, F32(right) / 10))
  for column in 0..columns { world.tank.pour(spot(column, 10), number(6)) }
  run_until_still(edit world)

  floor = world.tank.numbers[spot(0, 53)..]
  expect floor.count(held => held == number(2)) == columns
    and floor.all(held => held.powers[1] == 0)
}

// ## Strokes in any direction

// It's positive if the place is on one side of the line through `from` and `to`, and negative on
// the other.
fn side_of(place: Vec2, from: Vec2, to: Vec2) -> F64 {
  (F64(to.x) - F64(from.x)) * (F64(place.y) - F64(from.y))
    - (F64(to.y) - F64(from.y)) * (F64(place.x) - F64(from.x))
}

// The pairs of neighbors that are both still water, although the line runs between them.
fn gaps_in(world: World, from: Vec2, to: Vec2) -> List<(Spot, Spot)> {
  var gaps = List<(Spot, Spot)>()
  for upper in 0..cell_count {
    for way in Way.all {
      lower = below(upper, way) else continue
      if not (world.tank.is_clear(upper) and world.tank.is_clear(lower)) { continue }
      (a, b) = (center_of(upper), center_of(lower))
      is_parted = (side_of(a, from, to) < 0) != (side_of(b, from, to) < 0)
      if is_parted and side_of(from, a, b) * side_of(to, a, b) <= 0 { gaps.push((upper, lower)) }
    }
  }

  gaps
}

fn drawn(tool: Tool, from: Vec2, to: Vec2) -> World {
  var world = World()
  brush(tool).stroke(edit world, from, to)
  world
}

// These are in hundredths of a cell. A drag can go on beyond the tank's edges.
type Across = Int where -2000 <= it <= 12_000
type Down = Int where -2000 <= it <= 8000

test "a stroke between any two places leaves no gap" (start: (Across, Down), end: (Across, Down)) {
  set_time_limit(120s)
  from = vec2(F32(start.0), F32(start.1)) / 100
  to = vec2(F32(end.0), F32(end.1)) / 100
  for tool in [Tool.sieve, :wall] { expect gaps_in(drawn(tool, from, to), from, to) == [] }
}

test "a stroke at each angle leaves no gap, whether it's long or very short" {
  set_time_limit(120s)
  for degrees in 0..360 by 2 {
    from = vec2(48.1, 31.3) + vec2(0.0137, 0.0071) * F32(degrees)
    for length in [F32(0.005), 0.7, 25] {
      to = from + direction(F32(degrees) * 0.017453292) * length
      for tool in [Tool.sieve, :wall] { expect gaps_in(drawn(tool, from, to), from, to) == [] }
    }
  }
}

test "an upright stroke leaves no gap wherever it falls between two columns, and stays thin" {
  set_time_limit(120s)
  for hundredths in 0..=200 {
    x = place(40, 0).x + column_width * F32(hundredths) / 100
    (from, to) = (vec2(x, 10), vec2(x, 50))
    for tool in [Tool.sieve, :wall] {
      world = drawn(tool, from, to)
      expect gaps_in(world, from, to) == []
      expect every at in 0..cell_count {
        world.tank.is_clear(at) or ((center_of(at).x - x).abs() < 1 and 9 < center_of(at).y < 51)
      }
    }
  }
}

test "a heap that leans on a steep or upright sieve loses its 2s through it, and none of its 3s" {
  set_time_limit(120s)
  (top, foot) = (vec2(20, -1), vec2(20 + each(F32(-12), -3, -0.4, 0, 0.4, 3, 12), 64))
  var world = drawn(:sieve, top, foot)
  is_beyond = List.filled_by(cell_count, at => side_of(center_of(at), top, foot) < 0)
  for at in 0..cell_count {
    if not is_beyond[at] { world.tank.pour(at, number(6)) }
  }

  run_until_still(edit world)
  beyond = List.filled_by(cell_count, at => at).filter(at => is_beyond[at])
  expect beyond.all(at => value_at(world.tank, at) <= 2)
  expect beyond.count(at => value_at(world.tank, at) == 2) > 100
}

// ## The other tools

test "pouring fills the seven cells under the pointer, and scooping empties them" {
  var world = World()
  brush(:pour, 12).press(edit world, place(50, 20))
  expect value_at(world.tank, spot(50, 20)) == 12 and world.tank.counts[..2] == [14, 7]

  brush(:scoop).press(edit world, place(51, 21))
  expect world.tank.counts[..2] == [0, 0]
}

test "erasing takes away a wall and a tap" {
  var world = World()
  brush(:wall).press(edit world, place(50, 21))
  brush(:tap).press(edit world, place(50, 20))
  expect world.tank.passes[spot(50, 21)] == no_primes and world.taps.size == 1

  brush(:erase).press(edit world, place(50, 20))
  expect world.tank.passes.all(passes => passes == all_primes) and world.taps.is_empty()
}

test "a click of the eraser in a tap's bowl takes it away" {
  var world = World()
  brush(:tap).press(edit world, place(50, 20))
  brush(:erase).press(edit world, place(50, 20) - vec2(0, 2.5))
  expect world.taps.is_empty()
}

test "the Jar tool removes a jar only from inside it, and needs a number only to stand one" {
  var world = World()
  (jar, blank) = (brush(:jar), Brush { ..brush(:jar), number: none })
  expect blank.press(edit world, place(56, 3)) == :no_number
  expect jar.press(edit world, vec2(50, -1)) == :outside
  for inside in [spot(49, 46), spot(63, 61)] {
    expect jar.press(edit world, place(56, 3)) is none
    for outside in [spot(56, 45), spot(48, 50), spot(64, 50)] {
      expect jar.press(edit world, center_of(outside)) == :jar(:overlaps)
    }

    jar.stroke(edit world, place(20, 50), center_of(inside))
    expect world.jars.map(stood => (stood.left, stood.wanted)) == [(48, number(6))]
    expect blank.press(edit world, center_of(inside)) is none
    expect world.jars.is_empty() and world.tank == Tank()
  }
}

// ## Drops

test "a drop anywhere in a cell goes into that cell alone, and a drag adds nothing" {
  for at in [spot(0, 0), spot(111, 0), spot(50, 20), spot(51, 20), spot(0, 61), spot(111, 61)] {
    var world = World(), expected = Tank()
    for k, offset in [vec2(0, 0), vec2(0, 0.49), vec2(-0.56, 0), vec2(0.27, -0.48)] {
      expect brush(:drop).press(edit world, center_of(at) + offset) is none
      brush(:drop).stroke(edit world, center_of(at), vec2(30, 30))
      expected.scoop(at)
      expected.pour(at, number(6.pow(k + 1)))
      expect world.tank == expected
    }
  }
}

test "a drop needs a number and a cell" {
  var world = World()
  blank = Brush { ..brush(:drop), number: none }
  expect blank.press(edit world, place(56, 3)) == :no_number
  expect brush(:drop).press(edit world, vec2(50, -1)) == :outside
  expect world.tank == Tank()
}
