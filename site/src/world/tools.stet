// The tools, and what a press or a stroke of each does to the world.
import shading { Vec2, saturate }
import ../rules/honeycomb { Spot, cell_count, column_of }
import ../rules/number { Number, one }
import ../rules/primes { PrimeSet, all_primes, no_primes }
import ../rules/tank { Tank }
import ./geometry { center_of, spot_at }
import ./jars { remove_jar, stand_jar }
import ./refusals { Refusal }
import ./taps { Tap, hang_tap }
import ./world { World }

// What a person has to choose before a tool can be used.
pub type Need = nothing | number | primes

// A tool acts on the one cell that's pressed, or on all that a stroke covers. A held stroke goes on
// acting while the pointer is still.
pub type Reach = one_cell | stroke | held_stroke

// No radius is under 0.58, which is from a cell's center to its corner. So a stroke takes in every
// cell that it crosses, and a sieve has no gaps.
pub table Tool | label: Str | needs: Need | reach: Reach | radius: F32 | can_refuse: Bool {
  pour         | "Pour"     | :number     | :held_stroke | 1.2         | false
  drop         | "Drop"     | :number     | :one_cell    | 0.6         | true
  tap          | "Tap"      | :number     | :one_cell    | 0.6         | false
  sieve        | "Sieve"    | :primes     | :stroke      | 0.8         | false
  wall         | "Wall"     | :nothing    | :stroke      | 0.8         | false
  jar          | "Jar"      | :number     | :one_cell    | 0.6         | true
  erase        | "Erase"    | :nothing    | :stroke      | 2.2         | false
  scoop        | "Scoop"    | :nothing    | :held_stroke | 3.2         | false
  read         | "Read"     | :nothing    | :one_cell    | 0.6         | false
}

// No part of a funnel is farther than this from the cells up its middle.
const funnel_reach: F32 = 2.3

// What a person is holding. `number` is none while what they've typed can't be poured.
pub data Brush { tool: Tool, number: Number?, passes: PrimeSet }

// If it refuses a jar or a drop, it returns the reason.
pub fn Brush.press(self, edit world: World, place: Vec2) -> ignorable Refusal? {
  claim if @tool == :jar {
    world.tank.numbers == old world.tank.numbers and world.taps == old world.taps
  } else if @tool == :drop {
    if (spot_at(place), @number) is (some(touched), some(number))
        and (old world.tank).can_take_drop(touched, number) {
      result is none
        and world.tank.has_dropped(old world.tank, touched, number)
        and world.taps == old world.taps
        and world.jars == old world.jars
    } else {
      result is not none and identical(world, old world)
    }
  } else {
    @has_marked(old world.tank, world.tank, cells_along(place, place, @tool.radius))
      and world.jars == old world.jars
  }

  claim result is none or @tool.can_refuse
  claim if result is not none {
    world.jars == old world.jars and world.tank.passes == old world.tank.passes
  }

  match @tool {
    :drop => return @make_drop(edit world, place)
    :jar => return @stand_or_remove_jar(edit world, place)
    :tap => @place_tap(edit world, place)
    :pour | :sieve | :wall | :erase | :scoop => @stroke(edit world, place, place)
    :read => {}
  }

  none
}

fn Brush.make_drop(self, edit world: World, place: Vec2) -> Refusal? {
  number = @number else return :no_number
  touched = spot_at(place) else return :outside
  world.tank.drop_into(touched, number).map(refusal => Refusal.drop(refusal))
}

fn Brush.stand_or_remove_jar(self, edit world: World, place: Vec2) -> Refusal? {
  touched = spot_at(place) else return :outside
  if world.jars.find_where(jar => jar.holds(touched)) is some(found) {
    remove_jar(edit world.jars, edit world.tank, found)
    return none
  }

  wanted = @number else return :no_number
  stand_jar(edit world.jars, edit world.tank, column_of(touched), wanted)
    .map(refusal => Refusal.jar(refusal))
}

// With no number or no cell, it does nothing and gives no reason.
fn Brush.place_tap(self, edit world: World, place: Vec2) {
  (some(touched), some(number)) = (spot_at(place), @number) else return
  hang_tap(edit world.taps, touched, number)
}

pub fn Brush.stroke(self, edit world: World, from: Vec2, to: Vec2) {
  claim if @tool is not :pour | :scoop { world.tank.numbers == old world.tank.numbers }
  claim @has_marked(old world.tank, world.tank, cells_along(from, to, @tool.radius))
  claim world.jars == old world.jars

  // Only the eraser takes taps away, and it takes just those that it touches.
  spec untouched = (old world.taps).filter(tap => not is_rubbed(tap, from, to))
  claim world.taps == if @tool == :erase { untouched } else { old world.taps }

  cells = cells_along(from, to, @tool.radius)
  for k, at in cells {
    invariant @has_marked(old world.tank, world.tank, cells[..k])

    match @tool {
      :pour => if @number is some(number) { world.tank.pour(at, number) }
      :sieve => world.tank.set_sieve(at, @passes)
      :wall => world.tank.set_sieve(at, no_primes)
      :erase => world.tank.set_sieve(at, all_primes)
      :scoop => world.tank.scoop(at)
      :drop | :tap | :jar | :read => {}
    }
  }

  if @tool == :erase { world.taps.retain(tap => not is_rubbed(tap, from, to)) }
}

fn is_rubbed(tap: Tap, from: Vec2, to: Vec2) -> Bool {
  cells_along(from, to, funnel_reach).any(at => tap.covers(at))
}

// The tool has done its job on each of these cells, and no other cell has changed.
spec fn Brush.has_marked(self, before: Tank, after: Tank, cells: [Spot]) -> Bool {
  every at: Spot {
    (number, passes) = (before.numbers[at], before.passes[at])
    (after.numbers[at], after.passes[at]) == match @tool {
      _ if not cells.has(at) => (number, passes)
      :pour => (if before.is_clear(at) { @number else one } else { number }, passes)
      :scoop => (one, passes)
      :sieve => (number, @passes)
      :wall => (number, no_primes)
      :erase => (number, all_primes)
      :drop | :tap | :jar | :read => (number, passes)
    }
  }
}

fn cells_along(from: Vec2, to: Vec2, radius: F32) -> List<Spot> {
  span = to - from
  var cells = List<Spot>()
  for at in 0..cell_count {
    offset = center_of(at) - from
    along = saturate(offset.dot(span) / max(span.length_squared(), 0.0001))
    if (offset - span * along).length_squared() <= radius * radius { cells.push(at) }
  }

  cells
}
