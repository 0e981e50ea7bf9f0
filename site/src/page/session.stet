// The tank that's on the page, and each way in which it changes.
import shading { Vec2 }
import ../world/origin { Origin }
import ../world/refusals { reason_for }
import ../world/scenes { Scene }
import ../world/tools { Brush }
import ../world/world { World }
import ./address
import ./bring_back
import ./clock
import ./notice
import ./share
import ./turning

pub var origin = Origin.built_in(:springs)
pub var world = Scene.springs.build()

// This counts the times that the tank has been replaced, drained or turned over. Whatever was
// worked out from its cells before such a change is no use after it.
pub var whole_tank_changes = 0

pub fn open(origin: Origin) {
  replace_tank(origin, origin.build(seed: Random.below(1_000_000)))
  if origin is :shared(lesson) { clock.set_paused(not lesson.is_puzzle) }
}

pub fn replace_tank(origin: Origin, take world: World) {
  turning.cancel()
  share.reset()
  bring_back.set_work_aside()
  (@origin, @world) = (origin, world)
  @whole_tank_changes += 1
  if origin is :shared(lesson) { address.remember(lesson) }
}

// Starts a puzzle afresh, but with the sieves and walls that are in the tank now. The person is
// still at work on the same tank, so this doesn't go through `replace_tank`, which would set the
// tank aside and forget the question in Share.
pub fn drain() {
  var drained = @origin.build()
  for at, passes in @world.tank.passes { drained.tank.set_sieve(at, passes) }
  @world = drained
  @whole_tank_changes += 1
}

pub fn turn_over() {
  @world.turn_over()
  @whole_tank_changes += 1
}

pub fn step() { @world.step() }

pub fn toggle_taps() { @world.are_taps_open = not @world.are_taps_open }

pub fn press(brush: Brush, place: Vec2) {
  use_tool(() => {
    if brush.tool.can_refuse { notice.clear() }
    if brush.press(edit @world, place) is some(refusal) {
      notice.show(reason_for(refusal, brush.tool), 6s)
    }
  })
}

pub fn stroke(brush: Brush, from: Vec2, to: Vec2) {
  use_tool(() => brush.stroke(edit @world, from, to))
}

// A touch is work only if it changes something, so one that doesn't can't cost the tank that was
// set aside. Once there's new work, the tank needn't be copied and compared again.
fn use_tool(touch: fn()) {
  if turning.is_under_way { return }
  if bring_back.has_new_work {
    touch()
  } else {
    before = copy @world
    touch()
    if not @world.has_same_contents(before) { bring_back.note_work() }
  }
}
