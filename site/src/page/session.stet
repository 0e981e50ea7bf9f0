// The tank that's on the page, and each way in which it changes.
import shading { Vec2 }
import ../world/origin { Origin }
import ../world/refusals { reason_for }
import ../world/scenes { Scene }
import ../world/tools { Brush }
import ../world/world { World }
import ./address
import ./clock
import ./notice
import ./share
import ./turning

data Work { origin: Origin, world: World, was_paused: Bool }

pub var origin = Origin.built_in(:springs)
pub var world = Scene.springs.build()

// A tank that a person has changed with a tool is set aside when it's replaced or the tour starts.
pub var is_worked_on = false
var set_aside: Work? = none

pub live can_bring_back = @set_aside is not none

// This counts the times that the whole tank has changed at once.
pub var upsets = 0

pub fn open(origin: Origin) {
  replace_tank(origin, origin.build(seed: Random.below(1_000_000)))
  if origin is :shared(lesson) { clock.set_paused(not lesson.is_puzzle) }
}

pub fn bring_back() {
  work = @set_aside.take() else return
  replace_tank(work.origin, work.world)
  @is_worked_on = true
  clock.set_paused(work.was_paused)
}

// What stays on the page is then only a copy, until a tool changes it.
pub fn set_work_aside() {
  if not @is_worked_on { return }
  @set_aside = Work { origin: @origin, world: @world, was_paused: clock.is_paused }
  @is_worked_on = false
}

fn replace_tank(origin: Origin, take world: World) {
  turning.cancel()
  share.reset()
  set_work_aside()
  (@origin, @world) = (origin, world)
  @upsets += 1
  if origin is :shared(lesson) { address.remember(lesson) }
}

// Starts a puzzle afresh, but with the sieves and walls that are in the tank now.
pub fn try_again() {
  var drained = @origin.build()
  for at, passes in @world.tank.passes { drained.tank.set_sieve(at, passes) }
  @world = drained
  @upsets += 1
}

pub fn turn_over() {
  @world.turn_over()
  @upsets += 1
}

pub fn step() { @world.step() }

pub fn toggle_taps() { @world.are_taps_open = not @world.are_taps_open }

pub fn press(brush: Brush, place: Vec2) {
  use_tool(() => {
    if brush.tool.can_refuse { notice.clear() }
    if brush.press(edit @world, place) is some(refusal) {
      notice.show(reason_for(refusal, brush.tool), 6s)
    }
  })
}

pub fn stroke(brush: Brush, from: Vec2, to: Vec2) {
  use_tool(() => brush.stroke(edit @world, from, to))
}

// A touch is work only if it changes something, so one that doesn't can't cost the tank that was
// set aside.
fn use_tool(touch: fn()) {
  if turning.is_under_way { return }
  before = if @is_worked_on { none } else { some(@world) }
  touch()
  if before is some(untouched) { @is_worked_on = not @world.has_same_contents(untouched) }
}
