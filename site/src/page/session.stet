// The world that's on the page, and the clock that runs it.
import shading { Vec2 }
import ../world/origin { Origin }
import ../world/refusals { reason_for }
import ../world/scenes { Scene }
import ../world/tools { Brush }
import ../world/world { World }
import ./address
import ./notice
import ./share

pub table Speed | label: Str | steps_a_second: F64 {
  slow          | "Slow"     | 5.0
  normal        | "Normal"   | 40.0
  fast          | "Fast"     | 120.0
}

// A hidden tab gets no frames, so a longer gap than this isn't made up.
pub const longest_frame_seconds = 0.1

const turn_milliseconds = 1600.0

data Work { origin: Origin, world: World, was_paused: Bool }

pub var origin = Origin.built_in(:springs)
pub var world = Scene.springs.build()
pub var speed = Speed.normal
pub var is_paused = false

// A tank that a person has changed with a tool is set aside when it's replaced or the tour starts.
pub var is_worked_on = false
var set_aside: Work? = none

pub live can_bring_back = @set_aside is not none

// This counts the times that the whole tank has changed at once.
pub var upsets = 0

// While the tank is being turned over, this goes from 0.0 to 1.0, and time stands still.
pub var turn: F64? = none

// Time stands still while the tank is being shared, so that its link holds what's on the page.
task keep_time {
  run while not @is_paused and @turn is none and not share.is_open

  var last_frame = await Window.next_frame(), steps_due = 0.0
  loop {
    now = await Window.next_frame()
    steps_due += min((now - last_frame) / 1000.0, longest_frame_seconds) * @speed.steps_a_second
    last_frame = now
    while steps_due >= 1 {
      @world.step()
      steps_due -= 1
    }
  }
}

pub fn open(origin: Origin) {
  replace_tank(origin, origin.build(seed: Random.below(1_000_000)))
  if origin is :shared(lesson) { @is_paused = not lesson.is_puzzle }
}

pub fn bring_back() {
  work = @set_aside.take() else return
  replace_tank(work.origin, work.world)
  (@is_worked_on, @is_paused) = (true, work.was_paused)
}

// What stays on the page is then only a copy, until a tool changes it.
pub fn set_work_aside() {
  if not @is_worked_on { return }
  @set_aside = Work { origin: @origin, world: @world, was_paused: @is_paused }
  @is_worked_on = false
}

fn replace_tank(origin: Origin, take world: World) {
  turn_over.stop()
  share.reset()
  set_work_aside()
  (@origin, @world, @turn) = (origin, world, none)
  @upsets += 1
  if origin is :shared(lesson) { address.remember(lesson) }
}

// Starts a puzzle afresh, but with the sieves and walls that are in the tank now.
pub fn try_again() {
  var drained = @origin.build()
  for at, passes in @world.tank.passes { drained.tank.set_sieve(at, passes) }
  @world = drained
  @upsets += 1
}

pub action turn_over() {
  skip if running

  if not @world.can_turn_over() { return }
  @turn = 0.0
  start = await Window.next_frame()
  while @turn is some(progress) and progress < 1 {
    @turn = (await Window.next_frame() - start) / turn_milliseconds
  }

  @world.turn_over()
  @turn = none
  @upsets += 1
}

pub fn set_speed(speed: Speed) { @speed = speed }

pub fn toggle_pause() { @is_paused = not @is_paused }

pub fn step_once() {
  @is_paused = true
  if @turn is none { @world.step() }
}

pub fn toggle_taps() { @world.are_taps_open = not @world.are_taps_open }

pub fn press(brush: Brush, place: Vec2) {
  use_tool(() => {
    if brush.tool.can_refuse { notice.clear() }
    if brush.press(edit @world, place) is some(refusal) {
      notice.show(reason_for(refusal, brush.tool), 6s)
    }
  })
}

pub fn stroke(brush: Brush, from: Vec2, to: Vec2) {
  use_tool(() => brush.stroke(edit @world, from, to))
}

// A touch is work only if it changes something, so one that doesn't can't cost the tank that was
// set aside.
fn use_tool(touch: fn()) {
  if @turn is not none { return }
  before = if @is_worked_on { none } else { some(@world) }
  touch()
  if before is some(untouched) { @is_worked_on = not @world.has_same_contents(untouched) }
}
