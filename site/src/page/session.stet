// The world that's on the page, and the clock that runs it.
import shading { Vec2 }
import ../world/scenes { Scene }
import ../world/tools { Brush }

pub table Speed | label: Str | steps_a_second: F64 {
  slow          | "Slow"     | 5.0
  normal        | "Normal"   | 40.0
  fast          | "Fast"     | 120.0
}

// A hidden tab gets no frames, so a longer gap than this isn't made up.
pub const longest_frame_seconds = 0.1

const turn_milliseconds = 1600.0

pub var scene = Scene.springs
pub var world = Scene.springs.build()
pub var speed = Speed.normal
pub var is_paused = false

// This counts the times that the whole tank has changed at once.
pub var upsets = 0

// While the tank is being turned over, this goes from 0.0 to 1.0, and time stands still.
pub var turn: F64? = none

task keep_time {
  run while not @is_paused and @turn is none

  var last_frame = await Window.next_frame(), steps_due = 0.0
  loop {
    now = await Window.next_frame()
    steps_due += min((now - last_frame) / 1000.0, longest_frame_seconds) * @speed.steps_a_second
    last_frame = now
    while steps_due >= 1 {
      @world.step()
      steps_due -= 1
    }
  }
}

pub fn open(scene: Scene) {
  turn_over.stop()
  (@scene, @world, @turn) = (scene, scene.build(seed: Random.below(1_000_000)), none)
  @upsets += 1
}

// Starts the scene afresh, but with the sieves and walls that are in the tank now.
pub fn try_again() {
  drawing = copy @world.tank.passes
  open(@scene)
  for at, passes in drawing { @world.tank.set_sieve(at, passes) }
}

pub action turn_over() {
  skip if running

  @turn = 0.0
  start = await Window.next_frame()
  while @turn is some(progress) and progress < 1 {
    @turn = (await Window.next_frame() - start) / turn_milliseconds
  }

  @world.turn_over()
  @turn = none
  @upsets += 1
}

pub fn set_speed(speed: Speed) { @speed = speed }

pub fn toggle_pause() { @is_paused = not @is_paused }

pub fn step_once() {
  @is_paused = true
  @world.step()
}

pub fn toggle_taps() { @world.are_taps_open = not @world.are_taps_open }

pub fn press(brush: Brush, place: Vec2) {
  if @turn is none { brush.press(edit @world, place) }
}

pub fn stroke(brush: Brush, from: Vec2, to: Vec2) {
  if @turn is none { brush.stroke(edit @world, from, to) }
}
