// The clock that steps the tank.
import ./session
import ./share
import ./turning

pub table Speed | label: Str | steps_a_second: F64 {
  slow          | "Slow"     | 5.0
  normal        | "Normal"   | 40.0
  fast          | "Fast"     | 120.0
}

// A hidden tab gets no frames, so a longer gap than this isn't made up.
pub const longest_frame_seconds = 0.1

pub var speed = Speed.normal
pub var is_paused = false

// Time stands still while the tank turns, and while it's shared, so that its link holds what's on
// the page.
task keep_time {
  run while not @is_paused and not turning.is_under_way and not share.is_open

  var last_frame = await Window.next_frame(), steps_due = 0.0
  loop {
    now = await Window.next_frame()
    steps_due += min((now - last_frame) / 1000.0, longest_frame_seconds) * @speed.steps_a_second
    last_frame = now
    while steps_due >= 1 {
      session.step()
      steps_due -= 1
    }
  }
}

pub fn set_speed(speed: Speed) { @speed = speed }

pub fn set_paused(is_paused: Bool) { @is_paused = is_paused }

pub fn step_once() {
  @is_paused = true
  if not turning.is_under_way { session.step() }
}
