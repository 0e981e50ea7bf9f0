// Turning the tank over, which takes a moment to show. Its cells move only at the end.
import ./session

const turn_milliseconds = 1600.0

// This goes from 0.0 to 1.0, and is none while the tank is upright.
pub var progress: F64? = none

pub live is_under_way = @progress is not none

pub action start() {
  skip if running

  if not session.world.can_turn_over() { return }
  @progress = 0.0
  first_frame = await Window.next_frame()
  while @progress is some(progress) and progress < 1 {
    @progress = (await Window.next_frame() - first_frame) / turn_milliseconds
  }

  session.turn_over()
  @progress = none
}

pub fn cancel() {
  start.stop()
  @progress = none
}
