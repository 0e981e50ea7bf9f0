// A tank that a person has changed with a tool is set aside when it's replaced or the tour starts,
// so that it can be brought back. Only the last one is kept.
import ../world/origin { Origin }
import ../world/world { World }
import ./clock
import ./session

data Work { origin: Origin, world: World, was_paused: Bool }

var set_aside: Work? = none

pub live is_possible = @set_aside is not none

// Whether the tank on the page has work in it that has yet to be set aside.
pub var has_new_work = false

pub fn note_work() { @has_new_work = true }

// What stays on the page is then only a copy, until a tool changes it.
pub fn set_work_aside() {
  if not @has_new_work { return }
  @set_aside = Work { origin: session.origin, world: session.world, was_paused: clock.is_paused }
  @has_new_work = false
}

// If the tank on the page has new work too, the two change places.
pub fn restore() {
  work = @set_aside.take() else return
  session.replace_tank(work.origin, work.world)
  @has_new_work = true
  clock.set_paused(work.was_paused)
}
