// Until somebody takes over, the page shows itself: each scene settles, is turned over, settles
// again, and makes way for the next.
import ../world/scenes { Scene }
import ./bring_back
import ./clock
import ./commands { Action }
import ./session
import ./turning

const stops: List<Scene> = [:springs, :sorter, :hourglass, :mountains, :shelves, :surprise]
const time_to_look = 4s

pub var is_on = true

// The tour runs tanks and turns them over, so it never has the only copy of a person's work.
tested claim not (@is_on and bring_back.has_new_work)

task lead {
  run while @is_on

  loop {
    if session.origin.scene() is some(scene) and stops.has(scene) {
      await watch_it_settle()
      turning.start()
      await sleep(time_to_look)
      await watch_it_settle()
    }

    session.open(:built_in(session.origin.scene().map(stop_after) else stops[0]))
  }
}

fn watch_it_settle() {
  while not session.world.is_still { await sleep(250ms) }
  await sleep(time_to_look)
}

// It stays at its last stop, which is different each time.
fn stop_after(scene: Scene) -> Scene { stops[min((stops.find(scene) else -1) + 1, stops.size - 1)] }

expect stop_after(:shelves) == :surprise and stop_after(:surprise) == :surprise

pub fn toggle() {
  @is_on = not @is_on
  if not @is_on { return }
  bring_back.set_work_aside()
  clock.set_paused(false)
}

// The tour would turn over or throw away a person's work, so whatever they ask for ends it, apart
// from the ways to watch it and its own button. Just moving the mouse asks for nothing.
pub fn give_way_to(chosen: Action) {
  match chosen {
    :set_speed(_) | :toggle_labels | :toggle_tour => {}
    else => @is_on = false
  }
}
