// What the toolbar's buttons and the keyboard can ask for.
import widgets/shortcuts { Command, Listener }
import ../world/origin { Origin }
import ../world/tools { Tool }
import ./bring_back
import ./clock
import ./hand
import ./help
import ./labels
import ./notice
import ./session
import ./share
import ./tour
import ./turning

pub type Action =
  | pick_up(Tool)
  | open(Origin)
  | start_again
  | bring_back
  | drain
  | pause
  | step
  | turn_over
  | toggle_taps
  | toggle_labels
  | toggle_tour
  | share
  | help

var listener = Listener()

pub const shortcut_list: List<Command<Action>> = [
  Command { id: :pick_up(:pour), label: "Pour", keys: "p" },
  Command { id: :pick_up(:drop), label: "Drop", keys: "d" },
  Command { id: :pick_up(:tap), label: "Tap", keys: "t" },
  Command { id: :pick_up(:sieve), label: "Sieve", keys: "s" },
  Command { id: :pick_up(:wall), label: "Wall", keys: "w" },
  Command { id: :pick_up(:jar), label: "Jar", keys: "j" },
  Command { id: :pick_up(:erase), label: "Erase", keys: "e" },
  Command { id: :pick_up(:scoop), label: "Scoop", keys: "c" },
  Command { id: :pick_up(:read), label: "Read", keys: "r" },
  Command { id: :pause, label: "Pause or play", keys: "k" },
  Command { id: :step, label: "One step", keys: "." },
  Command { id: :turn_over, label: "Turn over", keys: "u" },
  Command { id: :toggle_taps, label: "Open or shut the taps", keys: "o" },
  Command { id: :toggle_labels, label: "Label the strata", keys: "l" },
]

pub fn run_shortcut(key: KeyEvent) {
  if @listener.press(key, shortcut_list) is some(chosen) { run(chosen) }
}

pub fn is_allowed(chosen: Action) -> Bool {
  match chosen {
    // A puzzle has to be solved with its own numbers and jars.
    :pick_up(tool) if tool.needs == :number => not session.origin.is_puzzle()
    :turn_over => session.world.can_turn_over()
    :share => not turning.is_under_way
    else => true
  }
}

// The tour would turn over or throw away a person's work, so it ends as soon as they act.
pub fn run(chosen: Action) {
  if not is_allowed(chosen) { return }
  if chosen is not :toggle_tour | :toggle_labels { tour.stop() }
  match chosen {
    :pick_up(tool) => hand.pick_up(tool)
    :open(origin) => session.open(origin)
    :bring_back => bring_back.restore()
    :drain => session.drain()
    :start_again => session.open(session.origin)
    :pause => clock.set_paused(not clock.is_paused)
    :step => clock.step_once()
    :turn_over => turning.start()
    :toggle_taps => session.toggle_taps()
    :toggle_labels => labels.toggle()
    :toggle_tour => tour.toggle()
    :share => share.open()
    :help => help.open()
  }

  if chosen is :open(_) | :bring_back {
    notice.clear()
    if session.origin.is_puzzle() { hand.pick_up(:sieve) }
  }
}
