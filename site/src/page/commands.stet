// What a person can ask for, by a control, a key or a touch of the tank. Outside the dialogs, all
// of it goes through `run`, which is how the tour hears of it.
import shading { Vec2 }
import widgets/shortcuts { Command, Listener }
import ../rules/honeycomb { Spot }
import ../rules/primes { Prime }
import ../world/origin { Origin }
import ../world/tools { Tool }
import ./bring_back
import ./clock { Speed }
import ./hand
import ./help
import ./labels
import ./notice
import ./session
import ./share
import ./tour
import ./turning

pub type Action =
  | pick_up(Tool)
  | type_number(Text)
  | toggle_prime(Prime)
  | walk_to(Spot)
  | press(Vec2)
  | stroke(from: Vec2, to: Vec2)
  | open(Origin)
  | start_again
  | bring_back
  | drain
  | pause
  | step
  | set_speed(Speed)
  | turn_over
  | toggle_taps
  | toggle_labels
  | toggle_tour
  | share
  | help

var listener = Listener()

pub const shortcut_list: List<Command<Action>> = [
  Command { id: :pick_up(:pour), label: "Pour", keys: "p" },
  Command { id: :pick_up(:drop), label: "Drop", keys: "d" },
  Command { id: :pick_up(:tap), label: "Tap", keys: "t" },
  Command { id: :pick_up(:sieve), label: "Sieve", keys: "s" },
  Command { id: :pick_up(:wall), label: "Wall", keys: "w" },
  Command { id: :pick_up(:jar), label: "Jar", keys: "j" },
  Command { id: :pick_up(:erase), label: "Erase", keys: "e" },
  Command { id: :pick_up(:scoop), label: "Scoop", keys: "c" },
  Command { id: :pick_up(:read), label: "Read", keys: "r" },
  Command { id: :pause, label: "Pause or play", keys: "k" },
  Command { id: :step, label: "One step", keys: "." },
  Command { id: :turn_over, label: "Turn over", keys: "u" },
  Command { id: :toggle_taps, label: "Open or shut the taps", keys: "o" },
  Command { id: :toggle_labels, label: "Label the strata", keys: "l" },
]

pub fn run_shortcut(key: KeyEvent) {
  if @listener.press(key, shortcut_list) is some(chosen) { run(chosen) }
}

pub fn is_allowed(chosen: Action) -> Bool {
  match chosen {
    // A puzzle has to be solved with its own numbers and jars.
    :pick_up(tool) if tool.needs == :number => not session.origin.is_puzzle()
    :turn_over => session.world.can_turn_over()
    :share => not turning.is_under_way
    else => true
  }
}

pub fn run(chosen: Action) {
  if not is_allowed(chosen) { return }
  tour.give_way_to(chosen)
  match chosen {
    :pick_up(tool) => hand.pick_up(tool)
    :type_number(text) => hand.type_number(text)
    :toggle_prime(prime) => hand.toggle_prime(prime)
    :walk_to(at) => hand.walk_to(at)
    :press(place) => session.press(hand.brush, place)
    :stroke(from, to) => session.stroke(hand.brush, from, to)
    :open(origin) => session.open(origin)
    :bring_back => bring_back.restore()
    :drain => session.drain()
    :start_again => session.open(session.origin)
    :pause => clock.set_paused(not clock.is_paused)
    :step => clock.step_once()
    :set_speed(speed) => clock.set_speed(speed)
    :turn_over => turning.start()
    :toggle_taps => session.toggle_taps()
    :toggle_labels => labels.toggle()
    :toggle_tour => tour.toggle()
    :share => share.open()
    :help => help.open()
  }

  if chosen is :open(_) | :bring_back {
    notice.clear()
    if session.origin.is_puzzle() { hand.pick_up(:sieve) }
  }
}
