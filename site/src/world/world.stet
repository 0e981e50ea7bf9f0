// The tank, the taps that hang in it, and the jars that a puzzle stands in it.
import random { Rng }
import ../rules/tank { Tank }
import ./jars { Jar, cells_needed }
import ./taps { Tap }

// `is_still` says that nothing moved or was poured in the last step. `is_solved` says that all
// the jars have been full at once.
pub type World {
  pub tank: Tank,
  pub taps: List<Tap> = [],
  pub jars: List<Jar> = [],
  pub are_taps_open: Bool = true,
  pub readonly is_still: Bool = false,
  pub readonly is_solved: Bool = false,
  rng: Rng,
}

pub fn World.new() -> World { World { tank: Tank(), rng: random.new(1) } }

// The taps stay where they hang.
pub fn World.turn_over(edit self) {
  @tank.turn_over()
  @is_still = false
}

pub fn World.step(edit self) {
  claim if not old @are_taps_open { @tank.counts == old @tank.counts }

  @is_still = not @tank.step(edit @rng)
  if @are_taps_open { @run_taps() }
  if not @jars.is_empty() and @jars.all(jar => jar.progress(@tank) >= cells_needed) {
    @is_solved = true
  }
}

fn World.run_taps(edit self) {
  for edit tap in @taps {
    if tap.drip(edit @tank) { @is_still = false }
  }

  @taps.retain(tap => tap.number() is not none)
}
