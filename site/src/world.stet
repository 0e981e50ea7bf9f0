// The tank, and the taps that hang in it.
import random { Rng }
import ./tank { Tank }
import ./taps { Tap }

// `is_still` says that nothing moved or was poured in the last step.
pub type World {
  pub tank: Tank,
  pub taps: List<Tap> = [],
  pub are_taps_open: Bool = true,
  pub readonly is_still: Bool = false,
  rng: Rng,
}

pub fn World.new() -> World { World { tank: Tank(), rng: random.new(1) } }

// The taps stay where they hang.
pub fn World.turn_over(edit self) {
  @tank.turn_over()
  @is_still = false
}

pub fn World.step(edit self) {
  claim if not old @are_taps_open { @tank.counts == old @tank.counts }

  @is_still = not @tank.step(edit @rng)
  if not @are_taps_open { return }
  for edit tap in @taps {
    if tap.drip(edit @tank) { @is_still = false }
  }

  @taps.retain(tap => tap.number() is not none)
}
