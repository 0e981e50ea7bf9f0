// The tank, the taps that hang in it, and the jars that stand in it.
import random { Rng }
import ../rules/honeycomb { Spot }
import ../rules/laws { is_settled }
import ../rules/meetings { is_by_trades }
import ../rules/number { Number }
import ../rules/primes { Prime }
import ../rules/sinking { total_height }
import ../rules/tank { Tank }
import ./jars { Jar, cells_needed }
import ./taps { Tap, count_in_taps, is_topped_up, pours_left, run_taps }

// `is_still` says that nothing moved or was poured in the last step. `is_solved` says that all
// the jars have been full at once.
pub type World {
  pub tank: Tank,
  pub taps: List<Tap> = [],
  pub jars: List<Jar> = [],
  pub are_taps_open: Bool = true,
  pub readonly is_still: Bool = false,
  pub readonly is_solved: Bool = false,
  rng: Rng,
}

pub fn World.new() -> World { World { tank: Tank(), rng: random.new(1) } }

// Whether they have the same numbers, sieves, walls, taps and jars. The taps may be in any order,
// since one that's replaced by its like goes to the end of the list.
pub fn World.has_same_contents(self, other: World) -> Bool {
  @tank == other.tank
    and @jars == other.jars
    and @taps.sorted_by(tap => tap.at) == other.taps.sorted_by(tap => tap.at)
}

// Jars stand on the floor.
pub fn World.can_turn_over(self) -> Bool { @jars.is_empty() }

// The taps stay where they hang.
pub fn World.turn_over(edit self) {
  require @can_turn_over()
  claim @tank.counts == old @tank.counts and @taps == old @taps

  @tank.turn_over()
  @is_still = false
}

pub fn World.step(edit self) {
  // The tank gains just what the taps lose, and with the taps shut it gains nothing.
  claim every prime: Prime {
    @count_in_all(prime) == (old self).count_in_all(prime)
      and @tank.counts[prime] >= old @tank.counts[prime]
  }

  claim if not old @are_taps_open { @tank.counts == old @tank.counts and @taps == old @taps }
  claim @tank.passes == old @tank.passes and @are_taps_open == old @are_taps_open

  // The cells trade, and then the open taps pour.
  claim any sunk: List<Number> {
    is_by_trades(old @tank.numbers, sunk, @tank.passes)
      and is_topped_up(sunk, @tank.numbers, @tank.passes, (old self).open_taps())
  }

  claim @is_still == (old self).is_at_rest()
  claim if @is_still {
    @tank.numbers == old @tank.numbers
  } else {
    @work_left() < (old self).work_left()
  }

  // Time at rest uses up no dice, so how long a person waits doesn't change what happens next.
  claim if @is_still { @rng == old @rng }

  var rng = copy @rng
  @is_still = not @tank.step(edit rng)
  if @are_taps_open and run_taps(edit @taps, edit @tank) { @is_still = false }
  if not @is_still { @rng = rng }
  if @are_jars_full() { @is_solved = true }
}

pub fn World.are_jars_full(self) -> Bool {
  not @jars.is_empty() and @jars.all(jar => jar.progress(@tank) >= cells_needed)
}

// How many of a prime there are in the tank and its taps together.
spec fn World.count_in_all(self, prime: Prime) -> Int {
  @tank.counts[prime] + count_in_taps(prime, @taps)
}

// No cell has a trade to make, and no open tap can pour.
spec fn World.is_at_rest(self) -> Bool {
  (every at: Spot { is_settled(at, @tank.numbers, @tank.passes) })
    and every tap in @open_taps() { not tap.can_pour(@tank) }
}

spec fn World.open_taps(self) -> [Tap] {
  if @are_taps_open { @taps } else { [] }
}

// A pour adds height, so it's compared first.
spec fn World.work_left(self) -> (Int, Int) { (pours_left(@taps), total_height(@tank.numbers)) }

// Left alone, any world comes to rest. This is here to be proved, since the page takes its steps
// one at a time.
pub fn worlds_come_to_rest(edit world: World) {
  claim terminates
  claim never panics
  claim world.is_still and every at: Spot { is_settled(at, world.tank.numbers, world.tank.passes) }

  loop {
    decreases (pours_left(world.taps), total_height(world.tank.numbers))

    world.step()
    if world.is_still { return }
  }
}
