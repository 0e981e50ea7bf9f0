// The tank, which has a number in each cell. Other modules can change it only through these
// methods, so its rules hold whatever they do.
import random { Rng }
import ./arithmetic { count_of, product_of, value_of }
import ./honeycomb {
  Depth, Spot, Way, below, cell_count, column_of, depth_count, depth_of, layer_size, opposite,
  spot_in_layer,
}
import ./laws { are_sieves_tight, has_spare, is_settled }
import ./limits { could_gather, highest_powers }
import ./meetings { Meeting, after_meeting, is_by_trades }
import ./number { Number, one, trade }
import ./primes { Prime, PrimeSet, all_primes, no_primes, prime_count }
import ./sinking { has_nothing_risen, total_height }

// One time in this many, a cell tries the sides before it tries straight down, so streams fan out.
const wander_odds = 12

// `passes` has the primes that can go into or out of each cell. That's all of them in open water,
// some in a sieve, and none in a wall.
pub type Tank {
  pub readonly numbers: List<Number>,
  pub readonly passes: List<PrimeSet>,
  pub readonly counts: [Int; prime_count],
} where numbers.size == cell_count and passes.size == cell_count
  // The ledger is exact: `counts` has how many of each prime factor there are in all the cells.
  claim every prime: Prime { @counts[prime] == count_of(prime, @numbers) }
  // Only pouring, dropping and scooping change a count. That goes for any later method, too.
  claim every method except [pour, drop_into, scoop, replace] { @counts == old @counts }

pub fn Tank.new() -> Tank {
  Tank {
    numbers: List.filled(cell_count, one),
    passes: List.filled(cell_count, all_primes),
    counts: [0; prime_count],
  }
}

pub fn Tank.is_clear(self, at: Spot) -> Bool { @numbers[at] == one and @passes[at] == all_primes }

// Makes a cell a sieve, or with `all_primes` open water again. Any factors there that the sieve
// doesn't pass are caught in its mesh.
pub fn Tank.set_sieve(edit self, at: Spot, passes: PrimeSet) {
  claim @numbers == old @numbers and @passes == (old @passes).with_item_at(at, passes)

  @passes[at] = passes
}

// Puts a number in a cell, if the cell is clear.
pub fn Tank.pour(edit self, at: Spot, number: Number) {
  spec poured = if old @is_clear(at) { number } else { old @numbers[at] }
  claim @numbers == (old @numbers).with_item_at(at, poured) and @passes == old @passes

  if @is_clear(at) { @replace(at, number) }
}

pub type DropRefusal = wall | sieve | too_many(Prime)

// Multiplies a cell by a number, or else changes nothing and says why it can't.
pub fn Tank.drop_into(edit self, at: Spot, number: Number) -> DropRefusal? {
  claim (result is none) == (old self).can_take_drop(at, number)
  claim if result is none { @has_dropped(old self, at, number) } else { identical(self, old self) }

  // The reason is a true one.
  claim match result {
    some(:wall) => @passes[at] == no_primes
    some(:sieve) => @passes[at] != no_primes and @passes[at] != all_primes
    some(:too_many(prime)) =>
      @numbers[at].powers[prime] + number.powers[prime] > highest_powers[prime]
    none => true
  }

  // No drop makes a cell that a link would be refused for.
  claim if (old @numbers).all(could_gather) { @numbers.all(could_gather) }

  if @passes[at] == no_primes { return :wall }
  if @passes[at] != all_primes { return :sieve }
  for prime in 0..prime_count {
    power = Int(@numbers[at].powers[prime]) + number.powers[prime]
    if power > highest_powers[prime] { return :too_many(prime) }
  }

  @replace(at, @numbers[at].times(number))
  none
}

pub spec fn Tank.can_take_drop(self, at: Spot, number: Number) -> Bool {
  @passes[at] == all_primes and every prime: Prime {
    @numbers[at].powers[prime] + number.powers[prime] <= highest_powers[prime]
  }
}

// One cell has been multiplied by the whole number, the ledger has gained just its factors, and
// nothing else has changed.
pub spec fn Tank.has_dropped(self, before: Tank, at: Spot, number: Number) -> Bool {
  value_of(@numbers[at]) == value_of(before.numbers[at]) * value_of(number)
    and @numbers == before.numbers.with_item_at(at, @numbers[at])
    and @passes == before.passes
    and every prime: Prime {
      @counts[prime] == before.counts[prime] + number.powers[prime]
    }
}

// Takes a cell's number out of the tank.
pub fn Tank.scoop(edit self, at: Spot) {
  claim @numbers == (old @numbers).with_item_at(at, one) and @passes == old @passes

  @replace(at, one)
}

fn Tank.replace(edit self, at: Spot, number: Number) {
  for prime in 0..prime_count {
    @counts[prime] += Int(number.powers[prime]) - @numbers[at].powers[prime]
  }

  @numbers[at] = number
}

// Turns it upside down, sieves and all.
pub fn Tank.turn_over(edit self) {
  claim @counts == old @counts
  claim every at: Spot {
    @numbers[opposite(at)] == (old @numbers)[at] and @passes[opposite(at)] == (old @passes)[at]
  }

  @numbers.reverse()
  @passes.reverse()
}

// Every cell meets its three lower neighbors. Returns false if none of them had anything to trade.
pub fn Tank.step(edit self, edit rng: Rng) -> Bool {
  claim product_of(@numbers) == product_of(old @numbers) by {
    arithmetic.counts_give_product(@counts, @numbers)
    arithmetic.counts_give_product(@counts, old @numbers)
  }

  claim @counts == old @counts and @passes == old @passes
  claim is_by_trades(old @numbers, @numbers, @passes)
  claim are_sieves_tight(old @numbers, @numbers, @passes)
  claim has_nothing_risen(old @numbers, @numbers)
  claim result == not every at: Spot { is_settled(at, old @numbers, @passes) }
  claim result == (@numbers != old @numbers)
  claim if result { total_height(@numbers) < total_height(old @numbers) }

  // The lowest cells go first, so that a factor moves only one cell in each step.
  var has_moved = false
  for depth in reverse 0..depth_count {
    invariant has_moved == not every at: Spot {
      depth_of(at) < depth or is_settled(at, old @numbers, @passes)
    }

    if @sink_layer(depth, edit rng) { has_moved = true }
  }

  has_moved
}

// What holds of each part of a step, and so of the whole.
spec fn is_lawful(before: [Number], after: [Number], passes: [PrimeSet]) -> Bool {
  is_by_trades(before, after, passes)
    and are_sieves_tight(before, after, passes)
    and has_nothing_risen(before, after)
    and (after == before or total_height(after) < total_height(before))
}

// The cells at one depth go in a random direction, so that heaps don't lean.
fn Tank.sink_layer(edit self, depth: Depth, edit rng: Rng) -> Bool {
  claim @counts == old @counts and @passes == old @passes
  claim is_lawful(old @numbers, @numbers, @passes)
  claim result == not every at: Spot {
    depth_of(at) != depth or is_settled(at, old @numbers, @passes)
  }

  claim result == (@numbers != old @numbers)

  is_leftward = rng.below(2) == 0
  var has_moved = false
  for k in 0..layer_size {
    invariant has_moved == not every at: Spot {
      depth_of(at) != depth
        or place_in_turn(column_of(at) / 2, is_leftward) >= k
        or is_settled(at, old @numbers, @passes)
    }

    invariant has_moved or @numbers == old @numbers

    at = spot_in_layer(depth, place_in_turn(k, is_leftward))
    if @sink(at, edit rng) { has_moved = true }
  }

  has_moved
}

fn place_in_turn(k: Int, is_leftward: Bool) -> Int {
  if is_leftward { layer_size - 1 - k } else { k }
}

fn Tank.sink(edit self, at: Spot, edit rng: Rng) -> Bool {
  claim @counts == old @counts and @passes == old @passes
  claim is_lawful(old @numbers, @numbers, @passes)
  claim result == not is_settled(at, old @numbers, @passes)
  claim result == (@numbers != old @numbers)

  if @numbers[at].is_one() { return false }
  [first, second, third] = ways_to_try(edit rng)
  [@meet(at, first), @meet(at, second), @meet(at, third)].has(true)
}

fn ways_to_try(edit rng: Rng) -> [Way; 3] {
  claim every way: Way { result.has(way) }

  match rng.below(2 * wander_odds) {
    0 => [:left, :down, :right]
    1 => [:right, :down, :left]
    roll if roll % 2 == 0 => [:down, :left, :right]
    else => [:down, :right, :left]
  }
}

fn Tank.meet(edit self, upper: Spot, way: Way) -> Bool {
  claim @counts == old @counts and @passes == old @passes
  claim is_lawful(old @numbers, @numbers, @passes)
  claim result == has_spare(upper, way, old @numbers, @passes)
  claim result == (@numbers != old @numbers)

  claim @numbers == after_meeting(Meeting { upper, way }, old @numbers, @passes)

  // It makes the trade that `next_trade` would give for these two cells.
  claim if (old self).trade_toward(upper, way) is some(due) {
    @numbers[upper] == due.kept and @numbers[due.lower] == due.taken
  }

  proof meetings.one_trade(Meeting { upper, way }, @numbers, @passes)
  proof sinking.meetings_lift_nothing(Meeting { upper, way }, @numbers, @passes)
  proof sinking.meetings_use_up_height(Meeting { upper, way }, @numbers, @passes)
  lower = below(upper, way) else return false
  open = @passes[upper].shared_with(@passes[lower])
  has_moved = @numbers.edit_two(upper, lower, (edit a, edit b) => trade(edit a, edit b, open))
  proof laws.count_inside_follows(old @numbers, upper, @numbers[upper])
  proof laws.count_inside_follows(
    (old @numbers).with_item_at(upper, @numbers[upper]),
    lower,
    @numbers[lower],
  )
  has_moved
}

// A trade that's yet to be made with the neighbor at `lower`. It would leave `kept` in the upper
// cell, and `taken` in the lower.
pub data Trade { way: Way, lower: Spot, kept: Number, taken: Number }

// A trade that a cell could make as the tank stands. A step may make another, since it moves the
// lower cells first, and tries the ways in a random order.
pub fn Tank.next_trade(self, at: Spot) -> Trade? {
  claim (result is none) == is_settled(at, @numbers, @passes)
  claim if result is some(due) { result == @trade_toward(at, due.way) }

  // Straight down comes first, and then the left.
  claim if result is some(due) {
    (due.way == :down or not has_spare(at, :down, @numbers, @passes))
      and (due.way != :right or not has_spare(at, :left, @numbers, @passes))
  }

  @trade_toward(at, :down) else @trade_toward(at, :left) else @trade_toward(at, :right)
}

// What `meet` would do, tried on copies of the two cells.
fn Tank.trade_toward(self, upper: Spot, way: Way) -> Trade? {
  claim (result is not none) == has_spare(upper, way, @numbers, @passes)
  claim if result is some(due) { due.way == way and below(upper, way) == due.lower }

  lower = try below(upper, way)
  var kept = copy @numbers[upper], taken = copy @numbers[lower]
  if not trade(edit kept, edit taken, @passes[upper].shared_with(@passes[lower])) { return none }
  Trade { way, lower, kept, taken }
}
