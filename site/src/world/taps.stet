// A tap pours a list of numbers into one cell, a batch of each in turn, until it runs dry.
import bytes { Bytes }
import ../rules/arithmetic { count_of }
import ../rules/honeycomb { Spot, cell_count, column_of, row_of, spot }
import ../rules/limits { is_pourable }
import ../rules/number { Number, one }
import ../rules/primes { Prime, PrimeSet, all_primes }
import ../rules/tank { Tank }
import ./geometry { center_of }

const most_taps = 12

// A tap needs room above it for its funnel and its number.
const highest_tap_row = 5

// A person's tap fills this many cells, and no scene's fills more than the largest supply.
const usual_supply = 600
const largest_supply = 2400

pub type Tap { pub readonly at: Spot, numbers: List<Number>, batch: Size, poured: Size = 0 }
  where batch >= 1
  // `poured` has room to count its whole supply.
  claim @numbers.size * @batch <= Size.largest()

pub Tap is Bytes

// `batch` is how many cells it fills with each number.
pub fn Tap.new(at: Spot, take numbers: List<Number>, batch: Size) -> Tap {
  require batch >= 1 and numbers.size * batch <= Size.largest()
  claim result.at == at
  claim result.supply().size == numbers.size * batch
  claim every k, number in result.supply() { number == numbers[k / batch] }

  Tap { at, numbers, batch }
}

// All that it has yet to pour, with a number for each cell.
pub spec fn Tap.supply(self) -> [Number] {
  range_list(@poured, @numbers.size * @batch).map(k => @numbers[k / @batch])
}

// The number that comes next, which is none once it's dry.
pub fn Tap.number(self) -> Number? {
  claim result == @supply().first()

  @numbers.get(@poured / @batch)
}

// The share of its supply that's left, from 0.0 to 1.0.
pub fn Tap.fullness(self) -> F32 { 1 - F32(@poured) / F32(max(@numbers.size * @batch, 1)) }

// Whether its supply is one that a person's tap or a scene's could have. A dry tap is taken down.
fn Tap.is_within_limits(self) -> Bool {
  claim if result {
    1 <= @supply().size <= 2400 and every number in @supply() { is_pourable(number) }
  }

  @poured < @numbers.size * @batch <= largest_supply and @numbers.all(is_pourable)
}

// Whether a cell is up the middle of its funnel, which rises three cells above its mouth.
pub fn Tap.covers(self, cell: Spot) -> Bool {
  column_of(cell) == column_of(@at) and 0 <= row_of(@at) - row_of(cell) <= 3
}

pub spec fn Tap.can_pour(self, tank: Tank) -> Bool {
  not @supply().is_empty() and tank.is_clear(@at)
}

// A tap that's buried waits, and loses nothing. Returns whether it poured.
pub fn Tap.drip(edit self, edit tank: Tank) -> Bool {
  claim result == (old self).can_pour(old tank)
  claim @at == old @at and tank.passes == old tank.passes
  claim if result {
    old @supply() == [tank.numbers[@at]] + @supply()
      and tank.numbers == (old tank.numbers).with_item_at(@at, tank.numbers[@at])
  } else {
    identical(self, old self) and identical(tank, old tank)
  }

  claim every prime: Prime {
    tank.counts[prime] + count_of(prime, @supply())
      == old tank.counts[prime] + count_of(prime, old @supply())
  }

  number = @number() else return false
  if not tank.is_clear(@at) { return false }
  tank.pour(@at, number)
  @poured += 1
  true
}

// ## Where taps may hang

// A new tap replaces any that it would overlap, and the oldest one if there are too many.
pub fn hang_tap(edit taps: List<Tap>, touched: Spot, number: Number) {
  at = spot(column_of(touched), max(row_of(touched), highest_tap_row))
  taps.retain(tap => are_apart(tap.at, at))
  if taps.size >= most_taps { _ = taps.remove(0) }
  taps.push(Tap(at, [number], usual_supply))
}

// Whether these taps keep to all the limits, as a person's, a scene's and a link's have to.
pub fn could_hang(taps: [Tap]) -> Bool {
  if taps.size > most_taps { return false }
  for k, tap in taps {
    if not tap.is_within_limits() or row_of(tap.at) < highest_tap_row { return false }
    if not taps[..k].all(earlier => are_apart(earlier.at, tap.at)) { return false }
  }

  true
}

fn are_apart(a: Spot, b: Spot) -> Bool { (center_of(a) - center_of(b)).length() > 4 }

// ## All the taps together

// Each drips in turn, and those that are dry are taken down. Returns whether any of them poured.
pub fn run_taps(edit taps: List<Tap>, edit tank: Tank) -> Bool {
  claim result == any tap in old taps { tap.can_pour(old tank) }
  claim is_topped_up(old tank.numbers, tank.numbers, old tank.passes, old taps)
  claim tank.passes == old tank.passes
  claim every prime: Prime {
    tank.counts[prime] >= old tank.counts[prime]
      and tank.counts[prime] + count_in_taps(prime, taps)
        == old tank.counts[prime] + count_in_taps(prime, old taps)
  }

  claim if result {
    pours_left(taps) < pours_left(old taps)
  } else {
    pours_left(taps) == pours_left(old taps) and identical(tank, old tank)
  }

  var has_poured = false
  for k, edit tap in taps {
    invariant is_topped_up(old tank.numbers, tank.numbers, old tank.passes, (old taps)[..k])
    invariant every prime: Prime {
      tank.counts[prime] >= old tank.counts[prime]
        and tank.counts[prime] + count_in_taps(prime, taps)
          == old tank.counts[prime] + count_in_taps(prime, old taps)
    }

    invariant if has_poured {
      pours_left(taps) < pours_left(old taps)
    } else {
      taps == old taps and identical(tank, old tank)
    }

    if tap.drip(edit tank) { has_poured = true }
  }

  taps.retain(tap => tap.number() is not none)
  has_poured
}

// Each clear cell that has a tap with something left now holds such a tap's next number, and no
// other cell has changed.
pub spec fn is_topped_up(
  before: [Number],
  after: [Number],
  passes: [PrimeSet],
  taps: [Tap],
) -> Bool {
  before.size == cell_count
    and after.size == cell_count
    and passes.size == cell_count
    and every at: Spot {
      is_clear = before[at] == one and passes[at] == all_primes
      if is_clear and any tap in taps { tap.at == at and not tap.supply().is_empty() } {
        any tap in taps { tap.at == at and tap.supply().first() == after[at] }
      } else {
        after[at] == before[at]
      }
    }
}

pub spec fn count_in_taps(prime: Prime, taps: [Tap]) -> Int {
  taps.sum(tap => count_of(prime, tap.supply()))
}

pub spec fn pours_left(taps: [Tap]) -> Int {
  claim result >= 0

  taps.sum(tap => tap.supply().size)
}
