// Why factors only go down, and can't go on doing so for ever. None of this runs.
import random { Rng }
import ./honeycomb { Depth, Spot, below, cell_count, depth_count, depth_of }
import ./laws { is_settled }
import ./meetings { Meeting, after_meeting }
import ./number { Number }
import ./primes { Prime, PrimeSet, prime_count }
import ./tank { Tank }

// ## No factor rises

spec fn count_above(level: Depth, prime: Prime, numbers: [Number]) -> Int {
  range_list(0, min(numbers.size, cell_count))
    .sum(at => if depth_of(at) < level { Int(numbers[at].powers[prime]) } else { 0 })
}

// Above no level is there more of any prime than there was before.
pub spec fn has_nothing_risen(before: [Number], after: [Number]) -> Bool {
  every level: Depth {
    every prime: Prime {
      count_above(level, prime, after) <= count_above(level, prime, before)
    }
  }
}

pub proof fn meetings_lift_nothing(meeting: Meeting, numbers: [Number], passes: [PrimeSet]) {
  require numbers.size == cell_count and passes.size == cell_count
  claim has_nothing_risen(numbers, after_meeting(meeting, numbers, passes))

  (upper, after) = (meeting.upper, after_meeting(meeting, numbers, passes))
  lower = below(upper, meeting.way) else return
  count_above_follows(numbers, upper, after[upper])
  count_above_follows(numbers.with_item_at(upper, after[upper]), lower, after[lower])
}

proof fn count_above_follows(numbers: [Number], at: Spot, number: Number) {
  require numbers.size == cell_count
  claim every level: Depth {
    every prime: Prime {
      change = if depth_of(at) < level {
        number.powers[prime] - numbers[at].powers[prime]
      } else {
        0
      }

      count_above(level, prime, numbers.with_item_at(at, number))
        == count_above(level, prime, numbers) + change
    }
  } by {
    changed = numbers.with_item_at(at, number)
    sum_differs_at(
      range_list(0, cell_count),
      at,
      k => if depth_of(k) < level { Int(numbers[k].powers[prime]) } else { 0 },
      k => if depth_of(k) < level { Int(changed[k].powers[prime]) } else { 0 },
    )
  }
}

// ## Each trade uses up some height

// The heights of all the factors above the floor, added up.
pub spec fn total_height(numbers: [Number]) -> Int {
  claim result >= 0

  range_list(0, min(numbers.size, cell_count)).sum(at => height_of(at, numbers[at]))
}

spec fn height_of(at: Spot, number: Number) -> Int {
  claim result >= 0

  (depth_count - depth_of(at)) * factor_count(number)
}

spec fn factor_count(number: Number) -> Int {
  claim result >= 0

  range_list(0, prime_count).sum(prime => Int(number.powers[prime]))
}

pub proof fn meetings_use_up_height(meeting: Meeting, numbers: [Number], passes: [PrimeSet]) {
  require numbers.size == cell_count and passes.size == cell_count

  spec after = after_meeting(meeting, numbers, passes)
  claim after == numbers or total_height(after) < total_height(numbers)

  upper = meeting.upper
  lower = below(upper, meeting.way) else return
  if after[upper] == numbers[upper] { return }
  factors_move_down(numbers[upper], numbers[lower], after[upper], after[lower])
  total_height_follows(numbers, upper, after[upper])
  total_height_follows(numbers.with_item_at(upper, after[upper]), lower, after[lower])
}

proof fn factors_move_down(upper: Number, lower: Number, kept: Number, taken: Number) {
  require kept != upper
  require every prime: Prime {
    kept.powers[prime] <= upper.powers[prime]
      and kept.powers[prime] + taken.powers[prime] == upper.powers[prime] + lower.powers[prime]
  }

  claim factor_count(kept) < factor_count(upper)
  claim factor_count(kept) + factor_count(taken) == factor_count(upper) + factor_count(lower)
}

proof fn total_height_follows(numbers: [Number], at: Spot, number: Number) {
  require numbers.size == cell_count
  claim total_height(numbers.with_item_at(at, number))
    == total_height(numbers) + height_of(at, number) - height_of(at, numbers[at])

  changed = numbers.with_item_at(at, number)
  sum_differs_at(
    range_list(0, cell_count),
    at,
    k => height_of(k, numbers[k]),
    k => height_of(k, changed[k]),
  )
}

// ## So the tank settles

// Left alone, any tank settles, however the dice fall. This is here to be proved, since the page
// takes its steps one at a time.
pub fn tanks_settle(edit tank: Tank, edit rng: Rng) {
  claim terminates
  claim never panics
  claim every at: Spot { is_settled(at, tank.numbers, tank.passes) }

  loop {
    decreases total_height(tank.numbers)

    if not tank.step(edit rng) { return }
  }
}
