// What it means for a change to be made of trades alone. None of this runs.
import ./arithmetic { are_gcd_and_lcm }
import ./honeycomb { Spot, Way, below, cell_count }
import ./number { Number, traded }
import ./primes { Prime, PrimeSet }

// A cell meets one of its lower neighbors.
pub data Meeting { upper: Spot, way: Way }

spec data History { meetings: [Meeting] }

// Whether some meetings, one after another, turn the cells `before` into the cells `after`.
pub spec fn is_by_trades(before: [Number], after: [Number], passes: [PrimeSet]) -> Bool {
  any history: History { after == after_meetings(history.meetings, before, passes) }
}

spec fn after_meetings(meetings: [Meeting], numbers: [Number], passes: [PrimeSet]) -> [Number] {
  claim result.size == numbers.size

  last = meetings.last() else return numbers
  after_meeting(last, after_meetings(meetings[..meetings.size - 1], numbers, passes), passes)
}

// The two cells trade the primes that both of them pass, and no other cell changes.
pub spec fn after_meeting(meeting: Meeting, numbers: [Number], passes: [PrimeSet]) -> [Number] {
  claim result.size == numbers.size

  if numbers.size != cell_count or passes.size != cell_count { return numbers }
  upper = meeting.upper
  lower = below(upper, meeting.way) else return numbers
  (kept, taken) = traded(numbers[upper], numbers[lower], passes[upper].shared_with(passes[lower]))
  numbers.with_item_at(upper, kept).with_item_at(lower, taken)
}

// The spec's rules hold of every meeting.
pub proof fn meetings_keep_the_rules(meeting: Meeting, numbers: [Number], passes: [PrimeSet]) {
  require numbers.size == cell_count and passes.size == cell_count

  spec upper = meeting.upper
  spec after = after_meeting(meeting, numbers, passes)
  claim every at: Spot {
    at == upper or at == below(upper, meeting.way) or after[at] == numbers[at]
  }

  claim if below(upper, meeting.way) is some(lower) and numbers[upper] == numbers[lower] {
    after == numbers
  }

  claim if below(upper, meeting.way) is some(lower)
      and every prime: Prime { passes[upper].has(prime) and passes[lower].has(prime) } {
    are_gcd_and_lcm(after[upper], after[lower], numbers[upper], numbers[lower])
  }
}

// ## Building a history

pub proof fn no_trades(numbers: [Number], passes: [PrimeSet]) {
  about is_by_trades
  claim is_by_trades(numbers, numbers, passes)

  shown_by(History { meetings: [] }, numbers, passes)
}

pub proof fn one_trade(meeting: Meeting, numbers: [Number], passes: [PrimeSet]) {
  claim is_by_trades(numbers, after_meeting(meeting, numbers, passes), passes)

  shown_by(History { meetings: [meeting] }, numbers, passes)
}

pub proof fn trades_join(first: [Number], second: [Number], third: [Number], passes: [PrimeSet]) {
  require is_by_trades(first, second, passes) and is_by_trades(second, third, passes)

  about is_by_trades(first, second, passes), is_by_trades(second, third, passes)
  claim is_by_trades(first, third, passes)

  prove every early: History {
    every late: History {
      if second == after_meetings(early.meetings, first, passes)
          and third == after_meetings(late.meetings, second, passes) {
        is_by_trades(first, third, passes)
      }
    }
  } by {
    histories_join(early.meetings, late.meetings, first, passes)

    // The history that's needed is the one followed by the other.
    shown_by(History { meetings: early.meetings + late.meetings }, first, passes)
  }
}

proof fn shown_by(history: History, numbers: [Number], passes: [PrimeSet]) {
  claim is_by_trades(numbers, after_meetings(history.meetings, numbers, passes), passes)
}

proof fn histories_join(early: [Meeting], late: [Meeting], numbers: [Number], passes: [PrimeSet]) {
  claim after_meetings(early + late, numbers, passes)
    == after_meetings(late, after_meetings(early, numbers, passes), passes)

  if not late.is_empty() {
    histories_join(early, late[..late.size - 1], numbers, passes)
  }
}
