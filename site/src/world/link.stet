// A lesson as the part of a link that follows the `#`, which a browser doesn't send to a server.
import bytes { Bytes }
import ../rules/honeycomb { cell_count }
import ../rules/number { Number }
import ../rules/primes { PrimeSet }
import ../rules/tank { Tank }
import ./jars { Jar }
import ./lesson { Lesson }
import ./runs { Run, cells_of, runs_of }
import ./seal { sealed, unsealed }
import ./taps { Tap }

// Links that have been handed out have to go on opening, so saved/ has a record of this type.
// It leaves out the ledger, which is counted afresh from the cells.
data Packed is Bytes {
  numbers: List<Run<Number>>,
  passes: List<Run<PrimeSet>>,
  taps: List<Tap>,
  jars: List<Jar>,
  are_taps_open: Bool,
  question: Text,
  is_puzzle: Bool,
}

pub fn fragment_of(lesson: Lesson) -> Text { "tank-{sealed(bytes.encode(packed(lesson)))}" }

// It's none if the link is damaged, or breaks the page's limits.
pub fn lesson_in(fragment: Str) -> Lesson? {
  contents = try unsealed(try fragment.strip_prefix("tank-"))
  found = try unpacked(try bytes.try_decode<Packed>(contents))
  if found.is_within_limits() { found } else { none }
}

fn packed(lesson: Lesson) -> Packed {
  Packed {
    numbers: runs_of(lesson.tank.numbers),
    passes: runs_of(lesson.tank.passes),
    taps: lesson.taps,
    jars: lesson.jars,
    are_taps_open: lesson.are_taps_open,
    question: lesson.question,
    is_puzzle: lesson.is_puzzle,
  }
}

fn unpacked(take pack: Packed) -> Lesson? {
  Packed { numbers, passes, taps, jars, are_taps_open, question, is_puzzle } = take pack
  tank = tank_of(try cells_of(numbers), try cells_of(passes))
  Lesson { tank, taps, jars, are_taps_open, question, is_puzzle }
}

fn tank_of(numbers: [Number], passes: [PrimeSet]) -> Tank {
  require numbers.size == cell_count and passes.size == cell_count
  claim result.numbers == numbers and result.passes == passes

  var tank = Tank()
  for at in 0..cell_count {
    tank.pour(at, numbers[at])
    tank.set_sieve(at, passes[at])
  }

  tank
}
