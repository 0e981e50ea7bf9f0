// A lesson as the part of a link that follows the `#`, which a browser doesn't send to a server.
import bytes { Bytes }
import ../rules/honeycomb { cell_count }
import ../rules/number { Number }
import ../rules/primes { PrimeSet }
import ../rules/tank { Tank }
import ./jars { Jar }
import ./lesson { Lesson }
import ./runs { Run, cells_of, runs_of }
import ./seal { sealed, unsealed }
import ./taps { Tap }

// Links that have been handed out have to go on opening, so saved/ has a record of this type.
// It leaves out the ledger, which is counted afresh from the cells.
data Packed is Bytes {
  numbers: List<Run<Number>>,
  passes: List<Run<PrimeSet>>,
  taps: List<Tap>,
  jars: List<Jar>,
  are_taps_open: Bool,
  question: Text,
  is_puzzle: Bool,
}

pub fn fragment_of(lesson: Lesson) -> Text { "tank-{sealed(bytes.encode(packed(lesson)))}" }

// It's none if the link is damaged, or breaks the page's limits.
pub fn lesson_in(fragment: Str) -> Lesson? {
  claim terminates
  claim never panics except ["deep recursion"]
  claim if result is some(opened) { opened.is_within_limits() }

  contents = try unsealed(try fragment.strip_prefix("tank-"))
  found = try unpacked(try bytes.try_decode<Packed>(contents))
  if found.is_within_limits() { found } else { none }
}

// A link opens as just the lesson that was shared.
pub proof fn links_open_as_shared(shared: Lesson) {
  claim lesson_in(fragment_of(shared))
    == if shared.is_within_limits() { some(shared) } else { none }

  packs_unpack(shared)
  packs_read_back(packed(shared))
  seal.seals_open(bytes.encode(packed(shared)))
}

proof fn packs_read_back(pack: Packed) {
  claim bytes.try_decode<Packed>(bytes.encode(pack)) == pack
}

proof fn packs_unpack(shared: Lesson) { claim unpacked(packed(shared)) == shared }

// No link that's cut short opens, nor any with one character changed.
pub proof fn cut_links_are_refused(shared: Lesson, cut: Str) {
  require fragment_of(shared).starts_with(cut) and cut != fragment_of(shared)
  claim lesson_in(cut) is none

  if cut.strip_prefix("tank-") is some(rest) { seal.cuts_show(bytes.encode(packed(shared)), rest) }
}

pub proof fn changed_links_are_refused(shared: Lesson, changed: Str, at: Int, byte: u8) {
  require 0 <= at < fragment_of(shared).size and byte != fragment_of(shared)[at]
  require changed.bytes == fragment_of(shared).bytes.with_item_at(at, byte)
  claim lesson_in(changed) is none

  if changed.strip_prefix("tank-") is some(rest) {
    seal.changes_show(bytes.encode(packed(shared)), rest, at - 5, byte)
  }
}

fn packed(lesson: Lesson) -> Packed {
  Packed {
    numbers: runs_of(lesson.tank.numbers),
    passes: runs_of(lesson.tank.passes),
    taps: lesson.taps,
    jars: lesson.jars,
    are_taps_open: lesson.are_taps_open,
    question: lesson.question,
    is_puzzle: lesson.is_puzzle,
  }
}

fn unpacked(take pack: Packed) -> Lesson? {
  Packed { numbers, passes, taps, jars, are_taps_open, question, is_puzzle } = take pack
  tank = tank_of(try cells_of(numbers), try cells_of(passes))
  Lesson { tank, taps, jars, are_taps_open, question, is_puzzle }
}

fn tank_of(numbers: [Number], passes: [PrimeSet]) -> Tank {
  require numbers.size == cell_count and passes.size == cell_count
  claim result.numbers == numbers and result.passes == passes

  var tank = Tank()
  for at in 0..cell_count {
    tank.pour(at, numbers[at])
    tank.set_sieve(at, passes[at])
  }

  tank
}
