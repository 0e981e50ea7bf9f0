// The tank, which has a number in each cell. Other modules can change it only through these
// methods, so its rules hold whatever they do.
import random { Rng }
import ./honeycomb { Spot, Way, below, cell_count, columns, rows, spot }
import ./number { Number, one, trade }
import ./primes { Prime, all_primes, prime_count }

// One time in this many, a cell tries the sides before it tries straight down, so streams fan out.
const wander_odds = 12

pub type Tank { pub readonly numbers: List<Number>, pub readonly counts: [Int; prime_count] }
  where numbers.size == cell_count
  // The ledger is exact: `counts` has how many of each prime factor there are in all the cells.
  claim every prime: Prime { @counts[prime] == count_of(prime, @numbers) }

pub spec fn count_of(prime: Prime, numbers: [Number]) -> Int {
  numbers.sum(number => Int(number.powers[prime]))
}

pub fn Tank.new() -> Tank {
  Tank { numbers: List.filled(cell_count, one), counts: [0; prime_count] }
}

// Puts a number in a cell, if the cell is clear.
pub fn Tank.pour(edit self, at: Spot, number: Number) {
  claim @numbers
    == if (old @numbers)[at] == one {
      (old @numbers).with_item_at(at, number)
    } else {
      old @numbers
    }

  if @numbers[at] == one { @replace(at, number) }
}

// Takes a cell's number out of the tank.
pub fn Tank.scoop(edit self, at: Spot) {
  claim @numbers == (old @numbers).with_item_at(at, one)

  @replace(at, one)
}

fn Tank.replace(edit self, at: Spot, number: Number) {
  for prime in 0..prime_count {
    @counts[prime] += Int(number.powers[prime]) - @numbers[at].powers[prime]
  }

  @numbers[at] = number
}

// Every cell meets its three lower neighbors. Returns false if none of them had anything to trade.
pub fn Tank.step(edit self, edit rng: Rng) -> Bool {
  claim @counts == old @counts

  // The lowest cells go first, so that a factor moves only one cell in each step.
  var has_moved = false
  for row in reverse 0..rows {
    for parity in reverse 0..2 {
      is_leftward = rng.below(2) == 0
      for k in 0..columns / 2 {
        column = 2 * (if is_leftward { columns / 2 - 1 - k } else { k }) + parity
        if @sink(spot(column, row), edit rng) { has_moved = true }
      }
    }
  }

  has_moved
}

fn Tank.sink(edit self, at: Spot, edit rng: Rng) -> Bool {
  claim @counts == old @counts

  if @numbers[at] == one { return false }
  var has_moved = false
  for way in ways_to_try(edit rng) {
    if below(at, way) is some(lower) and @meet(at, lower) { has_moved = true }
  }

  has_moved
}

fn ways_to_try(edit rng: Rng) -> [Way; 3] {
  match rng.below(2 * wander_odds) {
    0 => [:left, :down, :right]
    1 => [:right, :down, :left]
    roll if roll % 2 == 0 => [:down, :left, :right]
    else => [:down, :right, :left]
  }
}

fn Tank.meet(edit self, upper: Spot, lower: Spot) -> Bool {
  proved require upper != lower
  claim @counts == old @counts

  @numbers.edit_two(
    upper,
    lower,
    (edit above, edit under) => trade(edit above, edit under, all_primes),
  )
}
