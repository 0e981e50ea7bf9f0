// A plain model of the tank, to compare each step with. It holds ordinary numbers in a grid, and
// shares nothing with the tank but its size and the dice that it rolls.
import random { Rng }
import ../helpers/tanks { number }
import ./honeycomb { columns, rows, spot }
import ./primes { PrimeSet }
import ./tank { Tank }

// The numbers here are made of the first three primes and the last.
const used_primes: List<Int> = [2, 3, 5, 97]

// `held_back` has the primes that a sieve here doesn't pass.
data Cell { value: Int = 1, held_back: List<Int> = [] }
data Model { grid: List<List<Cell>> = List.filled(columns, List.filled(rows, Cell {})) }

// Layers go from the floor up, each from a random end. A cell usually tries straight down first.
fn Model.step(edit self, edit rng: Rng) -> Bool {
  var has_moved = false
  for row in reverse 0..rows {
    for first_column in [1, 0] {
      var layer = List.filled_by(columns / 2, k => first_column + 2 * k)
      if rng.below(2) == 0 { layer.reverse() }
      for column in layer {
        if @grid[column][row].value == 1 { continue }
        roll = rng.below(24)
        side = if roll % 2 == 0 { -1 } else { 1 }
        for across in if roll < 2 { [side, 0, -side] } else { [0, side, -side] } {
          lower_row = if across == 0 or column % 2 == 1 { row + 1 } else { row }
          if @meet(column, row, column + across, lower_row) { has_moved = true }
        }
      }
    }
  }

  has_moved
}

// What the upper number has beyond the gcd goes down, apart from the primes that are held back.
fn Model.meet(edit self, column: Int, row: Int, lower_column: Int, lower_row: Int) -> Bool {
  if not (0 <= lower_column < columns and lower_row < rows) { return false }
  (upper, lower) = (copy @grid[column][row], copy @grid[lower_column][lower_row])
  var spare = upper.value / upper.value.gcd(lower.value)
  for prime in upper.held_back + lower.held_back {
    while spare % prime == 0 { spare /= prime }
  }

  @grid[column][row].value /= spare
  @grid[lower_column][lower_row].value *= spare
  spare > 1
}

// Scatters numbers, sieves and walls in a block of both, so that equal numbers often meet.
fn scatter(edit tank: Tank, edit model: Model, left: Int, top: Int, edit rng: Rng) {
  for column in left..left + 6 {
    for row in top..top + 6 {
      var cell = Cell {}
      for _ in 0..rng.below(5) { cell.value *= used_primes[rng.below(4)] }
      tank.pour(spot(column, row), number(cell.value))
      if rng.below(4) == 0 {
        cell.held_back = rng.sample(used_primes, 1 + rng.below(4))
        passes = used_primes.filter(prime => not cell.held_back.has(prime))
        tank.set_sieve(spot(column, row), PrimeSet.of(passes))
      }

      model.grid[column][row] = cell
    }
  }
}

fn differences(tank: Tank, model: Model) -> List<(Int, Int)> {
  var found = List<(Int, Int)>()
  for column, cells in model.grid {
    for row, cell in cells {
      held = tank.numbers[spot(column, row)]
      is_same = if cell.value == 1 { held.is_one() } else { held == number(cell.value) }
      if not is_same { found.push((column, row)) }
    }
  }

  found
}

test "each step agrees with the model, in the corners and the middle, until they settle" {
  set_time_limit(120s)
  seed = each(0..6)
  var tank = Tank(), model = Model {}, rng = random.new(seed)
  for left in [0, 51, columns - 6] {
    for top in [0, 28, rows - 6] { scatter(edit tank, edit model, left, top, edit rng) }
  }

  var model_rng = copy rng
  for steps in 0..1000 {
    has_moved = tank.step(edit rng)
    expect has_moved == model.step(edit model_rng)
    expect differences(tank, model) == []
    if not has_moved {
      expect steps > 50
      return
    }
  }

  panic("they never settled")
}
