import ../helpers/tanks { number, settle, value_at }
import ./honeycomb { Row, columns, row_of, rows, spot }
import ./primes { primes }

fn filled_spots(tank: Tank) -> List<Spot> {
  List.filled_by(cell_count, at => Spot(at)).filter(at => tank.numbers[at] != one)
}

test "a number falls whole, one cell at a time, to the floor" {
  var tank = Tank(), rng = random.new(1), depth = 0
  tank.pour(spot(50, 0), number(12))
  while tank.step(edit rng) {
    [at] = filled_spots(tank) else panic("the 12 came apart")
    expect value_at(tank, at) == 12 and 1 <= depth_of(at) - depth <= 2
    depth = depth_of(at)
  }

  expect depth == 2 * rows - 1
}

test "a 4 that lands on a bed of 6s leaves a 2 on top, and makes a 12 at the bottom" {
  var tank = Tank()
  for at in spot(0, rows - 3)..cell_count { tank.pour(at, number(6)) }
  tank.pour(spot(50, 10), number(4))
  settle(edit tank)
  changed = filled_spots(tank).filter(at => value_at(tank, at) != 6)
  expect changed.map(at => (value_at(tank, at), depth_of(at)))
    == [(2, 2 * rows - 7), (12, 2 * rows - 1)]
}

test "a stream slides into a heap, in which each number divides those below it" {
  var tank = Tank(), rng = random.new(1)
  for k in 0..300 {
    tank.pour(spot(50, 30), number([12, 10, 9][k % 3]))
    _ = tank.step(edit rng)
  }

  settle(edit tank)
  heap = filled_spots(tank)
  expect heap.any(at => column_of(at) < 38) and heap.any(at => column_of(at) > 62)
  expect value_at(tank, spot(50, rows - 1)) == 180
  for at in heap {
    for way in Way.all {
      if below(at, way) is some(lower) { expect value_at(tank, lower) % value_at(tank, at) == 0 }
    }
  }
}

test "the ledger counts what's poured into clear cells, less what's scooped" {
  var tank = Tank()
  tank.pour(0, number(12))
  tank.pour(0, number(7))
  tank.pour(1, number(10))
  tank.pour(2, number(9))
  tank.scoop(1)
  expect tank.counts[..4] == [2, 3, 0, 0]
}

fn lay_shelf(edit tank: Tank, row: Row, passes: [Int]) {
  for column in 0..columns { tank.set_sieve(spot(column, row), PrimeSet.of(passes)) }
}

test "shelves of sieves take a number apart" {
  var tank = Tank()
  lay_shelf(edit tank, 20, [2, 3])
  lay_shelf(edit tank, 40, [3, 7])
  tank.pour(spot(50, 0), number(2 * 2 * 3 * 5 * 7))
  settle(edit tank)
  expect filled_spots(tank).map(at => (value_at(tank, at), Int(row_of(at))))
    == [(35, 19), (4, 39), (3, rows - 1)]
}

test "nothing can be poured into a sieve" {
  var tank = Tank()
  tank.set_sieve(7, PrimeSet.of([2]))
  tank.pour(7, number(6))
  expect filled_spots(tank).is_empty()
}

test "a sieve that's drawn over a number holds what it doesn't pass, until it's erased" {
  var tank = Tank()
  tank.pour(spot(50, 10), number(6))
  tank.set_sieve(spot(50, 10), PrimeSet.of([2]))
  settle(edit tank)
  expect value_at(tank, spot(50, 10)) == 3

  tank.set_sieve(spot(50, 10), all_primes)
  settle(edit tank)
  expect value_at(tank, spot(50, 10)) == 1 and tank.counts[..2] == [1, 1]
}

// ## Drops

test "a drop multiplies one cell, and the ledger gains its factors" {
  var tank = Tank()
  tank.pour(8, number(6))
  expect tank.drop_into(7, number(12)) is none and tank.drop_into(8, number(5)) is none
  expect filled_spots(tank).map(at => (at, value_at(tank, at))) == [(7, 12), (8, 30)]
  expect tank.counts[..4] == [3, 2, 1, 0]
}

test "a drop is refused on a wall, and on a sieve even if that passes the number" {
  var tank = Tank()
  tank.pour(7, number(12))
  tank.set_sieve(7, PrimeSet.of([2]))
  tank.set_sieve(8, no_primes)
  before = copy tank
  expect tank.drop_into(7, number(2)) == :sieve and tank.drop_into(8, number(2)) == :wall
  expect tank == before
}

test "a prime can be dropped into a cell until its power would pass 1,000,000" {
  for prime in 0..prime_count {
    var tank = Tank()
    while tank.drop_into(7, number(primes[prime])) is none { expect value_at(tank, 7) <= 1_000_000 }
    expect value_at(tank, 7) * primes[prime] > 1_000_000
  }
}

test "if one of a drop's primes has no room, none of the others go in" {
  var tank = Tank()
  tank.pour(7, number(1_000_000))
  before = copy tank
  expect tank.drop_into(7, number(2 * 3 * 5 * 5 * 5 * 7)) == :too_many(2) and tank == before
  expect tank.drop_into(7, number(2 * 3 * 5 * 5 * 7)) is none and value_at(tank, 7) == 1_050_000_000
}
