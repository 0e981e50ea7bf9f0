import ../rules/honeycomb { rows, spot }
import ../world/helpers { number }

fn outlook_for(above: Int, under: Int, passes: PrimeSet = all_primes) -> Text {
  var tank = Tank()
  tank.pour(spot(5, 5), number(above))
  tank.pour(spot(5, 6), number(under))
  tank.set_sieve(spot(5, 6), passes)
  outlook(tank, spot(5, 5))
}

test "the outlook gives the trade that's due, or the reason that there's none" {
  expect outlook_for(12, 18) == "12 over 18 trades to 6 over 36."
  expect outlook_for(30, 1, PrimeSet.of([5])) == "30 over 1 trades to 6 over 5."
  expect outlook_for(6, 1, PrimeSet.of([5])) == "A sieve or a wall holds it up."
  expect outlook_for(6, 6) == "The cell below is equal, so they have nothing to trade."
  expect outlook_for(6, 1200) == "It divides the 1,200 below, so they have nothing to trade."
  expect outlook_for(1, 6) == "Clear water has no prime factors."
}

test "a cell on the floor has nothing below it" {
  var tank = Tank()
  tank.pour(spot(5, rows - 1), number(6))
  expect outlook(tank, spot(5, rows - 1)) == "It's on the floor of the tank."
}
