import ../helpers/tanks { number }
import ../rules/honeycomb { spot }

fn fill(edit numbers: List<Number>, left: Int, top: Int, side: Int, value: Int) {
  for row in top..top + side {
    for column in left..left + side { numbers[spot(column, row)] = number(value) }
  }
}

test "each patch is a stratum with a label inside it, unless it's too small" {
  var numbers = List.filled(cell_count, number(1))
  expect strata_of(numbers).is_empty()

  // A patch of 12s inside a ring of 6s, some more 6s by themselves, and a speck of 5s.
  fill(edit numbers, 10, 10, 21, 6)
  fill(edit numbers, 16, 16, 9, 12)
  fill(edit numbers, 60, 10, 7, 6)
  fill(edit numbers, 80, 10, 3, 5)
  strata = strata_of(numbers)
  expect strata.map(found => (found.number, Int(found.size)))
    == [(number(6), 360), (number(12), 81), (number(6), 49)]
  expect strata.all(found => numbers[found.middle] == found.number)
}
