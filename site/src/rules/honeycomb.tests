fn lower_neighbors(column: Column, row: Row) -> List<(Int, Int)> {
  Way.all
    .filter_map(way => below(spot(column, row), way))
    .map(at => (Int(column_of(at)), Int(row_of(at))))
}

test "a cell has three lower neighbors, and an odd column's are further down" {
  expect lower_neighbors(4, 7) == [(4, 8), (3, 7), (5, 7)]
  expect lower_neighbors(5, 7) == [(5, 8), (4, 8), (6, 8)]
}

test "nothing leads through the sides or the floor" {
  expect lower_neighbors(0, 7) == [(0, 8), (1, 7)]
  expect lower_neighbors(columns - 1, 7) == [(columns - 1, 8), (columns - 2, 8)]
  expect lower_neighbors(4, rows - 1) == [(3, rows - 1), (5, rows - 1)]
  expect lower_neighbors(5, rows - 1).is_empty()
}

test "a cell is its neighbors' neighbor" {
  expect neighbors(spot(5, 7)).size == 6
  for at in 0..cell_count { expect neighbors(at).all(next => neighbors(next).has(at)) }
}
