// How the tank's cells are laid out. They're hexagons that stand in columns, with each odd column
// half a cell lower than the even ones. So of two neighbors, one is always the upper, and a line of
// cells has no corners to leak through.

pub const columns = 112
pub const rows = 62
pub const cell_count = columns * rows
pub const depth_count = 2 * rows
pub const layer_size = columns / 2

pub type Column = Int where 0 <= it < columns
pub type Row = Int where 0 <= it < rows

// How far a cell is below the highest ones, in half cells.
pub type Depth = Int where 0 <= it < depth_count

// Cells are numbered along each row, from the top left.
pub type Spot = Int where 0 <= it < cell_count

// The three ways to a lower neighbor.
pub type Way = down | left | right

pub fn spot(column: Column, row: Row) -> Spot { row * columns + column }
pub fn column_of(at: Spot) -> Column { at % columns }
pub fn row_of(at: Spot) -> Row { at / columns }

pub fn depth_of(at: Spot) -> Depth { 2 * row_of(at) + column_of(at) % 2 }

// The cells at one depth are a layer, which has every second column.
pub fn spot_in_layer(depth: Depth, place: Int) -> Spot {
  require 0 <= place < layer_size
  claim every at: Spot {
    (at == result) == (depth_of(at) == depth and column_of(at) / 2 == place)
  }

  spot(2 * place + depth % 2, depth / 2)
}

// It's none at the tank's floor and sides.
pub fn below(at: Spot, way: Way) -> Spot? {
  spec depth = depth_of(at) + (if way == :down { 2 } else { 1 })
  spec across = column_of(at) + match way {
    :down => 0
    :left => -1
    :right => 1
  }

  claim (result is none) == (depth >= depth_count or across < 0 or across >= columns)
  claim if result is some(lower) { depth_of(lower) == depth and column_of(lower) == across }

  (column, row) = (column_of(at), row_of(at))
  (to_column, to_row) = match way {
    :down => (column, row + 1)
    :left => (column - 1, row + column % 2)
    :right => (column + 1, row + column % 2)
  }

  spot(try Column.of(to_column), try Row.of(to_row))
}

// The honeycomb is the same when it's turned upside down, and this is where a cell then is.
pub fn opposite(at: Spot) -> Spot { cell_count - 1 - at }

pub fn neighbors(at: Spot) -> List<Spot> {
  var found = List<Spot>()
  for way in Way.all {
    if below(at, way) is some(lower) { found.push(lower) }
    if below(opposite(at), way) is some(upper) { found.push(opposite(upper)) }
  }

  found
}
