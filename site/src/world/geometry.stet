// Where the cells are in the picture. A cell is 1.0 high, and (0, 0) is the tank's top left corner.
import shading { Camera2d, Vec2, abs, floor, vec2 }
import ../rules/honeycomb { Column, Row, Spot, column_of, columns, depth_of, rows, spot }

pub const column_width: F32 = 0.8660254
pub const tank_size = vec2(F32(columns + 1) * column_width, F32(rows) + 0.5)

const margin = vec2(1.5, 1.5)
pub const camera = Camera2d { top_left: -margin, size: tank_size + margin * 2 }

pub fn center_of(at: Spot) -> Vec2 {
  vec2(F32(column_of(at) + 1) * column_width, F32(depth_of(at) + 1) / 2)
}

// The cell that covers a place, which is none outside the tank.
pub fn spot_at(place: Vec2) -> Spot? {
  left = floor(place.x / column_width - 1)
  (a, b) = (nearest_in_column(left, place), nearest_in_column(left + 1, place))
  (column, row, _) = if a.2 < b.2 { a } else { b }
  if not (0 <= column < columns and 0 <= row < rows) { return none }
  spot(column.to_int_clamped(0, columns - 1), row.to_int_clamped(0, rows - 1))
}

// Gives the column, the row, and the square of the distance to that cell's center.
fn nearest_in_column(column: F32, place: Vec2) -> (F32, F32, F32) {
  drop = column / 2 - floor(column / 2)
  row = floor(place.y - drop)
  (column, row, (place - vec2((column + 1) * column_width, row + drop + 0.5)).length_squared())
}

// How far an offset from a cell's center is on the way to its edge, which is at 0.5.
pub fn hexagon_radius(offset: Vec2) -> F32 {
  max(abs(offset.y), abs(offset.x) * column_width + abs(offset.y) / 2)
}

// The way from a cell's center to that of the neighbor which an offset is nearest to.
pub fn toward_neighbor(offset: Vec2) -> Vec2 {
  up_or_down: F32 = if offset.y < 0 { -1 } else { 1 }
  if hexagon_radius(offset) == abs(offset.y) { return vec2(0, up_or_down) }
  vec2(if offset.x < 0 { -column_width } else { column_width }, up_or_down / 2)
}
