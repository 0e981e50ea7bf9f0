// Finds the strata, which are patches of neighbors that hold the same number, and a place to label
// each one.
import shading { Vec2 }
import ../rules/honeycomb { Spot, cell_count, neighbors }
import ../rules/number { Number }
import ./geometry { center_of }

// A stratum needs this many cells that aren't on its border, to have room for a label.
const least_inner_cells = 5

pub data Stratum { number: Number, size: Size, middle: Spot }

// The largest come first.
pub fn strata_of(numbers: [Number]) -> List<Stratum> {
  require numbers.size == cell_count

  var is_seen = List.filled(cell_count, false), strata = List<Stratum>()
  for start in 0..cell_count {
    if is_seen[start] or numbers[start].is_one() { continue }
    (size, inner) = explore(start, numbers, edit is_seen)
    if inner.size >= least_inner_cells and middle_of(inner) is some(middle) {
      strata.push(Stratum { number: numbers[start], size, middle })
    }
  }

  strata.sorted_by(stratum => -stratum.size)
}

// Marks one stratum as seen. Returns its size, and the cells that aren't on its border.
fn explore(start: Spot, numbers: [Number], edit is_seen: [Bool]) -> (Size, List<Spot>) {
  var waiting: List<Spot> = [start], inner = List<Spot>(), size: Size = 0
  is_seen[start] = true
  while waiting.pop() is some(at) {
    size += 1
    alike = neighbors(at).filter(next => numbers[next] == numbers[start])
    if alike.size == 6 { inner.push(at) }
    for next in alike {
      if not replace(edit is_seen[next], true) { waiting.push(next) }
    }
  }

  (size, inner)
}

// A bent stratum's center is outside it, so this takes the cell that's nearest to that.
fn middle_of(cells: [Spot]) -> Spot? {
  var sum = Vec2.zero()
  for at in cells { sum += center_of(at) }
  center = sum / F32(cells.size)
  cells.min_by(at => (center_of(at) - center).length_squared().to_int_clamped())
}
