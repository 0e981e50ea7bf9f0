// A list of cells in short, since most cells are like the one before.
import ../rules/honeycomb { cell_count }

type Length = Int where 1 <= it <= cell_count

pub data Run<T> { item: T, length: Length }

pub fn runs_of<T: Copy + Equal>(cells: [T]) -> List<Run<T>> {
  require cells.size == cell_count

  var runs = List<Run<T>>()
  for cell in cells {
    if runs.last() is some(last) and last.item == cell {
      runs[runs.size - 1].length += 1
    } else {
      runs.push(Run { item: cell, length: 1 })
    }
  }

  runs
}

// It's none unless the runs just fill the tank.
pub fn cells_of<T: Copy + Equal>(runs: [Run<T>]) -> List<T>? {
  var cells = List<T>()
  for run in runs {
    if run.length > cell_count - cells.size { return none }
    cells.grow_by(run.length, run.item)
  }

  if cells.size == cell_count { cells } else { none }
}
