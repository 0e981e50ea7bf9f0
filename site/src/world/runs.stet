// A list of cells in short, since most cells are like the one before.
import ../rules/honeycomb { cell_count }

type Length = Int where 1 <= it <= cell_count

pub data Run<T> { item: T, length: Length }

// The cells that some runs stand for.
pub spec fn spread<T: Copy + Equal>(runs: [Run<T>]) -> [T] {
  runs.flat_map(run => range_list(0, run.length).map(_ => run.item))
}

pub fn runs_of<T: Copy + Equal>(cells: [T]) -> List<Run<T>> {
  require cells.size == cell_count
  claim spread(result) == cells

  var runs = List<Run<T>>()
  var start = 0
  while start < cells.size {
    // The runs so far are the cells so far.
    invariant 0 <= start <= cells.size and spread(runs) == cells[..start]

    var end = start + 1
    while end < cells.size and cells[end] == cells[start] { end += 1 }
    runs.push(Run { item: cells[start], length: end - start })
    start = end
  }

  runs
}

// It's none unless the runs just fill the tank.
pub fn cells_of<T: Copy + Equal>(runs: [Run<T>]) -> List<T>? {
  claim (result is none) == (spread(runs).size != cell_count)
  claim if result is some(cells) { cells == spread(runs) }

  var cells = List<T>()
  for run in runs {
    if run.length > cell_count - cells.size { return none }
    cells.grow_by(run.length, run.item)
  }

  if cells.size == cell_count { cells } else { none }
}
