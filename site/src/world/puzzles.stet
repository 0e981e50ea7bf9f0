// The scenes that set a task. Each starts with its taps shut, so that there's time to draw.
import ../rules/honeycomb { spot }
import ./building { add_tap, factored }
import ./jars { stand_jar }
import ./world { World }

const supply = 900

// Taps and jars are each given as a column and a number.
pub fn set_puzzle(edit world: World, taps: [(Int, Int)], jars: [(Int, Int)]) {
  world.are_taps_open = false
  for (column, value) in taps { add_tap(edit world, spot(column, 6), [value], supply) }
  for (column, value) in jars {
    refusal = stand_jar(edit world.jars, edit world.tank, column, factored(value))
    if refusal is not none { panic("a puzzle can't have a jar at column {column}") }
  }
}
