// The scenes that set a task. Each starts with its taps shut, so that there's time to draw.
import ../rules/honeycomb { rows, spot }
import ./building { factored, hang_tap, lay }
import ./jars { Jar }
import ./world { World }

const supply = 900
const jar_top = 46

// Taps and jars are each given as a column and a number.
pub fn set_puzzle(edit world: World, taps: [(Int, Int)], jars: [(Int, Int)]) {
  world.are_taps_open = false
  for (column, value) in taps { hang_tap(edit world, spot(column, 6), [value], supply) }
  for (column, value) in jars {
    jar = Jar { left: column - 8, right: column + 8, top: jar_top, wanted: factored(value) }
    lay(edit world, spot(jar.left, jar_top), :down, rows, [])
    lay(edit world, spot(jar.right, jar_top), :down, rows, [])
    world.jars.push(jar)
  }
}
