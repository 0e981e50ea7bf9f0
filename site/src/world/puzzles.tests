import ../helpers/tanks { brush, number, place }
import ../rules/primes { PrimeSet }
import ./jars { Jar }
import ./scenes { Scene }

// Draws as a person would, from one column and row to another.
fn draw(edit world: World, passes: [Int], from: (Int, Int), to: (Int, Int)) {
  brush(:sieve, passes: passes).stroke(edit world, place(from.0, from.1), place(to.0, to.1))
}

fn is_solved_by_pouring(edit world: World) -> Bool {
  world.are_taps_open = true
  while not world.is_solved {
    world.step()
    if world.is_still { return false }
  }

  true
}

test "no puzzle solves itself" {
  set_time_limit(120s)
  var world = each(Scene.all.filter(scene => scene.is_puzzle)).build()
  expect not is_solved_by_pouring(edit world)
}

test "a sieve for 3s fills the first jar" {
  var world = Scene.threes.build()
  draw(edit world, [3], (50, 14), (80, 29))
  expect is_solved_by_pouring(edit world)
}

test "a sieve for two primes parts 210" {
  var world = Scene.two_jars.build()
  draw(edit world, [2, 5], (32, 12), (70, 31))
  expect is_solved_by_pouring(edit world)
}

test "two ramps that drop the 2s make 15" {
  var world = Scene.fifteen.build()
  draw(edit world, [2], (18, 12), (36, 21))
  draw(edit world, [], (36, 21), (52, 29))
  draw(edit world, [2], (94, 12), (76, 21))
  draw(edit world, [], (76, 21), (60, 29))
  expect is_solved_by_pouring(edit world)
}

test "36 is made from a 4 and a 9, with the 8s kept out" {
  var world = Scene.square.build()
  draw(edit world, [], (46, 0), (46, 14))
  draw(edit world, [], (46, 14), (66, 14))
  draw(edit world, [], (66, 0), (66, 14))
  draw(edit world, [5], (18, 12), (36, 21))
  draw(edit world, [], (36, 21), (52, 29))
  draw(edit world, [7], (94, 12), (76, 21))
  draw(edit world, [], (76, 21), (60, 29))
  expect is_solved_by_pouring(edit world)
}

// Fills a jar from its rim down, and holds each number in place with a wall.
fn fill_jar(edit world: World, jar: Jar, value: Int, cells: Int) {
  for k in 0..cells {
    at = spot(jar.left + 1 + k % 15, jar.top + k / 15)
    world.tank.pour(at, number(value))
    world.tank.set_sieve(at, PrimeSet.of([]))
  }
}

fn is_solved_with(first: (Int, Int), second: (Int, Int)) -> Bool {
  var world = Scene.two_jars.build()
  for k, (value, cells) in [first, second] {
    fill_jar(edit world, copy world.jars[k], value, cells)
  }

  world.step()
  world.is_solved
}

test "a puzzle is solved just when every jar has 150 cells of exactly its own number" {
  expect is_solved_with((10, 150), (21, 150))
  expect not is_solved_with((10, 149), (21, 150)) and not is_solved_with((10, 150), (21, 149))
  expect not is_solved_with((20, 150), (21, 150)) and not is_solved_with((21, 150), (10, 150))
}
