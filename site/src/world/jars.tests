import ../helpers/tanks { number }
import ../rules/honeycomb { cell_count }
import ./world { World }

fn stand(edit world: World, middle: Column) -> JarRefusal? {
  stand_jar(edit world.jars, edit world.tank, middle, number(5))
}

fn walls_of(world: World) -> List<Spot> {
  List.filled_by(cell_count, at => Spot(at)).filter(at => world.tank.passes[at] == no_primes)
}

test "a jar at column 56 has walls in columns 48 and 64, from row 46 to the floor" {
  var world = World()
  expect stand(edit world, 56) is none
  expect walls_of(world)
    == List.filled_by(32, k => spot(if k % 2 == 0 { 48 } else { 64 }, 46 + k / 2))
}

test "a jar can't stick out of the tank, or share a column with another" {
  var world = World()
  expect stand(edit world, 56) is none
  expect stand(edit world, 7) == :sticks_out and stand(edit world, 104) == :sticks_out
  for middle in [40, 56, 72] { expect stand(edit world, middle) == :overlaps }
  expect world.jars.size == 1 and walls_of(world).size == 32

  for middle in [8, 39, 73, 103] { expect stand(edit world, middle) is none }
  for _ in 0..5 { remove_jar(edit world.jars, edit world.tank, 0) }
  expect world.jars.is_empty() and world.tank == Tank()
}

test "a jar's walls replace sieves and keep numbers, and a later sieve outlasts the jar" {
  var world = World()
  world.tank.pour(spot(48, 50), number(12))
  world.tank.set_sieve(spot(48, 51), PrimeSet.of([2]))
  before = copy world.tank
  expect stand(edit world, 56) is none
  expect world.tank.passes[spot(48, 50)] == no_primes
  expect world.tank.passes[spot(48, 51)] == no_primes
  expect world.tank.numbers == before.numbers and world.tank.counts == before.counts

  world.tank.set_sieve(spot(48, 51), PrimeSet.of([2]))
  remove_jar(edit world.jars, edit world.tank, 0)
  expect world.tank == before
}
