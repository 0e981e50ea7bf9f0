// The tank, and the four streams that pour into it.
import random { Rng }
import ./honeycomb { spot }
import ./number { Number }
import ./tank { Tank }

pub type World { pub readonly tank: Tank, rng: Rng }

pub fn World.new() -> World { World { tank: Tank(), rng: random.new(1) } }

pub fn World.step(edit self) {
  for (column, value) in [(30, 12), (50, 45), (70, 14), (90, 10)] {
    if Number.of(value) is some(number) { @tank.pour(spot(column, 2), number) }
  }

  _ = @tank.step(edit @rng)
}
