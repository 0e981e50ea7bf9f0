// Helpers for making and running a tank, with no page.
import random
import shading { Vec2 }
import ../rules/honeycomb { Column, Row, Spot, spot }
import ../rules/number { Number }
import ../rules/primes { PrimeSet }
import ../rules/tank { Tank }
import ../world/geometry { center_of }
import ../world/tools { Brush, Tool }
import ../world/world { World }

pub fn number(value: Int) -> Number { Number.of(value) else panic("can't pour {value}") }

pub fn place(column: Column, row: Row) -> Vec2 { center_of(spot(column, row)) }

pub fn brush(tool: Tool, value: Int = 6, passes: [Int] = [2]) -> Brush {
  Brush { tool, number: number(value), passes: PrimeSet.of(passes) }
}

pub fn value_at(tank: Tank, at: Spot) -> Int {
  Int(tank.numbers[at].value().to_u64() else panic("the number at {at} is too large"))
}

pub fn settle(edit tank: Tank) {
  var rng = random.new(1), steps = 0
  while tank.step(edit rng) {
    steps += 1
    expect steps < 5000
  }
}

pub fn run_until_still(edit world: World) {
  for _ in 0..10_000 {
    world.step()
    if world.is_still { return }
  }

  panic("the world never came to rest")
}
