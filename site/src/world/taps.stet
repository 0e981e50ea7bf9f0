// A tap pours a list of numbers into one cell, a batch of each in turn, until it runs dry.
import ../rules/honeycomb { Spot }
import ../rules/number { Number }
import ../rules/tank { Tank }

pub type Tap { pub readonly at: Spot, numbers: List<Number>, batch: Size, poured: Size = 0 }
  where batch >= 1

// `batch` is how many cells it fills with each number.
pub fn Tap.new(at: Spot, take numbers: List<Number>, batch: Size) -> Tap {
  require batch >= 1

  Tap { at, numbers, batch }
}

// The number that comes next, which is none once it's dry.
pub fn Tap.number(self) -> Number? { @numbers.get(@poured / @batch) }

// The share of its supply that's left, from 0.0 to 1.0.
pub fn Tap.fullness(self) -> F32 { 1 - F32(@poured) / F32(max(@numbers.size * @batch, 1)) }

// A tap that's buried waits, and loses nothing. Returns whether it poured.
pub fn Tap.drip(edit self, edit tank: Tank) -> Bool {
  number = @number() else return false
  if not tank.is_clear(@at) { return false }
  tank.pour(@at, number)
  @poured += 1
  true
}
