// How a cell's number looks. It's a hexagon in the number's tint, with a bead in its middle that
// has a slice for each prime factor.
import shading { Rgb, Vec2, black, exp, fract, gray, ln, mix }
import ../rules/number { Number }
import ../rules/primes { Prime, prime_count, primes }
import ../world/geometry { hexagon_radius }
import ./palette { color_of, tint_of }
import ./shapes { coverage, turn_of }

// What the picture keeps for each cell, so that its pixels needn't each work it out.
pub data Tile {
  grain: F32,  // This is a random amount of extra light.
  factor_count: F32 = 0,
  logarithm: F32 = 0,  // Two tiles are in the same stratum if this is the same.
  tint: Rgb = black,
  flash: F32 = 0,     // This fades from 1.0 after a trade.
  wake: Rgb = black,  // This fades from the tint of whatever was here last.
}

// `seconds` is the time since it was last shown.
pub fn Tile.show(edit self, number: Number, seconds: F32) {
  var count: F32 = 0, logarithm: F32 = 0
  for prime in 0..prime_count {
    count += F32(number.powers[prime])
    logarithm += F32(number.powers[prime]) * ln(F32(i32(primes[prime])))
  }

  @flash = if logarithm > @logarithm { 1 } else { @flash * exp(seconds * -9) }
  (@factor_count, @logarithm, @tint) = (count, logarithm, tint_of(number))
  @wake = if count > 0 { @tint } else { @wake * exp(seconds * -9) }
}

// The light that it casts into the water.
pub fn Tile.glow(self) -> Rgb { @wake * (0.22 + @flash * 0.55) }

// `offset` is from the cell's center, `beyond` is the tile over its nearest edge, and `blur` is the
// size of a pixel.
pub fn Tile.color_over(
  self,
  water: Rgb,
  number: Number,
  offset: Vec2,
  beyond: Tile,
  blur: F32,
) -> Rgb {
  radius = hexagon_radius(offset)
  middle = coverage(radius - 0.42, blur)
  if @factor_count == 0 {
    return water * mix(1.22, 1, middle) + @wake * (0.22 * coverage(radius - 0.3, 0.3))
  }

  bead = color_of(factor_at(number, turn_of(offset) * @factor_count))
  body = @tint * (0.7 - offset.y * 0.3 + @grain * 0.16 + @flash * 0.45)
  face = body.mix(bead, coverage(offset.length() - 0.21, blur) * 0.9)

  // A stratum is lit along its top, and shaded along its bottom.
  if beyond.logarithm == @logarithm { return face * mix(0.78, 1, middle) }
  (if offset.y < 0 { @tint * 1.3 + gray(0.16) } else { @tint * 0.2 }).mix(face, middle)
}

// Under the lens, the factors go round the edge, and leave a dark middle for the number.
pub fn Tile.close_up(self, water: Rgb, number: Number, offset: Vec2, blur: F32) -> Rgb {
  radius = hexagon_radius(offset)
  if @factor_count == 0 { return water * mix(2.2, 1, coverage(radius - 0.48, blur)) }

  slice = turn_of(offset) * @factor_count
  from_cut = (0.5 - (fract(slice) - 0.5).abs()) / @factor_count * 6.3 * offset.length()
  cut = if @factor_count > 1 { coverage(from_cut - 0.012, blur) } else { 0 }
  ring = coverage((radius - 0.4).abs() - 0.065, blur) * (1 - cut)
  (@tint * mix(0.02, 0.16, coverage(radius - 0.4, blur))).mix(
    color_of(factor_at(number, slice)),
    ring,
  )
}

// Goes through the factors from the smallest up, so for 12 it gives 2 until 2.0, and then 3.
fn factor_at(number: Number, slice: F32) -> Prime {
  var passed: F32 = 0
  for prime in 0..prime_count {
    passed += F32(number.powers[prime])
    if slice < passed { return prime }
  }

  0
}
