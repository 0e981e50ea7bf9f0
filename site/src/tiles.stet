// How a cell's number looks. It's a hexagon in the number's tint, with a bead in its middle that
// has a slice for each prime factor.
import math { tau }
import shading { Rgb, Vec2, black, fract, gray, ln, mix, smoothstep }
import ./geometry { hexagon_radius }
import ./number { Number }
import ./palette { color_of, tint_of }
import ./primes { Prime, prime_count, primes }

// What the picture keeps for each cell, so that its pixels needn't each work it out. Two tiles with
// the same `logarithm` are in the same stratum. `grain` is a random amount of extra light.
pub data Tile { grain: F32, factor_count: F32 = 0, logarithm: F32 = 0, tint: Rgb = black }

pub fn Tile.show(edit self, number: Number) {
  (@factor_count, @logarithm, @tint) = (0, 0, tint_of(number))
  for prime in 0..prime_count {
    @factor_count += F32(number.powers[prime])
    @logarithm += F32(number.powers[prime]) * ln(F32(i32(primes[prime])))
  }
}

// `offset` is from the cell's center, `beyond` is the tile over its nearest edge, and `blur` is the
// size of a pixel.
pub fn Tile.color_at(self, number: Number, offset: Vec2, beyond: Tile, blur: F32) -> Rgb {
  slice = fract(offset.x.atan2(-offset.y) / F32(tau)) * @factor_count
  bead = smoothstep(0.21 + blur / 2, 0.21 - blur / 2, offset.length())
  face = (@tint * (0.72 - offset.y * 0.3 + @grain * 0.14)).mix(
    color_of(factor_at(number, slice)),
    bead * 0.9,
  )

  // A stratum is lit along its top, and shaded along its bottom.
  edge = smoothstep(0.41 - blur / 2, 0.41 + blur / 2, hexagon_radius(offset))
  if beyond.logarithm == @logarithm { return face * mix(1, 0.8, edge) }
  face.mix(if offset.y < 0 { @tint * 1.3 + gray(0.1) } else { @tint * 0.2 }, edge)
}

// Goes through the factors from the smallest up, so for 12 it gives 2 until 2.0, and then 3.
fn factor_at(number: Number, slice: F32) -> Prime {
  var passed: F32 = 0
  for prime in 0..prime_count {
    passed += F32(number.powers[prime])
    if slice < passed { return prime }
  }

  0
}
