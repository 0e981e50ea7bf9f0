// How sieves and walls look. A sieve's cells are open rings, in the colors of the primes that it
// passes, and a wall's are solid slate.
import shading { Rgb, Vec2, gray, srgb }
import ../rules/primes { Prime, PrimeSet, no_primes, prime_count }
import ../world/geometry { hexagon_radius }
import ./palette { color_of }
import ./shapes { coverage, turn_of }

const slate = srgb(0x7784a6)

// `behind` is whatever shows through the mesh.
pub fn mesh_over(behind: Rgb, passes: PrimeSet, offset: Vec2, blur: F32) -> Rgb {
  radius = hexagon_radius(offset)
  if passes == no_primes {
    face = slate * (0.6 - offset.y * 0.6)
    return (slate * 0.25).mix(face, coverage(radius - 0.43, blur))
  }

  wire = color_of(prime_at(passes, turn_of(offset))) * (0.95 - offset.y * 0.5) + gray(0.08)
  socket = (behind * 0.03).mix(behind * 0.55, coverage(radius - 0.2, blur))
  socket.mix(wire, coverage((radius - 0.37).abs() - 0.065, blur))
}

// The ring is shared evenly among the primes.
fn prime_at(passes: PrimeSet, turn: F32) -> Prime {
  var count: F32 = 0
  for prime in 0..prime_count {
    if passes.has(prime) { count += 1 }
  }

  var passed: F32 = 0
  for prime in 0..prime_count {
    if passes.has(prime) { passed += 1 }
    if turn * count < passed { return prime }
  }

  0
}
