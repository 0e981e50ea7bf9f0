import ../helpers/tanks { number }
import ../rules/primes { primes }

// The tints of a prime's powers in Oklab, as far as a cell can hold them.
fn tints_of_powers(prime: Prime) -> List<Vec3> {
  var tints = List<Vec3>(), value = primes[prime]
  while value <= 1_000_000 {
    tints.push(to_oklab(tint_of(number(value))))
    value *= primes[prime]
  }

  tints
}

// It's 1.0 if they have the same hue, and 0.996 if they're 5° apart.
fn likeness(a: Vec3, b: Vec3) -> F32 {
  vec2(a.y, a.z).normalize_or_zero().dot(vec2(b.y, b.z).normalize_or_zero())
}

test "a prime's powers have that prime's hue" {
  // 97 is white, and has no hue.
  prime = each(0..prime_count - 1)
  for tint in tints_of_powers(prime) { expect likeness(tint, to_oklab(color_of(prime))) > 0.996 }
}

test "8 and 16 are far in hue from 6 and 12" {
  (power, mixed) = (number(each(4, 8, 16)), number(each(6, 12, 24)))
  expect likeness(to_oklab(tint_of(power)), to_oklab(tint_of(mixed))) < 0.7
}

test "any two powers of a prime can be told apart, and the next one easily" {
  // An eye just notices a distance of 0.02.
  tints = tints_of_powers(each(0..prime_count))
  for k in 1..tints.size {
    expect (tints[k] - tints[k - 1]).length() > 0.05
    for earlier in tints[..k] { expect (tints[k] - earlier).length() > 0.02 }
  }
}
