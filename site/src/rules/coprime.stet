// Lemmas about numbers that share no factor. None of this runs.
import ./primes { Prime, prime_count, primes }

pub spec data Weights { first: Int, second: Int }

// By Bézout's identity, two numbers share no factor just when multiples of them add up to 1.
pub spec fn are_coprime(a: Int, b: Int) -> Bool {
  any weights: Weights { weights.first * a + weights.second * b == 1 }
}

proof fn shown_by(weights: Weights, a: Int, b: Int) {
  require weights.first * a + weights.second * b == 1
  claim are_coprime(a, b)
}

pub proof fn either_way_round(a: Int, b: Int) {
  require are_coprime(a, b)
  claim are_coprime(b, a)

  prove every w: Weights {
    if w.first * a + w.second * b == 1 { are_coprime(b, a) }
  } by {
    shown_by(Weights { first: w.second, second: w.first }, b, a)
  }
}

pub proof fn are_coprime_to_product(a: Int, b: Int, other: Int) {
  require are_coprime(a, other) and are_coprime(b, other)
  claim are_coprime(a * b, other)

  // Multiplying the two identities together gives the one that's needed.
  prove every v: Weights {
    every w: Weights {
      if v.first * a + v.second * other == 1 and w.first * b + w.second * other == 1 {
        are_coprime(a * b, other)
      }
    }
  } by {
    second = v.second + v.first * a * w.second
    shown_by(Weights { first: v.first * w.first, second }, a * b, other)
  }
}

pub proof fn are_coprime_to_power(base: Int, power: Int, other: Int) {
  require power <= 0 or are_coprime(base, other)
  decreases power
  claim are_coprime(base.power(power), other)

  if power <= 0 {
    shown_by(Weights { first: 1, second: 0 }, 1, other)
  } else {
    are_coprime_to_power(base, power - 1, other)
    are_coprime_to_product(base, base.power(power - 1), other)
  }
}

pub proof fn multiples_are_not_coprime(times: Int, divisor: Int) {
  require divisor > 1
  claim not are_coprime(times * divisor, divisor)
}

// For each prime and each remainder, the build finds a multiple of the remainder that's 1 more than
// a multiple of the prime.
const inverses: List<List<Int>> =
  primes.map(prime => List.filled_by(prime, remainder => inverse(remainder, prime)))

fn inverse(a: Int, modulus: Int) -> Int {
  for k in 1..modulus {
    if k * a % modulus == 1 { return k }
  }

  0
}

pub proof fn coprime_unless_multiple(prime: Prime, other: Int) {
  require other >= 0 and other % primes[prime] != 0
  claim are_coprime(primes[prime], other)

  (modulus, remainder) = (primes[prime], other % primes[prime])
  k = inverses[prime][remainder]
  prove k * remainder % modulus == 1
  first = -(k * remainder / modulus) - k * (other / modulus)
  shown_by(Weights { first, second: k }, modulus, other)
}

pub proof fn primes_are_coprime(a: Prime, b: Prime) {
  require a != b
  claim are_coprime(primes[a], primes[b])

  coprime_unless_multiple(a, primes[b])
}
