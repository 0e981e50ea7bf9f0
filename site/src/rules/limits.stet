// How large a number may be poured, and how much of each prime a cell may hold.
import ./arithmetic { value_of }
import ./number { Number }
import ./primes { Prime, prime_count, primes }

pub const largest_pour = 1_000_000

pub fn is_pourable(number: Number) -> Bool {
  claim result == (2 <= value_of(number) <= 1_000_000)

  number.value().to_u64() is some(value) and 2 <= value <= largest_pour
}

// For each prime, its highest power that can be poured.
pub const highest_powers: [u8; prime_count] = [
  19, 12, 8, 7, 5, 5, 4, 4, 4, 4, 4, 3, 3, 3, 3, 3, 3, 3, 3, 3, 3, 3, 3, 3, 3,
]

claim every prime: Prime {
  highest = primes[prime].power(highest_powers[prime])
  highest <= 1_000_000 < highest * primes[prime]
}

// A trade only swaps powers, and a drop stops at the highest. So no cell comes to have more of a
// prime than can be poured into one.
pub fn could_gather(number: Number) -> Bool {
  for prime in 0..prime_count {
    if number.powers[prime] > highest_powers[prime] { return false }
  }

  true
}
