// The primes that the tank knows, which are all those below 100, and sets of them.
import bytes { Bytes }

pub const prime_count = 25

// A prime's place in `primes`, so that 0 stands for 2, and 24 for 97.
pub type Prime = Int where 0 <= it < prime_count

pub const primes: [Int; prime_count] = [
  2, 3, 5, 7, 11, 13, 17, 19, 23, 29, 31, 37, 41, 43, 47, 53, 59, 61, 67, 71, 73, 79, 83, 89, 97,
]

pub type PrimeSet { bits: u32 } where bits < 1 << prime_count
pub PrimeSet is Bytes

pub const no_primes = PrimeSet { bits: 0 }
pub const all_primes = PrimeSet { bits: (1 << prime_count) - 1 }

// Open water passes every prime, and a wall passes none.
claim every prime: Prime { all_primes.has(prime) and not no_primes.has(prime) }

// The set of those values that are primes below 100.
pub fn PrimeSet.of(values: [Int]) -> PrimeSet {
  claim every prime: Prime { result.has(prime) == values.has(primes[prime]) }

  var set = no_primes
  for prime in 0..prime_count {
    if values.has(primes[prime]) { set.toggle(prime) }
  }

  set
}

pub fn PrimeSet.has(self, prime: Prime) -> Bool { (@bits >> prime) & 1 == 1 }

pub fn PrimeSet.toggle(edit self, prime: Prime) {
  claim every other: Prime { @has(other) == ((old self).has(other) != (other == prime)) }

  @bits ^= u32(1) << prime
}

pub fn PrimeSet.shared_with(self, other: PrimeSet) -> PrimeSet {
  claim every prime: Prime { result.has(prime) == (@has(prime) and other.has(prime)) }

  PrimeSet { bits: @bits & other.bits }
}

// Its members, from the smallest up.
pub fn PrimeSet.list(self) -> List<Prime> {
  claim every prime: Prime { result.has(prime) == @has(prime) }
  claim every k in 1..result.size { result[k - 1] < result[k] }

  var members = List<Prime>()
  for prime in 0..prime_count {
    if @has(prime) { members.push(prime) }
  }

  members
}

// So a sieve that passes all the primes is just water, and one that passes none is a wall.
pub proof fn sets_are_their_members(a: PrimeSet, b: PrimeSet) {
  require every prime: Prime { a.has(prime) == b.has(prime) }
  claim a == b
}
