// Whole numbers, kept as their prime factors, and the trade that two of them make when they meet.
import big
import ./arithmetic { are_gcd_and_lcm, multiplied_out, powers_of, value_of }
import ./factoring
import ./primes { Prime, PrimeSet, prime_count, primes }

// `powers` says how many times each prime divides the number. Kept this way, a least common
// multiple can't overflow, however large it gets.
pub data Number { powers: [u8; prime_count] }

// In a link, it's its powers without the zeros at their end, since most numbers have small factors.
pub Number is StandIn {
  is_lossless = true

  fn stand_in(self) -> List<u8> {
    size = (@powers.find_last_where(power => power != 0) else -1) + 1
    copy @powers[..size]
  }

  fn from_stand_in(take powers: List<u8>) -> Number? {
    if powers.size > prime_count { return none }
    var number = one
    for prime, power in powers { number.powers[prime] = power }
    number
  }
}

// Clear water, which has no factors.
pub const one = Number { powers: [0; prime_count] }

// It's none if the value is below 1, or has a prime factor over 100.
pub fn Number.of(value: Int) -> Number? {
  claim terminates
  claim if result is some(number) { value_of(number) == value }
  claim if result is none {
    every number: Number { value_of(number) != value }
  }

  if value < 1 { return none }
  var number = one, rest = value
  for prime in 0..prime_count {
    invariant rest >= 1 and value_of(number) * rest == value

    while rest % primes[prime] == 0 {
      invariant rest >= 1 and value_of(number) * rest == value
      invariant every done in 0..prime { rest % primes[done] != 0 }

      spec before = number
      rest /= primes[prime]
      number.powers[prime] += 1
      proof factoring.one_more_factor(before, number, prime)
    }
  }

  if rest == 1 { return number }
  proof factoring.leftover_rules_out(value, value_of(number), rest)
  none
}

// This is much quicker in a browser than `== one`, and each step asks it of every cell.
pub fn Number.is_one(self) -> Bool {
  claim result == (self == one)

  for prime in 0..prime_count {
    if @powers[prime] != 0 { return false }
  }

  true
}

pub fn Number.value(self) -> big.Nat {
  claim result.value() == value_of(self)

  var product = big.Nat.from_u64(1)
  for prime in 0..prime_count {
    // So far it has multiplied out the smaller primes.
    invariant product.value() == multiplied_out(powers_of(self)[..prime])

    if @powers[prime] == 0 { continue }
    proof factoring.big_power_is_power(primes[prime], @powers[prime])
    product = product.mul(big.Nat.from_u64(u64(primes[prime])).pow(@powers[prime]))
  }

  product
}

pub fn Number.times(self, other: Number) -> Number {
  proved require every prime: Prime { Int(@powers[prime]) + other.powers[prime] <= u8.max_value() }
  claim every prime: Prime { result.powers[prime] == @powers[prime] + other.powers[prime] }
  claim value_of(result) == value_of(self) * value_of(other) by {
    arithmetic.powers_add(powers_of(self), powers_of(other), powers_of(result))
  }

  var product = self
  for prime in 0..prime_count { product.powers[prime] += other.powers[prime] }
  product
}

// Of the primes that are `open`, the upper number keeps the smaller power and the lower one takes
// the larger. When all are open, that leaves their greatest common divisor above and their least
// common multiple below. Returns whether anything moved.
pub fn trade(edit upper: Number, edit lower: Number, open: PrimeSet) -> Bool {
  claim every prime: Prime {
    (above, below) = (old upper.powers[prime], old lower.powers[prime])
    if open.has(prime) {
      upper.powers[prime] == min(above, below) and lower.powers[prime] == max(above, below)
    } else {
      upper.powers[prime] == above and lower.powers[prime] == below
    }
  }

  claim if every prime: Prime { open.has(prime) } {
    are_gcd_and_lcm(upper, lower, old upper, old lower)
  } by {
    arithmetic.sorted_powers_give_gcd_and_lcm(upper, lower, old upper, old lower)
  }

  claim result == (upper != old upper)

  // Equal numbers never change each other.
  claim if old upper == old lower { upper == old upper and lower == old lower }

  var has_moved = false
  for prime in 0..prime_count {
    if upper.powers[prime] > lower.powers[prime] and open.has(prime) {
      swap(edit upper.powers[prime], edit lower.powers[prime])
      has_moved = true
    }
  }

  has_moved
}

// What a trade would leave in the upper cell and in the lower.
pub fn traded(take upper: Number, take lower: Number, open: PrimeSet) -> (Number, Number) {
  _ = trade(edit upper, edit lower, open)
  (upper, lower)
}
