// Why trial division factors a number, and why there's only one answer. None of this runs.
import big
import ./arithmetic { multiplied_out, powers_of, value_of }
import ./coprime { Weights, are_coprime }
import ./number { Number }
import ./primes { Prime, prime_count, primes }

// Raising one power by 1 multiplies the value by its prime.
pub proof fn one_more_factor(before: Number, after: Number, raised: Prime) {
  require every prime: Prime {
    after.powers[prime] == before.powers[prime] + (if prime == raised { 1 } else { 0 })
  }

  claim value_of(after) == value_of(before) * primes[raised]

  one_more_power(powers_of(before), powers_of(after), raised)
}

proof fn one_more_power(before: [Int], after: [Int], raised: Prime) {
  require raised < before.size == after.size, after.size <= prime_count
  require every k in 0..before.size {
    before[k] >= 0 and after[k] == before[k] + (if k == raised { 1 } else { 0 })
  }

  claim multiplied_out(after) == multiplied_out(before) * primes[raised]

  last = before.size - 1
  if raised < last {
    one_more_power(before[..last], after[..last], raised)
  } else {
    prove before[..last] == after[..last]
  }
}

// If trial division leaves something over, then no powers of the primes give that value.
pub proof fn leftover_rules_out(value: Int, found: Int, rest: Int) {
  require rest > 1 and value == found * rest
  require every prime: Prime { rest % primes[prime] != 0 }
  claim every number: Number { value_of(number) != value } by {
    prove every prime: Prime { are_coprime(primes[prime], rest) } by {
      coprime.coprime_unless_multiple(prime, rest)
    }

    arithmetic.coprime_to_each_prime(powers_of(number), rest)
    coprime.multiples_are_not_coprime(found, rest)
  }
}

// Two numbers with the same value have the same factors. So "equal numbers" and "the count of a
// prime factor" mean in the code what they do in arithmetic.
pub proof fn factors_are_unique(a: Number, b: Number) {
  require value_of(a) == value_of(b)
  claim a == b

  powers_are_unique(powers_of(a), powers_of(b))
}

proof fn powers_are_unique(a: [Int], b: [Int]) {
  require a.size == b.size <= prime_count and multiplied_out(a) == multiplied_out(b)
  require every k in 0..a.size { a[k] >= 0 and b[k] >= 0 }
  claim a == b

  if a.is_empty() { return }
  last = a.size - 1
  last_power_is_no_larger(a, b)
  last_power_is_no_larger(b, a)
  power_grows_with_exponent(primes[last], 0, a[last])
  powers_are_unique(a[..last], b[..last])
}

// Any more of the last prime in `a` would have to divide the other primes' part of `b`.
proof fn last_power_is_no_larger(a: [Int], b: [Int]) {
  require 1 <= a.size <= prime_count and a.size == b.size
  require multiplied_out(a) == multiplied_out(b)
  require b[b.size - 1] >= 0
  claim a[a.size - 1] <= b[b.size - 1]

  last = a.size - 1
  if a[last] <= b[last] { return }
  (prime, extra) = (primes[last], a[last] - b[last] - 1)
  power_of_sum(prime, b[last], extra + 1)
  power_grows_with_exponent(prime, 0, b[last])
  prove multiplied_out(b[..last]) == multiplied_out(a[..last]) * prime.power(extra) * prime
  prove every k in 0..last { are_coprime(primes[k], prime) } by {
    coprime.primes_are_coprime(k, last)
  }

  arithmetic.coprime_to_each_prime(b[..last], prime)
  coprime.multiples_are_not_coprime(multiplied_out(a[..last]) * prime.power(extra), prime)
}

// The big integers' claims have their own word for a power.
pub proof fn big_power_is_power(base: Int, power: Int) {
  require power >= 0
  claim big.power(base, power) == base.power(power)
}
