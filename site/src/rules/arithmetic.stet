// The code only ever compares powers of primes. These proofs tie that to ordinary arithmetic, on
// whole numbers of any size. None of this runs.
import ./coprime { Weights, are_coprime, are_coprime_to_power, are_coprime_to_product }
import ./number { Number }
import ./primes { Prime, prime_count, primes }

// The first few primes, each raised to its power, multiplied together.
pub spec fn multiplied_out(powers: [Int]) -> Int {
  claim result >= 1

  if powers.is_empty() or powers.size > prime_count { return 1 }
  last = powers.size - 1
  multiplied_out(powers[..last]) * primes[last].power(powers[last])
}

pub spec fn powers_of(number: Number) -> [Int] { number.powers.map(power => Int(power)) }

pub spec fn value_of(number: Number) -> Int { multiplied_out(powers_of(number)) }

// Adding powers multiplies numbers.
pub proof fn powers_add(a: [Int], b: [Int], sum: [Int]) {
  require a.size == b.size == sum.size, sum.size <= prime_count
  require every k in 0..a.size { a[k] >= 0 and b[k] >= 0 and sum[k] == a[k] + b[k] }
  claim multiplied_out(sum) == multiplied_out(a) * multiplied_out(b)

  if a.is_empty() { return }
  last = a.size - 1
  powers_add(a[..last], b[..last], sum[..last])
  power_of_sum(primes[last], a[last], b[last])
}

// Multiplying out only some of the factors gives no more than the whole.
pub proof fn part_is_no_larger(powers: [Int], prime: Prime, power: Int) {
  require prime < powers.size <= prime_count and 0 <= power <= powers[prime]
  claim multiplied_out(powers[..prime]) * primes[prime].power(power) <= multiplied_out(powers)

  last = powers.size - 1
  if prime < last {
    part_is_no_larger(powers[..last], prime, power)
  } else {
    power_grows_with_exponent(primes[prime], power, powers[prime])
  }
}

// ## The tank's product

pub spec fn product_of(numbers: [Number]) -> Int {
  last = numbers.last() else return 1
  product_of(numbers[..numbers.size - 1]) * value_of(last)
}

pub spec fn count_of(prime: Prime, numbers: [Number]) -> Int {
  numbers.sum(number => Int(number.powers[prime]))
}

// The counts of the prime factors are the product's factorization.
pub proof fn counts_give_product(counts: [Int], numbers: [Number]) {
  require counts.size == prime_count
  require every prime: Prime { counts[prime] == count_of(prime, numbers) }
  claim product_of(numbers) == multiplied_out(counts)

  if numbers.last() is some(last) {
    rest = numbers[..numbers.size - 1]
    rest_counts = range_list(0, prime_count).map(k => counts[k] - last.powers[k])
    counts_give_product(rest_counts, rest)
    powers_add(rest_counts, powers_of(last), counts)
  } else {
    no_powers_give_one(counts)
  }
}

proof fn no_powers_give_one(powers: [Int]) {
  require every power in powers { power == 0 }
  claim multiplied_out(powers) == 1
}

// ## The greatest common divisor

// `divisor` divides both numbers, and is a sum of multiples of them. So anything else that divides
// both also divides it.
pub spec fn is_gcd(divisor: Int, a: Int, b: Int) -> Bool {
  divisor >= 1
    and a % divisor == 0
    and b % divisor == 0
    and any weights: Weights { weights.first * a + weights.second * b == divisor }
}

pub spec fn are_gcd_and_lcm(divisor: Number, multiple: Number, a: Number, b: Number) -> Bool {
  is_gcd(value_of(divisor), value_of(a), value_of(b))
    and value_of(divisor) * value_of(multiple) == value_of(a) * value_of(b)
}

pub proof fn sorted_powers_give_gcd_and_lcm(low: Number, high: Number, a: Number, b: Number) {
  require every prime: Prime {
    low.powers[prime] == min(a.powers[prime], b.powers[prime])
      and high.powers[prime] == max(a.powers[prime], b.powers[prime])
  }

  claim are_gcd_and_lcm(low, high, a, b)

  // What each has to spare, beyond their common factors, shares no prime with the other's.
  spare_a = range_list(0, prime_count).map(k => a.powers[k] - low.powers[k])
  spare_b = range_list(0, prime_count).map(k => b.powers[k] - low.powers[k])
  powers_add(powers_of(low), spare_a, powers_of(a))
  powers_add(powers_of(low), spare_b, powers_of(b))
  powers_add(powers_of(a), spare_b, powers_of(high))
  prove every k in 0..prime_count {
    if spare_a[k] > 0 { are_coprime(primes[k], multiplied_out(spare_b)) }
  } by {
    prove every j in 0..prime_count {
      if j != k { are_coprime(primes[j], primes[k]) }
    } by {
      coprime.primes_are_coprime(j, k)
    }

    coprime_to_each_prime(spare_b, primes[k])
  }

  // So the two spare parts are coprime, and the common part is all that the numbers share.
  coprime_to_each_prime(spare_a, multiplied_out(spare_b))
  common_factor_is_gcd(value_of(low), multiplied_out(spare_a), multiplied_out(spare_b))
}

pub proof fn coprime_to_each_prime(powers: [Int], other: Int) {
  require powers.size <= prime_count
  require every k in 0..powers.size {
    if powers[k] > 0 { are_coprime(primes[k], other) }
  }

  claim are_coprime(multiplied_out(powers), other) and are_coprime(other, multiplied_out(powers))

  if powers.is_empty() {
    are_coprime_to_power(1, 0, other)
  } else {
    last = powers.size - 1
    coprime_to_each_prime(powers[..last], other)

    // The last prime's power is coprime to it too, and so then is the whole product.
    are_coprime_to_power(primes[last], powers[last], other)
    are_coprime_to_product(multiplied_out(powers[..last]), primes[last].power(powers[last]), other)
  }

  coprime.either_way_round(multiplied_out(powers), other)
}

proof fn common_factor_is_gcd(common: Int, a: Int, b: Int) {
  require common >= 1 and a >= 1 and b >= 1 and are_coprime(a, b)
  claim is_gcd(common, common * a, common * b)
}
