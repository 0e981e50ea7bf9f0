import ./primes { all_primes, no_primes }

// The values that two cells hold after they meet.
fn after_trade(above: Int, below: Int, open: PrimeSet) -> (Text, Text) {
  var upper = Number.of(above) else panic("can't pour {above}")
  var lower = Number.of(below) else panic("can't pour {below}")
  _ = trade(edit upper, edit lower, open)
  ("{upper.value()}", "{lower.value()}")
}

test "any two numbers up to 100 trade to their gcd and their lcm" {
  for above in 1..=100 {
    for below in 1..=100 {
      gcd = above.gcd(below)
      expect after_trade(above, below, all_primes) == ("{gcd}", "{above * below / gcd}")
    }
  }
}

test "each number up to 20,000 is factored exactly, or else has a prime factor over 100" {
  for value in 1..=20_000 {
    if Number.of(value) is some(number) {
      expect number.value().to_u64() == u64(value)
    } else {
      expect any divisor in 101..=value {
        value % divisor == 0 and primes.all(prime => divisor % prime != 0)
      }
    }
  }
}

test "only the open primes are traded" {
  expect after_trade(60, 1, PrimeSet.of([2, 5])) == ("3", "20")
  expect after_trade(60, 1, no_primes) == ("60", "1")
}

test "a number with a prime factor over 100 is refused, and so is one below 1" {
  for value in [101, 202, 9973, 0, -6] { expect Number.of(value) is none }
}

test "a value can be far too large for 64 bits" {
  expect "{Number { powers: [1; prime_count] }.value()}" == "2305567963945518424753102147331756070"
}

test "the largest values are factored, with the highest powers that there can be" {
  expect Number.of(1 << 62)?.powers[0] == 62 and Number.of(3.pow(39))?.powers[1] == 39
  expect Number.of(97.pow(9))?.powers[24] == 9 and Number.of(Int.max_value()) is none
}
