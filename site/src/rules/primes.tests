test "the list has exactly the primes below 100" {
  is_prime = List.filled_by(100, n => n >= 2 and (every d in 2..n { n % d != 0 }))
  for n in 0..100 { expect primes.has(n) == is_prime[n] }
}

test "a set lists its primes in order, and ignores other values" {
  expect PrimeSet.of([97, 4, 2, 7]).list().map(prime => primes[prime]) == [2, 7, 97]
  expect no_primes.list().is_empty()
  expect all_primes.list().size == 25
}
