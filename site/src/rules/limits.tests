import ./digits { parse_pour, written }

test "a cell can gather just those powers of a prime that can be poured" {
  for prime in 0..prime_count {
    var number = Number { powers: [0; prime_count] }
    for _ in 1..=25 {
      number.powers[prime] += 1
      expect could_gather(number) == (parse_pour(written(number)) is not none)
      expect is_pourable(number) == could_gather(number)
    }
  }
}
