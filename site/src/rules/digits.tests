import ./primes { primes }

// What's left of each number up to the limit, once every divisor up to 100 has been taken out.
fn leftovers(limit: Int) -> List<Int> {
  var left = List.filled_by(limit + 1, value => value)
  for divisor in 2..=100 {
    for value in divisor..=limit by divisor {
      while left[value] % divisor == 0 { left[value] /= divisor }
    }
  }

  left
}

test "all that can be poured reads back as it was typed, and all else is refused" {
  set_time_limit(120s)
  for value, left in leftovers(1_001_000) {
    typed = value.with_commas()
    can_pour = 2 <= value <= 1_000_000 and left == 1
    expect parse_pour(typed).map(written) == if can_pour { some(typed) } else { none }
  }
}

test "a number may have spaces around it and commas between its thousands, but nothing else" {
  for typed in ["1164", " 1,164 ", "+1164", "001164"] {
    expect parse_pour(typed).map(written) == "1,164"
  }

  for typed in [
    "", ",", "1 164", "1.164", "1164.0", "1e3", "0x10", "-1164", "18446744073709551622",
  ] {
    expect parse_pour(typed) is none
  }
}

test "a decimal comma or a list isn't taken for another number" {
  for typed in ["1,5", "2,3", "2,3,5", "12,18", "0,012", ",500", "6,"] {
    expect parse_pour(typed) is none
  }
}

// Long multiplication, on groups of three digits with the lowest first.
fn written_by_hand(number: Number) -> Text {
  var groups: List<Int> = [1]
  for prime, power in number.powers {
    for _ in 0..power {
      var carry = 0
      for edit group in groups {
        product = group * primes[prime] + carry
        (group, carry) = (product % 1000, product / 1000)
      }

      if carry > 0 { groups.push(carry) }
    }
  }

  highest = groups.pop() else panic("there's always a group")
  "{highest}" + groups.reversed().map(group => ",{group.zero_pad(3)}").join("")
}

test "a number of any length is written in groups of three" (number: Number) {
  set_time_limit(120s)
  expect written(number) == written_by_hand(number)
}

// The counts of the larger primes are left out.
fn digits_for(first_counts: [Int]) -> Int {
  var counts = [0; prime_count]
  for prime, count in first_counts { counts[prime] = count }
  digits_in_product(counts)
}

test digits_for {
  [0, 0, 0]                            => 1
  [0, 3, 0, 0, 0, 0, 0, 0, 0, 0, 0, 1] => 3  // This is 999.
  [5000, 0, 5000]                      => 5001
  [10, 0, 0, 6, 3, 2, 8, 0, 2]         => 26  // This is 99,999,999,971,235,826,828,061,696.
  [5010, 0, 5000, 6, 3, 2, 8, 0, 2]    => 5026
}

test "a product has as many digits as it's written with" (number: Number) {
  set_time_limit(120s)
  expect digits_for(number.powers.map(power => Int(power)))
    == written_by_hand(number).replace(",", "").size
}
