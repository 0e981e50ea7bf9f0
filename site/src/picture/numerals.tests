import ../helpers/tanks { number }

fn spelled(value: Int) -> Text? {
  short = try short_value(number(value))
  length = Int(digit_count(short))
  List.filled_by(length, k => "{digit_of(short, F32(length - k) - 0.5)}").join("")
}

test "a cell's digits spell its number, unless it has more than six" {
  for value in [1, 9, 10, 84, 100, 2310, 10_000, 510_510, 999_999] {
    expect spelled(value) == "{value}"
  }

  expect spelled(1_000_000) is none and spelled(97 * 97 * 97 * 97 * 97 * 97) is none
}
