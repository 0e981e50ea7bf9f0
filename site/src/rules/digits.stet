// Numbers as a person types and reads them.
import ./arithmetic { value_of }
import ./factoring
import ./number { Number }
import ./primes { prime_count }

pub const largest_pour = 1_000_000

// The number that's been typed, if it can be poured. Commas, and spaces around it, are ignored.
pub fn pourable(text: Str) -> Number? {
  claim every number: Number {
    (result == number)
      == (parsed_int(text.trim().replace(",", "")) == value_of(number)
        and 2 <= value_of(number) <= 1_000_000)
  } by {
    if result is some(found) and value_of(found) == value_of(number) {
      factoring.factors_are_unique(found, number)
    }
  }

  value = try text.trim().replace(",", "").to_int()
  if 2 <= value <= largest_pour { Number.of(value) } else { none }
}

// A number in full, with commas, however long it is.
pub fn written(number: Number) -> Text {
  claim result.bytes.filter(byte => byte != ',') == decimal(value_of(number))

  digits = number.value().decimal()
  var text = ""
  for place, digit in digits.bytes {
    if place > 0 and (digits.size - place) % 3 == 0 { text.add(",") }
    text.push(digit)
  }

  text
}

expect written(Number { powers: [1; prime_count] })
  == "2,305,567,963,945,518,424,753,102,147,331,756,070"
