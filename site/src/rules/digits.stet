// Numbers as a person types and reads them.
import big
import ./arithmetic { value_of }
import ./factoring
import ./limits { largest_pour }
import ./number { Number }
import ./primes { prime_count, primes }

// The number that's been typed, if it can be poured. Spaces around it are ignored.
pub fn parse_pour(text: Str) -> Number? {
  // A comma is never taken for anything but the page's own way of grouping digits.
  claim if result is some(number) and text.trim().has(',') { text.trim() == written(number) }

  claim every number: Number {
    (result == number)
      == (parsed_int(text.trim().replace(",", "")) == value_of(number)
        and 2 <= value_of(number) <= 1_000_000
        and (not text.trim().has(',') or text.trim() == written(number)))
  }

  typed = text.trim()
  value = try typed.replace(",", "").to_int()
  if not (2 <= value <= largest_pour) { return none }
  found = try Number.of(value)
  prove every number: Number { value_of(number) != value or number == found } by {
    if value_of(number) == value { factoring.factors_are_unique(found, number) }
  }

  if typed.has(',') and typed != written(found) { none } else { found }
}

// A number in full, with commas, however long it is.
pub fn written(number: Number) -> Text {
  claim result.bytes.filter(byte => byte != ',') == decimal(value_of(number))

  digits = number.value().decimal()
  var text = ""
  for place, digit in digits.bytes {
    if place > 0 and (digits.size - place) % 3 == 0 { text.add(",") }
    text.push(digit)
  }

  text
}

expect written(Number { powers: [1; prime_count] })
  == "2,305,567,963,945,518,424,753,102,147,331,756,070"

// How long the product is that has these counts of the primes. Multiplying it out is too slow to do
// for each frame, so that's kept for when a rounded logarithm is too near a whole number to tell.
pub fn digits_in_product(counts: [Int; prime_count]) -> Int {
  // Each 2 that pairs with a 5 just adds a zero.
  zeros = min(counts[0], counts[2])
  var rest = counts, logarithm = 0.0
  rest[0] -= zeros
  rest[2] -= zeros
  for prime, count in rest { logarithm += F64(count) * F64(primes[prime]).log10() }
  if (logarithm - logarithm.round()).abs() > 1e-6 {
    return zeros + logarithm.floor().to_int_clamped() + 1
  }

  var product = big.Nat.from_u64(1)
  for prime, count in rest {
    product = product.mul(big.Nat.from_u64(u64(primes[prime])).pow(Size(count)))
  }

  zeros + product.decimal().size
}
