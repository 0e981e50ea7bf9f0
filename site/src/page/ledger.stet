// The product of all the cells, which only pouring and scooping can change.
import ../rules/primes { primes }
import ./factors { Product }
import ./session

// The small allowance is for a power of ten, whose logarithm may be rounded down.
fn digits_in_product(counts: [Int]) -> Int {
  var logarithm = 0.0
  for prime, count in counts { logarithm += F64(count) * F64(primes[prime]).log10() }
  (logarithm + 1e-9).floor().to_int_clamped() + 1
}

expect digits_in_product([0, 0, 0]) == 1
expect digits_in_product([0, 3, 0, 0, 0, 0, 0, 0, 0, 0, 0, 1]) == 3  // This is 999.
expect digits_in_product([5000, 0, 5000]) == 5001

pub view Ledger() {
  live counts = session.world.tank.counts

  <footer class="ledger">
    <h2>
      "All the cells, multiplied"
      <small>{digits_in_product(@counts).with_noun("digit", "digits")}</small>
    </h2>
    <Product powers={@counts}/>
  </footer>
}
