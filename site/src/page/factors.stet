// Numbers written out as products of primes, in the primes' colors.
import shading { Rgb }
import ../picture/palette { color_of }
import ../rules/number { Number }
import ../rules/primes { Prime, prime_count, primes }

// A color as the three numbers of CSS's `rgb`.
pub fn css_channels(color: Rgb) -> [Int; 3] {
  levels = color.to_srgb() * 255
  [levels.r.to_int_clamped(), levels.g.to_int_clamped(), levels.b.to_int_clamped()]
}

pub view Chip(prime: Prime) {
  [r, g, b] = css_channels(color_of(prime))

  <span class="prime" style.background-color="rgb({r} {g} {b})">{primes[prime]}</span>
}

// `powers` has one for each prime.
pub view Product(powers: [Int]) {
  live present = List.filled_by(prime_count, k => Prime(k)).filter(prime => powers[prime] > 0)

  <span class="product">
    if @present.is_empty() { "1" }
    for place, prime in @present key prime {
      if place > 0 { <span class="times">" × "</span> }
      <span class="power">
        <Chip prime={prime}/>
        if powers[prime] > 1 { <sup>{powers[prime].with_commas()}</sup> }
      </span>
    }
  </span>
}

pub view Factors(number: Number) {
  <Product powers={number.powers.map(power => Int(power))}/>
}

// A bar with a length of color for each factor.
pub view Stripe(number: Number) {
  <span class="stripe">
    for prime in 0..prime_count {
      [r, g, b] = css_channels(color_of(prime))
      for k in 0..number.powers[prime] { <i style.background-color="rgb({r} {g} {b})"></i> }
    }
  </span>
}
