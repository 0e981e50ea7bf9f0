// The words that the tank's rules are stated in, and a lemma that their proof needs. None of this
// runs.
import ./honeycomb { Spot, Way, below, cell_count }
import ./number { Number }
import ./primes { Prime, PrimeSet }

// Whether a cell has more of some prime than a lower neighbor has, and no sieve is in the way.
pub spec fn has_spare(upper: Spot, way: Way, numbers: [Number], passes: [PrimeSet]) -> Bool {
  lower = below(upper, way) else return false
  numbers.size == cell_count and passes.size == cell_count and any prime: Prime {
    numbers[upper].powers[prime] > numbers[lower].powers[prime]
      and passes[upper].has(prime)
      and passes[lower].has(prime)
  }
}

pub spec fn is_settled(at: Spot, numbers: [Number], passes: [PrimeSet]) -> Bool {
  every way: Way { not has_spare(at, way, numbers, passes) }
}

// Whether a region is shut to a prime, by sieves all along its border.
pub spec fn is_sealed(inside: [Bool], prime: Prime, passes: [PrimeSet]) -> Bool {
  inside.size == cell_count and passes.size == cell_count and every upper: Spot {
    every way: Way {
      if below(upper, way) is some(lower) and inside[upper] != inside[lower] {
        not passes[upper].has(prime) or not passes[lower].has(prime)
      }
    }
  }
}

pub spec fn count_inside(inside: [Bool], prime: Prime, numbers: [Number]) -> Int {
  range_list(0, min(inside.size, numbers.size))
    .sum(at => if inside[at] { Int(numbers[at].powers[prime]) } else { 0 })
}

// No factor has got into or out of a region that's shut to its prime, whatever the region's shape.
pub spec fn are_sieves_tight(before: [Number], after: [Number], passes: [PrimeSet]) -> Bool {
  every inside: List<Bool> {
    every prime: Prime {
      if is_sealed(inside, prime, passes) {
        count_inside(inside, prime, after) == count_inside(inside, prime, before)
      }
    }
  }
}

// The count inside a region changes only by what changes in its own cells.
pub proof fn count_inside_follows(numbers: [Number], at: Int, number: Number) {
  require 0 <= at < numbers.size
  claim every inside: List<Bool> {
    every prime: Prime {
      if inside.size == numbers.size {
        change = if inside[at] { number.powers[prime] - numbers[at].powers[prime] } else { 0 }
        count_inside(inside, prime, numbers.with_item_at(at, number))
          == count_inside(inside, prime, numbers) + change
      }
    }
  } by {
    changed = numbers.with_item_at(at, number)
    sum_differs_at(
      range_list(0, numbers.size),
      at,
      k => if inside[k] { Int(numbers[k].powers[prime]) } else { 0 },
      k => if inside[k] { Int(changed[k].powers[prime]) } else { 0 },
    )
  }
}
