// A jar, which stands on the tank's floor and has to be filled with one number.
import ../rules/honeycomb { Column, Row, Spot, column_of, columns, row_of, rows, spot }
import ../rules/limits { is_pourable }
import ../rules/number { Number }
import ../rules/primes { PrimeSet, all_primes, no_primes }
import ../rules/tank { Tank }

pub const cells_needed = 150

const half_width = 8
const rim_row = 46

// Its sides are the columns `left` and `right`, from the row `top` down.
pub data Jar { left: Column, right: Column, top: Row, wanted: Number }
  where right - left == 2 * half_width and top == rim_row

// How many of its cells hold exactly the number that's wanted.
pub fn Jar.progress(self, tank: Tank) -> Int {
  var count = 0
  for row in @top..rows {
    for column in @left + 1..@right {
      if tank.numbers[spot(column, row)] == @wanted { count += 1 }
    }
  }

  count
}

// Whether a cell is between its sides, and not above its rim.
pub fn Jar.holds(self, at: Spot) -> Bool { @left < column_of(at) < @right and row_of(at) >= @top }

pub spec fn Jar.has_side_at(self, at: Spot) -> Bool {
  (column_of(at) == @left or column_of(at) == @right) and row_of(at) >= @top
}

pub fn Jar.is_apart_from(self, other: Jar) -> Bool {
  claim result == not any column: Column {
    @left <= column <= @right and other.left <= column <= other.right
  }

  @right < other.left or other.right < @left
}

// Whether these jars are apart, and each is for a number that can be poured.
pub fn could_stand(jars: [Jar]) -> Bool {
  for k, jar in jars {
    if not (is_pourable(jar.wanted) and jars[..k].all(earlier => earlier.is_apart_from(jar))) {
      return false
    }
  }

  true
}

pub type JarRefusal = sticks_out | overlaps

// Stands a jar that's centered on a column, or else changes nothing and says why it can't.
pub fn stand_jar(
  edit jars: List<Jar>,
  edit tank: Tank,
  middle: Column,
  wanted: Number,
) -> JarRefusal? {
  spec is_inside = 8 <= middle <= 103
  spec is_free = every other in old jars { other.right < middle - 8 or middle + 8 < other.left }
  claim (result is none) == (is_inside and is_free)
  claim (result == JarRefusal.sticks_out) == not is_inside
  claim tank.numbers == old tank.numbers
  claim if result is none {
    jar = Jar { left: middle - 8, right: middle + 8, top: 46, wanted }
    jars == old jars + [jar] and every at: Spot {
      tank.passes[at] == if jar.has_side_at(at) { no_primes } else { (old tank.passes)[at] }
    }
  } else {
    jars == old jars and tank.passes == old tank.passes
  }

  if not (half_width <= middle < columns - half_width) { return :sticks_out }
  jar = Jar { left: middle - half_width, right: middle + half_width, top: rim_row, wanted }
  if not jars.all(other => other.is_apart_from(jar)) { return :overlaps }
  for row in jar.top..rows {
    invariant every at: Spot {
      is_laid = jar.has_side_at(at) and row_of(at) < row
      tank.passes[at] == if is_laid { no_primes } else { (old tank.passes)[at] }
    }

    tank.set_sieve(spot(jar.left, row), no_primes)
    tank.set_sieve(spot(jar.right, row), no_primes)
  }

  jars.push(jar)
  none
}

// Takes a jar away, with its walls. A sieve that was drawn over one of them stays.
pub fn remove_jar(edit jars: List<Jar>, edit tank: Tank, place: Int) {
  require 0 <= place < jars.size
  claim jars == (old jars).without(place) and tank.numbers == old tank.numbers
  claim every at: Spot {
    was_its_wall = (old jars)[place].has_side_at(at) and (old tank.passes)[at] == no_primes
    tank.passes[at] == if was_its_wall { all_primes } else { (old tank.passes)[at] }
  }

  jar = jars.remove(place)
  for row in jar.top..rows {
    invariant every at: Spot {
      is_gone = jar.has_side_at(at) and row_of(at) < row and (old tank.passes)[at] == no_primes
      tank.passes[at] == if is_gone { all_primes } else { (old tank.passes)[at] }
    }

    remove_wall(edit tank, spot(jar.left, row))
    remove_wall(edit tank, spot(jar.right, row))
  }
}

fn remove_wall(edit tank: Tank, at: Spot) {
  if tank.passes[at] == no_primes { tank.set_sieve(at, all_primes) }
}
