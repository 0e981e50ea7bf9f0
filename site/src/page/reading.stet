// The card that reads out one cell: what it holds, and what it will do with its lower neighbors.
import ../rules/digits { written }
import ../rules/honeycomb { Spot, Way, below }
import ../rules/number { trade }
import ../rules/primes { PrimeSet, all_primes, no_primes }
import ../rules/tank { Tank }
import ./factors { Chip, Factors }
import ./hand
import ./session
import ./turning

pub view Reading() {
  <section class="reading" aria-label="Reading">
    if not turning.is_under_way and hand.probe is some(at) {
      <Cell at={at}/>
    } else {
      <h2>"Touch any cell to read it."</h2>
      <p>
        "When two cells meet, the upper keeps their greatest common divisor, and the lower takes their least common multiple. So 12 over 18 becomes 6 over 36."
      </p>
    }
  </section>
}

view Cell(at: Spot) {
  live number = session.world.tank.numbers[at]
  live passes = session.world.tank.passes[at]

  <h2>"This cell holds"</h2>
  <strong class.long={written(@number).size > 15}><Wrapped text={written(@number)}/></strong>
  if not @number.is_one() { <Factors number={@number}/> }
  if @passes != all_primes { <Mesh passes={@passes}/> }
  <p class="outlook"><Wrapped text={outlook(session.world.tank, at)}/></p>
}

// A browser won't break a line after a number's comma unless it's told that it may.
view Wrapped(text: Str) {
  live pieces = text.split(',').list().map(piece => copy piece)

  for k, piece in @pieces key k {
    <span>
      if k + 1 < @pieces.size { "{piece}," } else { {piece} }
    </span>
    <wbr/>
  }
}

view Mesh(passes: PrimeSet) {
  <p class="mesh">
    if passes == no_primes { "It's a wall." } else { "It's a sieve that passes" }
    for prime in passes.list() {
      " "
      <Chip prime={prime}/>
    }
  </p>
}

table opening(way: Way) -> Str {
  :down  => ""
  :left  => "Sliding left, "
  :right => "Sliding right, "
}

// Gives a cell's next trade, or the reason that it has none.
fn outlook(tank: Tank, at: Spot) -> Text {
  (upper, is_in_mesh) = (tank.numbers[at], tank.passes[at] != all_primes)
  if tank.next_trade(at) is some(due) {
    before = "{written(upper)} over {written(tank.numbers[due.lower])}"
    return "{opening(due.way)}{before} trades to {written(due.kept)} over {written(due.taken)}."
  }

  if upper.is_one() {
    return if is_in_mesh { "" } else { "Clear water has no prime factors." }
  }

  under = below(at, :down) else return "It's on the floor of the tank."
  lower = tank.numbers[under]
  if upper == lower {
    return "The cell below is equal, so they have nothing to trade."
  }

  var kept = copy upper, taken = copy lower
  if trade(edit kept, edit taken, all_primes) { return "A sieve or a wall holds it up." }
  "It divides the {written(lower)} below, so they have nothing to trade."
}
