// The panel beside the tank, for choosing a tool, a number to pour and a sieve's primes.
import icons { Icon }
import ../rules/limits { largest_pour }
import ../rules/number { Number }
import ../rules/primes { prime_count, primes }
import ../world/tools { Tool }
import ./commands
import ./factors { Chip, Factors, Stripe }
import ./goals { PuzzleCard }
import ./hand
import ./reading { Reading }
import ./session

table icon_of(tool: Tool) -> icons.Drawing {
  :pour  => icons.droplets
  :drop  => icons.pipette
  :tap   => icons.funnel
  :sieve => icons.hexagon
  :wall  => icons.brick_wall
  :jar   => icons.beaker
  :erase => icons.eraser
  :scoop => icons.shovel
  :read  => icons.search
}

table hint_for(tool: Tool) -> Str {
  :pour  => "Hold to pour your number into clear water."
  :drop  => "Touch one cell to multiply it by your number."
  :tap   => "Click to hang a tap that pours by itself."
  :sieve => "Draw a sieve that passes only the primes you choose."
  :wall  => "Draw a wall, which passes nothing."
  :jar   => "Click to stand a jar for your number, or inside one to remove it."
  :erase => "Rub out sieves, walls and taps. The numbers stay."
  :scoop => "Take numbers out of the tank."
  :read  => "Touch any cell to see what has gathered there."
}

pub view Panel() {
  <aside class="panel">
    <div class="tools" role="group" aria-label="Tools">
      for tool in Tool.all {
        <button
          disabled={not commands.is_allowed(:pick_up(tool))}
          aria-pressed={tool == hand.tool}
          on.click={commands.run(:pick_up(tool))}
        >
          <Icon name={icon_of(tool)}/>
          <span>{tool.label}</span>
        </button>
      }
    </div>
    <p class="hint">{hint_for(hand.tool)}</p>
    if hand.tool.needs == :number { <NumberPicker/> }
    if hand.tool.needs == :primes { <PrimePicker/> }
    if session.origin.is_puzzle() { <PuzzleCard/> }
    <Reading/>
  </aside>
}

view NumberPicker() {
  <section>
    <div class="chosen">
      <input
        aria-label="Number to pour"
        inputmode="numeric"
        aria-invalid={hand.number is none}
        value={hand.typed}
        on.input={commands.run(:type_number(value))}
      />
      if hand.number is some(number) {
        <output>"= " <Factors number={number}/></output>
      } else {
        <output class="danger">
          "Try 2 to {largest_pour.with_commas()}, with no prime factor over 100."
        </output>
      }
    </div>
    <div class="hundred" role="group" aria-label="The numbers up to 100">
      for value in 1..=100 {
        number = Number.of(value) else continue
        <button
          class="plain"
          disabled={value == 1}
          aria-pressed={hand.number == number}
          on.click={commands.run(:type_number("{value}"))}
        >
          {value}
          <Stripe number={number}/>
        </button>
      }
    </div>
  </section>
}

view PrimePicker() {
  <div class="prime-picker" role="group" aria-label="Primes that the sieve passes">
    for prime in 0..prime_count {
      <button
        class="plain"
        aria-label="Pass {primes[prime]}"
        aria-pressed={hand.passes.has(prime)}
        on.click={commands.run(:toggle_prime(prime))}
      >
        <Chip prime={prime}/>
      </button>
    }
  </div>
}
