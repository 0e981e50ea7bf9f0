// The panel beside the tank, for choosing a tool, a number to pour and a sieve's primes.
import icons { Icon }
import ../rules/limits { largest_pour }
import ../rules/number { Number }
import ../rules/primes { prime_count, primes }
import ../world/tools { Tool }
import ./commands
import ./factors { Chip, Factors, Stripe }
import ./goals { PuzzleCard }
import ./hand
import ./reading { Reading }
import ./session

table icon_of(tool: Tool) -> icons.Drawing {
  :pour  => icons.droplets
  :drop  => icons.pipette
  :tap   => icons.funnel
  :sieve => icons.hexagon
  :wall  => icons.brick_wall
  :jar   => icons.beaker
  :erase => icons.eraser
  :scoop => icons.shovel
  :read  => icons.search
}

pub view Panel() {
  <aside class="panel">
    <div class="tools" role="group" aria-label="Tools">
      for tool in Tool.all {
        <button
          disabled={not commands.is_allowed(:pick_up(tool))}
          aria-pressed={tool == hand.tool}
          on.click={commands.run(:pick_up(tool))}
        >
          <Icon name={icon_of(tool)}/>
          <span>{tool.label}</span>
        </button>
      }
    </div>
    <p class="hint">{hand.tool.hint}</p>
    if hand.tool is :pour | :drop | :tap | :jar { <NumberPicker/> }
    if hand.tool == :sieve { <PrimePicker/> }
    if session.origin.is_puzzle() { <PuzzleCard/> }
    <Reading/>
  </aside>
}

view NumberPicker() {
  <section>
    <div class="chosen">
      <input
        aria-label="Number to pour"
        inputmode="numeric"
        aria-invalid={hand.number is none}
        value={hand.typed}
        on.input={hand.type_number(value)}
      />
      if hand.number is some(number) {
        <output>"= " <Factors number={number}/></output>
      } else {
        <output class="danger">
          "Try 2 to {largest_pour.with_commas()}, with no prime factor over 100."
        </output>
      }
    </div>
    <div class="hundred" role="group" aria-label="The numbers up to 100">
      for value in 1..=100 {
        number = Number.of(value) else continue
        <button
          class="plain"
          disabled={value == 1}
          aria-pressed={hand.number == number}
          on.click={hand.type_number("{value}")}
        >
          {value}
          <Stripe number={number}/>
        </button>
      }
    </div>
  </section>
}

view PrimePicker() {
  <div class="prime-picker" role="group" aria-label="Primes that the sieve passes">
    for prime in 0..prime_count {
      <button
        class="plain"
        aria-label="Pass {primes[prime]}"
        aria-pressed={hand.passes.has(prime)}
        on.click={hand.toggle_prime(prime)}
      >
        <Chip prime={prime}/>
      </button>
    }
  </div>
}
