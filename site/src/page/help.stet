// The dialog that explains the tank.
import widgets/dialog { Dialog }
import widgets/shortcuts
import ../rules/digits { written }
import ../rules/number { Number, traded }
import ../rules/primes { all_primes }
import ../world/building { factored }
import ./commands
import ./factors { Factors }

pub var is_open = false

pub fn open() { @is_open = true }

fn close() { @is_open = false }

pub view Help() {
  <Dialog class="help" aria-label="How it works" on.close={close()}>
    // Otherwise the focus would start on Close, and the browser would scroll down to it.
    <h2 tabindex="-1" autofocus>"How it works"</h2>
    <p>
      "Each cell holds a whole number, and clear water is 1. When two cells meet, the upper keeps their greatest common divisor, and the lower takes their least common multiple."
    </p>
    <Example upper={factored(12)} lower={factored(18)}/>
    <p>
      "So a spare factor sinks, and none is ever made or lost: 12 × 18 and 6 × 36 are both 216. Equal numbers have nothing to trade, and a sieve lets only its own primes through."
    </p>
    <p>
      "Without a mouse, Tab to the tank. The arrow keys move your tool, faster with Shift, and holding Space or Enter uses it."
    </p>
    <shortcuts.Sheet commands={commands.shortcut_list}/>
    <footer><button class="primary" on.click={close()}>"Close"</button></footer>
  </Dialog>
}

view Example(upper: Number, lower: Number) {
  live after = traded(upper, lower, all_primes)

  <div class="example">
    <Pair upper={upper} lower={lower}/>
    "→"
    <Pair upper={@after.0} lower={@after.1}/>
  </div>
}

view Pair(upper: Number, lower: Number) {
  <div>
    <p><strong>{written(upper)}</strong> <Factors number={upper}/></p>
    <p><strong>{written(lower)}</strong> <Factors number={lower}/></p>
  </div>
}
