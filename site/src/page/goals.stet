// What the page shows of each jar's goal, and of how a puzzle is going.
import shading { vec2 }
import ../rules/digits { written }
import ../rules/honeycomb { spot }
import ../world/geometry { center_of }
import ../world/jars { Jar, cells_needed }
import ../world/scenes { Scene }
import ./commands
import ./labels { Tag }
import ./session

pub view Goals() {
  for jar in session.world.jars key jar.left { <Goal jar={jar}/> }
}

view Goal(jar: Jar) {
  live progress = min(jar.progress(session.world.tank), cells_needed)
  place = center_of(spot((jar.left + jar.right) / 2, jar.top)) - vec2(0, 0.5)

  <Tag place={place} class="goal" class.met={@progress == cells_needed}>
    "Fill with " <strong class.long={written(jar.wanted).size > 3}>{written(jar.wanted)}</strong>
    <progress
      aria-label="Cells that hold {written(jar.wanted)}"
      max={cells_needed}
      value={@progress}
    ></progress>
  </Tag>
}

// Where the panel is below the tank, the style sheet puts the verdict by the tank.
pub view PuzzleCard() {
  <section class="puzzle">
    if session.world.is_solved {
      <div class="verdict">
        <p role="status"><strong>"Solved!"</strong></p>
        if next_puzzle() is some(next) {
          <button class="primary" on.click={go_on_to(next)}>"Next puzzle"</button>
        }
      </div>
    }
    <div class="advice">
      <p>"Draw sieves and walls, and then open the taps. Numbers slide best down a steep line."</p>
      <button on.click={commands.run(:drain)}>"Drain, and keep my drawing"</button>
    </div>
  </section>
}

// It shows the whole tank, and as much as there's room for of what's above it.
fn go_on_to(puzzle: Scene) {
  commands.run(:open(:built_in(puzzle)))
  Window.scroll("html", 0, 0)
  Window.scroll_into_view("stage")
}

fn next_puzzle() -> Scene? {
  solved = try session.origin.scene()
  Scene.all.first_where(scene => scene.is_puzzle and Int(scene) > Int(solved))
}
