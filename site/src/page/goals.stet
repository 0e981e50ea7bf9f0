// What the page shows of each jar's goal, and of how a puzzle is going.
import shading { vec2 }
import ../rules/digits { written }
import ../rules/honeycomb { spot }
import ../world/geometry { center_of }
import ../world/jars { Jar, cells_needed }
import ../world/scenes { Scene }
import ./commands
import ./labels { Tag }
import ./session

pub view Goals() {
  for jar in session.world.jars key jar.left { <Goal jar={jar}/> }
}

view Goal(jar: Jar) {
  live progress = min(jar.progress(session.world.tank), cells_needed)
  place = center_of(spot((jar.left + jar.right) / 2, jar.top)) - vec2(0, 0.5)

  <Tag place={place} class="goal" class.met={@progress == cells_needed}>
    "Fill with " <strong class.long={written(jar.wanted).size > 3}>{written(jar.wanted)}</strong>
    <progress
      aria-label="Cells that hold {written(jar.wanted)}"
      max={cells_needed}
      value={@progress}
    ></progress>
  </Tag>
}

pub view PuzzleCard() {
  <section class="puzzle">
    if session.world.is_solved {
      <p role="status"><strong>"Solved!"</strong></p>
      if next_puzzle() is some(next) {
        <button class="primary" on.click={commands.run(:open(:built_in(next)))}>
          "Next puzzle"
        </button>
      }
    } else {
      <p>"Draw sieves and walls, and then open the taps. Numbers slide best down a steep line."</p>
      <button on.click={commands.run(:try_again)}>"Drain, and keep my drawing"</button>
    }
  </section>
}

fn next_puzzle() -> Scene? {
  solved = try session.origin.scene()
  Scene.all.first_where(scene => scene.is_puzzle and Int(scene) > Int(solved))
}
