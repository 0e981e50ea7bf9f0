// The numbers that are written over the strata and the taps.
import shading { Vec2 }
import ../picture/funnels
import ../rules/digits { written }
import ../world/geometry { camera, center_of }
import ../world/strata { strata_of }
import ./hand
import ./session

// Finding the strata is too slow to do for each frame.
const survey_interval = 400ms
const longest_label = 13
const character_width: F32 = 0.8
const label_height: F32 = 2.2

data Label { key id: Text, text: Text, place: Vec2 }

pub var are_on = true
var labels: List<Label> = []

pub fn toggle() { @are_on = not @are_on }

task survey {
  run while @are_on
  restart on session.whole_tank_changes

  loop {
    @labels = label_strata()
    await sleep(survey_interval)
  }
}

// A label is left out if it would overlap that of a larger stratum.
fn label_strata() -> List<Label> {
  var placed = List<Label>()
  for stratum in strata_of(session.world.tank.numbers) {
    text = written(stratum.number)
    id = "{text} {placed.count(other => other.text == text)}"
    label = Label { id, text, place: center_of(stratum.middle) }
    if text.size <= longest_label and not placed.any(other => other.overlaps(label)) {
      placed.push(label)
    }
  }

  placed
}

fn Label.overlaps(self, other: Label) -> Bool {
  gap = (@place - other.place).abs()
  gap.y < label_height and gap.x < F32(@text.size + other.text.size + 3) * character_width / 2
}

pub view Labels() {
  for label in @labels if @are_on {
    <Tag place={label.place} class="stratum">{label.text}</Tag>
  }
  for tap in session.world.taps key tap.at {
    number = tap.number() else continue
    <Tag place={funnels.label_place(tap.at)} class="tap">{written(number)}</Tag>
  }
}

// Text that's centered on a place in the tank. It stays within the tank's sides, and
// keeps out of the lens's way.
pub view Tag(place: Vec2, children: view(), ...span) {
  live percent = (place - camera.top_left) / camera.size.x * 100

  if hand.lens?.covers(place, margin: 1.5) != true {
    <span
      class="tag"
      style.translate="clamp(50%, {@percent.x}cqw, 100cqw - 50%) {@percent.y}cqw"
      ...
    >
      children()
    </span>
  }
}
