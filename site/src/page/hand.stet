// What the person is holding, and where they're pointing it.
import shading { Vec2, vec2 }
import ../picture/cursor { Cursor, nowhere }
import ../picture/lens { Lens }
import ../rules/digits { pourable }
import ../rules/honeycomb { Spot }
import ../rules/primes { Prime, PrimeSet }
import ../world/geometry { camera, center_of, spot_at }
import ../world/tools { Brush, Tool }
import ./session
import ./tour

pub var tool = Tool.pour
pub var typed = "60"
pub var passes = PrimeSet.of([2])

// Where the pointer is over the tank, and which pointer is pressed, if any.
pub var place: Vec2? = none
var pressed: Int? = none

// The cell that's read is the one under the pointer, or else the last one that was touched.
var touched: Spot? = none

pub live probe = if @place is some(place) and spot_at(place) is some(at) {
  some(at)
} else {
  @touched
}

pub live number = pourable(@typed)
pub live brush = Brush { tool: @tool, number: @number, passes: @passes }

pub live lens = if @tool == :read and @probe is some(at) {
  some(Lens(focus_near(at)))
} else {
  none
}

// The lens follows the pointer smoothly while that's in the tank.
fn focus_near(at: Spot) -> Vec2 {
  if @place is some(place) and spot_at(place) == at { place } else { center_of(at) }
}

pub fn pick_up(tool: Tool) { @tool = tool }

pub fn type_number(text: Str) { @typed = text }

pub fn toggle_prime(prime: Prime) { @passes.toggle(prime) }

pub fn marks() -> Cursor {
  has_brush = @tool is not :read | :tap
  Cursor {
    probe: @probe.map(center_of) else nowhere,
    brush: if has_brush { @place else nowhere } else { nowhere },
    brush_radius: @tool.radius,
  }
}

fn place_of(event: PointerEvent) -> Vec2 {
  share = vec2(F32(event.x / max(event.width, 1.0)), F32(event.y / max(event.height, 1.0)))
  camera.top_left + share * camera.size
}

// Only one finger draws at a time, or a stroke would jump between them.
pub fn press(event: PointerEvent) {
  if event.button != 0 or is_other_finger(event) { return }
  (@pressed, @place) = (event.id, place_of(event))
  tour.stop()
  session.press(@brush, place_of(event))
}

pub fn move(event: PointerEvent) {
  if is_other_finger(event) { return }
  if @pressed is not none and @place is some(from) { session.stroke(@brush, from, place_of(event)) }
  @place = place_of(event)
}

pub fn lift(event: PointerEvent) {
  if @pressed == event.id { (@pressed, @touched) = (none, spot_at(place_of(event))) }
}

pub fn leave(event: PointerEvent) {
  if not is_other_finger(event) { (@pressed, @place) = (none, none) }
}

fn is_other_finger(event: PointerEvent) -> Bool { @pressed is some(id) and id != event.id }

// Pouring and scooping go on while the pointer is held still.
task keep_working {
  run while @pressed is not none and @tool is :pour | :scoop

  loop {
    _ = await Window.next_frame()
    if @place is some(place) { session.stroke(@brush, place, place) }
  }
}
