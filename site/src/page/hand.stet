// What the person is holding, and where they're pointing it.
import shading { Vec2, vec2 }
import ../picture/cursor { Cursor, nowhere }
import ../picture/lens { Lens }
import ../rules/digits { parse_pour }
import ../rules/honeycomb { Spot, column_of, columns, row_of, rows, spot }
import ../rules/primes { Prime, PrimeSet }
import ../world/geometry { camera, center_of, spot_at }
import ../world/tools { Brush, Tool }
import ./commands

// Shift and an arrow key move this many cells.
const long_stride = 5

type Presser = pointer(id: Int) | keyboard

pub var tool = Tool.pour
pub var typed = "60"
pub var passes = PrimeSet.of([2])

// Where the pointer or the arrow keys have put the tool, and what's pressing it down, if anything.
pub var place: Vec2? = none
var pressed: Presser? = none

// The cell that's read is the one under the pointer, or else the last one that was touched.
var touched: Spot? = none

pub live probe = if @place is some(place) and spot_at(place) is some(at) {
  some(at)
} else {
  @touched
}

pub live number = parse_pour(@typed)
pub live brush = Brush { tool: @tool, number: @number, passes: @passes }

pub live lens = if @tool == :read and @probe is some(at) {
  some(Lens(focus_near(at)))
} else {
  none
}

// The lens follows the pointer smoothly while that's in the tank.
fn focus_near(at: Spot) -> Vec2 {
  if @place is some(place) and spot_at(place) == at { place } else { center_of(at) }
}

pub fn pick_up(tool: Tool) { @tool = tool }

pub fn type_number(text: Str) { @typed = text }

pub fn toggle_prime(prime: Prime) { @passes.toggle(prime) }

pub fn marks() -> Cursor {
  has_brush = @tool.reach != :one_cell
  Cursor {
    probe: @probe.map(center_of) else nowhere,
    brush: if has_brush { @place else nowhere } else { nowhere },
    brush_radius: @tool.radius,
  }
}

fn place_of(event: PointerEvent) -> Vec2 {
  share = vec2(F32(event.x / max(event.width, 1.0)), F32(event.y / max(event.height, 1.0)))
  camera.top_left + share * camera.size
}

pub fn press(event: PointerEvent) {
  if event.button == 0 { press_at(:pointer(event.id), place_of(event)) }
}

pub fn move(event: PointerEvent) { move_to(:pointer(event.id), place_of(event)) }

pub fn lift(event: PointerEvent) { lift_at(:pointer(event.id), spot_at(place_of(event))) }

pub fn leave(event: PointerEvent) { put_down(:pointer(event.id)) }

// The arrow keys move the tool, and Space or Enter is its button.
pub fn press_key(event: KeyEvent) {
  if event.ctrl or event.alt or event.meta { return }
  at = @probe else spot(columns / 2, rows / 2 - 1)
  stride = if event.shift { long_stride } else { 1 }
  match event.key {
    "ArrowLeft" => walk(at, -stride, 0)
    "ArrowRight" => walk(at, stride, 0)
    "ArrowUp" => walk(at, 0, -stride)
    "ArrowDown" => walk(at, 0, stride)
    " " | "Enter" => if not event.repeat { press_at(:keyboard, center_of(at)) }
    else => return
  }

  @touched = @probe
  event.prevent_default()
}

pub fn lift_key(event: KeyEvent) {
  if event.key is " " | "Enter" { lift_at(:keyboard, @probe) }
}

// A key that's let go somewhere else is never reported.
pub fn lose_focus() { put_down(:keyboard) }

fn walk(from: Spot, across: Int, down: Int) {
  column = (column_of(from) + across).clamp(0, columns - 1)
  row = (row_of(from) + down).clamp(0, rows - 1)
  commands.run(:walk_to(spot(column, row)))
}

pub fn walk_to(at: Spot) { move_to(:keyboard, center_of(at)) }

fn press_at(presser: Presser, at: Vec2) {
  if is_shut_out(presser) { return }
  (@pressed, @place) = (presser, at)
  commands.run(:press(at))
}

fn move_to(presser: Presser, to: Vec2) {
  if is_shut_out(presser) { return }
  if @pressed is not none and @place is some(from) { commands.run(:stroke(from, to)) }
  @place = to
}

fn lift_at(presser: Presser, at: Spot?) {
  if @pressed == presser { (@pressed, @touched) = (none, at) }
}

fn put_down(presser: Presser) {
  if not is_shut_out(presser) { (@pressed, @place) = (none, none) }
}

// Only one finger, mouse or key draws at a time, or a stroke would jump between them.
fn is_shut_out(presser: Presser) -> Bool { @pressed is some(other) and other != presser }

task keep_working {
  run while @pressed is not none and @tool.reach == :held_stroke

  loop {
    _ = await Window.next_frame()
    if @place is some(place) { commands.run(:stroke(place, place)) }
  }
}
