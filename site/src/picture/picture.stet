// Draws the tank. Its cells are copied to the GPU for each frame, and all the rest happens there.
import browser
import gpu
import graphics { Frame, RenderPass, Texture }
import math { pi }
import shading { Quad, Rgb, Vec2, black, direction, smoothstep, transparent, white }
import ../rules/honeycomb { cell_count }
import ../rules/number { Number }
import ../rules/primes { PrimeSet, all_primes, no_primes }
import ../world/geometry { camera, center_of, spot_at, tank_size, toward_neighbor }
import ../world/world { World }
import ./cursor { Cursor }
import ./funnels { Funnel }
import ./lens { Lens, lens_radius, magnification }
import ./mesh { mesh_over }
import ./numerals { Numerals }
import ./tiles { Tile }
import ./water { glass_around, room, water_at }

const glow_width = 160
const glow_height = 104
const glow_samples = 32
const glow_radius: F32 = 5.5

// Turning by this much each time spreads samples evenly around a point.
const golden_angle: F32 = 2.4

pub type Picture {
  numbers: gpu.Buffer<Number>,
  passes: gpu.Buffer<PrimeSet>,
  tiles: gpu.Buffer<Tile>,
  funnels: gpu.Buffer<Funnel>,
  numerals: Numerals,
  time: F32 = 0,
}

pub fn Picture.new(world: World) -> Picture {
  Picture {
    numbers: gpu.Buffer.of(world.tank.numbers),
    passes: gpu.Buffer.of(world.tank.passes),
    tiles: gpu.Buffer.filled_by(cell_count, at => Tile { grain: shading.random(at) }),
    funnels: gpu.Buffer.of(world.taps.map(Funnel.of)),
    numerals: Numerals(),
  }
}

// Catches up with the world, `seconds` after the last time.
pub fn Picture.follow(edit self, world: World, seconds: F32) {
  @time += seconds
  @numbers = gpu.Buffer.of(world.tank.numbers)
  @passes = gpu.Buffer.of(world.tank.passes)
  @funnels = gpu.Buffer.of(world.taps.map(Funnel.of))
  @tiles.each((at, edit tile) => tile.show(@numbers.items()[at], seconds))
}

pub fn Picture.draw(self, canvas: HTMLCanvasElement, cursor: Cursor, lens: Lens?) {
  var frame = Frame.new(canvas)
  blur = camera.size.y / F32(frame.height)
  glow = @draw_glow(edit frame)
  frame.render_to_screen(room, (edit pass) => {
    pass.camera = camera
    pass.fill(pixel => {
      place = pixel.position_2d()
      cursor.over(@color_at(place, place, glow, blur), place, blur)
    })

    pass.draw_quads(
      @funnels,
      :alpha,
      funnel => funnel.quad(),
      (pixel, funnel) => funnel.color_at(pixel.position_2d(), blur),
    )
    if lens is some(held) { @draw_lens(edit pass, held, cursor, blur) }
  })
}

// The tank turns about its middle, and draws back so that its corners stay in the picture.
pub fn Picture.draw_turning(self, canvas: HTMLCanvasElement, progress: F32) {
  var frame = Frame.new(canvas)
  angle = direction(smoothstep(0, 1, progress) * F32(-pi))
  shrink = angle.x.abs() + angle.y.abs() * camera.size.x / camera.size.y
  blur = camera.size.y / F32(frame.height) * shrink
  glow = @draw_glow(edit frame)
  frame.render_to_screen(room, (edit pass) => {
    pass.camera = camera
    pass.fill(pixel => {
      seen = pixel.position_2d()
      @color_at(tank_size / 2 + (seen - tank_size / 2).rotate(angle) * shrink, seen, glow, blur)
    })
  })
}

// The cells' own light, blurred.
fn Picture.draw_glow(self, edit frame: Frame) -> Texture {
  lights = frame.render_to_texture(glow_width, glow_height, transparent, (edit pass) => {
    pass.camera = camera
    pass.fill(pixel => @tiles.items()[spot_at(pixel.position_2d()) else return black].glow())
  })

  frame.render_to_texture(glow_width, glow_height, transparent, (edit pass) => pass.fill(pixel => {
    var sum = black
    for k in 0..glow_samples {
      reach = F32(k) / F32(glow_samples)
      offset = direction(F32(k) * golden_angle) * (glow_radius * reach)
      sum += lights.sample(pixel.uv + offset / camera.size).rgb() * (1 - reach)
    }

    sum / F32(glow_samples)
  }))
}

// A `place` in the tank is `seen` somewhere else while the tank turns, and is lit from above there.
fn Picture.color_at(self, place: Vec2, seen: Vec2, glow: Texture, blur: F32) -> Rgb {
  light = glow.sample((place - camera.top_left) / camera.size).rgb()
  glass_around(@cell_over(water_at(seen, @time) + light, place, blur), place, blur)
}

fn Picture.cell_over(self, water: Rgb, place: Vec2, blur: F32) -> Rgb {
  at = spot_at(place) else return water
  offset = place - center_of(at)
  beyond = @tiles.items()[spot_at(center_of(at) + toward_neighbor(offset)) else at]
  color = @tiles.items()[at].color_over(water, @numbers.items()[at], offset, beyond, blur)
  passes = @passes.items()[at]
  if passes == all_primes { color } else { mesh_over(color, passes, offset, blur) }
}

fn Picture.draw_lens(self, edit pass: RenderPass, held: Lens, cursor: Cursor, blur: F32) {
  pass.draw_quads(
    gpu.Buffer.of([held]),
    :alpha,
    lens => Quad.square(lens.center, lens_radius + 3),
    (pixel, lens) => {
      (place, fine_blur) = (pixel.position_2d(), blur / magnification)
      source = lens.source_of(place)
      lens.framed(cursor.over(@close_up(source, fine_blur), source, fine_blur), place, blur)
    },
  )
}

// Close up, each cell has room for its number, inside a ring of its factors.
fn Picture.close_up(self, place: Vec2, blur: F32) -> Rgb {
  at = spot_at(place) else return room
  (offset, number) = (place - center_of(at), @numbers.items()[at])
  (tile, passes) = (@tiles.items()[at], @passes.items()[at])
  var color = tile.close_up(water_at(place, @time), number, offset, blur)
  if passes != all_primes { color = mesh_over(color, passes, offset, blur) }
  if passes == no_primes and tile.factor_count == 0 { return color }
  color.mix(
    white,
    @numerals.ink_at(number, offset, blur) * (if tile.factor_count == 0 { 0.1 } else { 1 }),
  )
}
