// Draws the tank. The numbers are copied to the GPU for each frame, and all the rest happens there.
import browser
import gpu
import graphics { Frame }
import shading { black, srgb }
import ./geometry { camera, center_of, spot_at, toward_neighbor }
import ./honeycomb { cell_count }
import ./tank { Tank }
import ./tiles { Tile }

pub type Picture { tiles: gpu.Buffer<Tile> }

pub fn Picture.new() -> Picture {
  Picture { tiles: gpu.Buffer.filled_by(cell_count, at => Tile { grain: shading.random(at) }) }
}

pub fn Picture.draw(edit self, canvas: HTMLCanvasElement, tank: Tank) {
  numbers = gpu.Buffer.of(tank.numbers)
  @tiles.each((at, edit tile) => tile.show(numbers.items()[at]))

  frame = Frame.new(canvas)
  blur = camera.size.y / F32(frame.height)
  frame.render_to_screen(black, (edit pass) => {
    pass.camera = camera
    pass.fill(pixel => {
      place = pixel.position_2d()
      at = spot_at(place) else return black
      tile = @tiles.items()[at]
      if tile.factor_count == 0 { return srgb(0x101830) }
      offset = place - center_of(at)
      beyond = spot_at(center_of(at) + toward_neighbor(offset)) else at
      tile.color_at(numbers.items()[at], offset, @tiles.items()[beyond], blur)
    })
  })
}
