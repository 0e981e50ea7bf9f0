// The marks that show what the pointer will touch, and which cell is being read.
import shading { Rgb, Vec2, black, white }
import ../world/geometry { hexagon_radius }
import ./shapes { coverage }

// A mark that isn't shown is at `nowhere`.
pub const nowhere = shading.vec2(-99, -99)

pub data Cursor { probe: Vec2 = nowhere, brush: Vec2 = nowhere, brush_radius: F32 = 0 }

pub fn Cursor.over(self, behind: Rgb, place: Vec2, blur: F32) -> Rgb {
  ring = ((place - @brush).length() - @brush_radius - 0.5).abs()
  outline = (hexagon_radius(place - @probe) - 0.53).abs()
  behind
    .mix(white, coverage(ring - blur * 0.6, blur) * 0.5)
    .mix(black, coverage(outline - 0.06 - blur, blur) * 0.8)
    .mix(white, coverage(outline - max(0.05, blur * 0.8), blur))
}
