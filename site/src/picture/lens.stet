// The Read tool's magnifying glass. It floats beside the place that it shows, clear of a finger.
import shading { Rgb, Rgba, Vec2, clamp, smoothstep, srgb, vec2 }
import ../world/geometry { camera }
import ./shapes { coverage }

pub const lens_radius: F32 = 12.5
pub const magnification: F32 = 5.5

const reach = lens_radius + 4
const steel = srgb(0xdfe6f7)

pub data Lens { focus: Vec2, center: Vec2 }

// It goes above its focus if there's room, and never leaves the picture.
pub fn Lens.new(focus: Vec2) -> Lens {
  (least, most) = (camera.top_left, camera.top_left + camera.size)
  y = if focus.y - reach - lens_radius > least.y + 0.5 { focus.y - reach } else { focus.y + reach }
  Lens {
    focus,
    center: vec2(clamp(focus.x, least.x + lens_radius + 0.5, most.x - lens_radius - 0.5), y),
  }
}

pub fn Lens.covers(self, place: Vec2, margin: F32 = 0) -> Bool {
  (place - @center).length() < lens_radius + margin
}

// The place in the tank that's seen at a place in the lens.
pub fn Lens.source_of(self, place: Vec2) -> Vec2 { @focus + (place - @center) / magnification }

// Puts its rim round what's seen through it, and its shadow round that.
pub fn Lens.framed(self, seen: Rgb, place: Vec2, blur: F32) -> Rgba {
  distance = (place - @center).length() - lens_radius
  rim = steel * (0.6 - (place.y - @center.y) / lens_radius * 0.35)
  glass =
    (seen * (1 - smoothstep(-1.5, 0, distance) * 0.6)).mix(rim, coverage(-0.2 - distance, blur))
  body = coverage(distance - 0.2, blur)
  (glass * body).with_alpha(max(body, smoothstep(3, -0.5, distance) * 0.85))
}
