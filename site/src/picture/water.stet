// The water behind the cells, and the glass around it.
import shading { Rgb, Vec2, exp, noise, smoothstep, srgb, vec2 }
import ../world/geometry { tank_size }
import ./shapes { coverage, distance_to_box }

// This is the page's background too, in style.css.
pub const room = srgb(0x0a0d1a)

const shallows = srgb(0x11264c)
const depths = srgb(0x090e26)
const sunlight = srgb(0x58a8d8)
const glass = srgb(0x8fb0e0)

pub fn water_at(place: Vec2, time: F32) -> Rgb {
  depth = place.y / tank_size.y

  // Shafts of light slant down from the surface, and drift across each other.
  slant = place.x + place.y * (0.5 - place.x / tank_size.x) * 0.7
  shafts = noise(vec2(slant * 0.11, time * 0.11)) * noise(vec2(slant * 0.31 + 40, time * 0.19))
  shallows.mix(depths, smoothstep(-0.2, 0.8, depth))
    + sunlight * (shafts * exp(depth * -3.5) * 0.11)
}

// Frames the tank's contents with its glass, and the room beyond.
pub fn glass_around(contents: Rgb, place: Vec2, blur: F32) -> Rgb {
  distance = distance_to_box(place - tank_size / 2, tank_size / 2 + vec2(0.3, 0.45), 1.0)
  rim = coverage(distance.abs() - 0.1, blur) * 0.3
  room.mix(contents, coverage(distance, blur)).mix(glass, rim)
}
