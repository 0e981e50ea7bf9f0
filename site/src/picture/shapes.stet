// Helpers for cutting shapes out in a shader.
import math { tau }
import shading { Vec2, fract, smoothstep }

// How much of a pixel is inside a shape, given the distance to its outline, which is negative
// inside. `blur` is the size of a pixel.
pub fn coverage(distance: F32, blur: F32) -> F32 { smoothstep(blur * 0.6, blur * -0.6, distance) }

// How far round the clock an offset points, from 0.0 to 1.0.
pub fn turn_of(offset: Vec2) -> F32 { fract(offset.x.atan2(-offset.y + 0.00001) / F32(tau)) }

pub fn distance_to_box(offset: Vec2, half_size: Vec2, rounding: F32) -> F32 {
  beyond = offset.abs() - half_size + shading.vec2(rounding, rounding)
  beyond.max(Vec2.zero()).length() + min(max(beyond.x, beyond.y), 0) - rounding
}
