// How a tap looks: a glass funnel, in which its supply can be seen running down.
import shading { Quad, Rgb, Rgba, Vec2, smoothstep, srgb, vec2 }
import ../rules/honeycomb { Spot }
import ../rules/number { one }
import ../world/geometry { center_of }
import ../world/taps { Tap }
import ./palette { tint_of }
import ./shapes { coverage }

const height: F32 = 3.4
const steel = srgb(0xdfe6f7)
const empty_glass = srgb(0x0c1330)

pub data Funnel { mouth: Vec2, tint: Rgb, fullness: F32 }

pub fn Funnel.of(tap: Tap) -> Funnel {
  Funnel {
    mouth: center_of(tap.at),
    tint: tint_of(tap.number() else one),
    fullness: tap.fullness(),
  }
}

pub fn label_place(at: Spot) -> Vec2 { center_of(at) - vec2(0, height + 1.2) }

pub fn Funnel.quad(self) -> Quad { Quad.square(@mouth - vec2(0, height / 2), 2.6) }

pub fn Funnel.color_at(self, place: Vec2, blur: F32) -> Rgba {
  (across, up) = ((place.x - @mouth.x).abs(), @mouth.y - place.y)
  half_width = 0.6 + 1.6 * smoothstep(0.3, height * 0.85, up)
  distance = max((across - half_width) * 0.8, (up - height / 2).abs() - height / 2)
  level = 0.6 + (height - 1) * @fullness
  contents = empty_glass.mix(@tint * (1.1 - across * 0.25), coverage(up - level, blur))
  steel.mix(contents, coverage(distance + 0.16, blur)).with_alpha(coverage(distance, blur))
}
