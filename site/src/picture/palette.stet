// Each prime's color, and the tint that a number gets from its factors.
import shading {
  Rgb, Vec2, Vec3, black, direction, exp, floor, fract, rgb, saturate, sign, smoothstep, srgb, vec2,
  vec3,
}
import ../rules/number { Number }
import ../rules/primes { Prime, prime_count }

// 2, 3 and 5 are yellow, red and blue, so they mix as paints do: 6 is orange, 10 green and 15
// purple.
const codes: [u32; prime_count] = [
  0xffd23f, 0xff4d7a, 0x2eb8ff, 0x3df0a8, 0xa678ff, 0xff8a3d, 0xf56bf0, 0xb4f53c, 0x7ff3ff,
  0xffc2a1, 0x6b7dff, 0xc6ffcf, 0xc3c8ff, 0xd9b36a, 0x6fb7a8, 0xd4788c, 0xe6f0a3, 0x8d8ae0,
  0xc77b4a, 0x7fb069, 0xffd6e7, 0x6ba3c9, 0xc05fd0, 0xb5b53a, 0xf4f4f4,
]

const colors: List<Rgb> = codes.map(srgb)
const pigments: List<Vec3> = colors.map(to_oklab)

// Two hues, as directions in Oklab.
const yellow = vec2(-0.26, 0.97)
const violet = vec2(0.26, -0.97)

pub fn color_of(prime: Prime) -> Rgb { colors[prime] }

// A plain mix of three or four colors is gray, so this takes only its hue from the mix. With more
// factors it sinks toward a dark violet, and an even count is darker than an odd one, which sets
// each stratum off from the next.
pub fn tint_of(number: Number) -> Rgb {
  var sum = Vec3.zero(), chroma: F32 = 0, count: F32 = 0, highest: F32 = 0
  for prime in 0..prime_count {
    (pigment, power) = (pigments[prime], F32(number.powers[prime]))
    sum += pigment * power
    chroma += vec2(pigment.y, pigment.z).length() * power
    count += power
    highest = max(highest, power)
  }

  if count == 0 { return black }
  if count > 1 and count == highest { return tint_of_power(sum / count, count) }
  is_even = fract(count / 2) == 0
  shade = 0.47 + 0.53 * exp((1 - count) * 0.21) - (if is_even { 0.035 } else { 0 })
  mixed = vec2(sum.y, sum.z) + violet * max(count - 2, 0).pow(1.3) * 0.075
  hue = away_from_yellow(mixed.normalize_or_zero(), min((1 - shade) * 4.5, 1.1))
  color = hue * (chroma / count * (0.45 + 0.6 * shade))
  from_oklab(vec3(sum.x / count * shade, color.x, color.y)).map(saturate)
}

// A prime's powers keep its hue, since any other would suggest a second prime. They darken through
// five shades, and then go through them again, paler each time.
fn tint_of_power(pigment: Vec3, power: F32) -> Rgb {
  round = floor((power - 0.5) / 5)
  shade = 1 - 0.08 * (power - 1 - 5 * round)
  color = vec2(pigment.y, pigment.z) * (shade * (1 - 0.2 * round))
  from_oklab(vec3(pigment.x * shade, color.x, color.y)).map(saturate)
}

// A dark yellow looks like mud, so it's turned toward red or green, as a painter would turn it.
fn away_from_yellow(hue: Vec2, strength: F32) -> Vec2 {
  turn = sign(yellow.cross(hue)) * strength * smoothstep(0, 1, yellow.dot(hue)) * 0.75
  hue.rotate(direction(turn))
}

// Oklab is a space in which equal steps look equal. Its x is lightness, and y and z give the hue.
fn to_oklab(color: Rgb) -> Vec3 {
  light = vec3(color.r, color.g, color.b)
  cones = vec3(
    light.dot(vec3(0.4122, 0.5363, 0.0514)),
    light.dot(vec3(0.2119, 0.6807, 0.1074)),
    light.dot(vec3(0.0883, 0.2817, 0.63)),
  ).map(amount => amount.pow(1.0 / 3.0))
  vec3(
    cones.dot(vec3(0.2105, 0.7936, -0.0041)),
    cones.dot(vec3(1.978, -2.4286, 0.4506)),
    cones.dot(vec3(0.0259, 0.7828, -0.8087)),
  )
}

fn from_oklab(color: Vec3) -> Rgb {
  cones = vec3(
    color.dot(vec3(1, 0.3963, 0.2158)),
    color.dot(vec3(1, -0.1056, -0.0639)),
    color.dot(vec3(1, -0.0895, -1.2915)),
  ).map(amount => amount * amount * amount)
  rgb(
    cones.dot(vec3(4.0767, -3.3077, 0.231)),
    cones.dot(vec3(-1.2684, 2.6098, -0.3413)),
    cones.dot(vec3(-0.0042, -0.7034, 1.7076)),
  )
}
