// Writes a number inside a shader, from a strip of glyphs that the browser has drawn.
import browser
import graphics { Sampler, Texture }
import shading { Vec2, floor, vec2 }
import ../rules/arithmetic { multiplied_out, powers_of, value_of }
import ../rules/number { Number }
import ../rules/primes { prime_count, primes }

const glyphs = "0123456789•"
const glyph_width = 36
const glyph_height = 56

// A larger number is too long for a cell, and is written as three dots.
const largest: i32 = 999_999
const dot: i32 = 10

pub type Numerals { strip: Texture }

pub fn Numerals.new() -> Numerals {
  canvas = OffscreenCanvas(glyph_width * glyphs.char_count(), glyph_height)
  pen = canvas.get_context("2d") else panic("a new canvas has no pen")
  pen.font = "600 56px system-ui, sans-serif"
  pen.text_align = :center
  pen.fill_style = "white"
  for k, glyph in glyphs.chars.list() {
    pen.fill_text("{glyph}", k * glyph_width + glyph_width / 2, 48, glyph_width - 3)
  }

  strip = graphics.create_texture_from_image(canvas.transfer_to_image_bitmap(), Sampler {
    repeats: false,
  })

  Numerals { strip: strip else panic("the glyphs don't fit in a texture") }
}

// How much ink is at an offset from the middle of a cell. `blur` is the size of a pixel.
pub fn Numerals.ink_at(self, number: Number, offset: Vec2, blur: F32) -> F32 {
  value = short_value(number)
  length = if value is some(short) { digit_count(short) } else { 3 }
  width = min(0.23, 0.62 / F32(length))
  size = vec2(width, max(width * 1.55, 0.2))
  at = offset / size + vec2(F32(length) / 2, 0.5)
  if not (0 <= at.x < F32(length) and 0 <= at.y < 1) { return 0 }

  glyph = if value is some(short) { digit_of(short, F32(length) - at.x) } else { dot }
  uv = vec2((F32(glyph) + at.x - floor(at.x)) / F32(dot + 1), at.y)
  @strip.sample(uv, mip_level: max(shading.log2(blur / size.y * F32(glyph_height)) - 0.3, 0)).a
}

fn short_value(number: Number) -> i32? {
  claim (result is none) == (value_of(number) > 999_999)
  claim if result is some(short) { short == value_of(number) }

  var value: i32 = 1
  for prime in 0..prime_count {
    invariant 1 <= value <= largest and value == multiplied_out(powers_of(number)[..prime])

    for power in 0..number.powers[prime] {
      invariant value == multiplied_out(powers_of(number)[..prime]) * primes[prime].power(power)

      proof arithmetic.part_is_no_larger(powers_of(number), prime, power + 1)
      value *%= i32.wrap(primes[prime])
      if value > largest { return none }
    }
  }

  value
}

fn digit_count(value: i32) -> i32 {
  var count: i32 = 1
  for limit in [10, 100, 1000, 10_000, 100_000] {
    if value >= limit { count +%= 1 }
  }

  count
}

// `from_end` is how many digits' widths it is to the number's right end.
fn digit_of(value: i32, from_end: F32) -> i32 {
  var rest = value
  for k in 1..6 {
    if from_end > F32(k) { rest /= 10 }
  }

  rest % 10
}
