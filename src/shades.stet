// The colors that a run stands for, before it's sung and after.
import ./color { Coverage, Pixel }
import ./runs {
  Dot, are_runs, check_is_paint, coverage_of, dot_of, dots_of, is_paint, longest_run,
  over_partial_shadow,
}
import ./style { Style }

// A pixel before it's sung, and the bits of that which singing flips. From the lowest byte, each
// has red, green, blue and the key.
pub data Shade { unsung: u32, flips: u32 }

pub spec fn byte_of(word: u32, channel: Int) -> u8 {
  u8.wrap(match channel {
    0 => word
    1 => word >> 8
    2 => word >> 16
    else => word >> 24
  })
}

pub spec fn dot_shade(dot: Dot, style: Style) -> Shade {
  opaque
  shade_of(coverage_of(dot.paint, dot.partial_shadow, style), style)
}

// What a dot looks like, before it's sung or after.
pub spec fn dot_pixel(dot: Dot, style: Style, is_sung: Bool) -> Pixel {
  look = if is_sung { style.sung } else { style.unsung }
  look.blend(coverage_of(dot.paint, dot.partial_shadow, style))
}

pub proof fn shade_has_both_looks(dot: Dot, style: Style) {
  spec shade = dot_shade(dot, style)

  claim is_packed(shade.unsung, dot_pixel(dot, style, false))
  claim is_packed(shade.unsung ^ shade.flips, dot_pixel(dot, style, true))
  claim if dot.paint == 0 { shade == Shade { unsung: 0, flips: 0 } }
}

pub proof fn key_stays_put(dot: Dot, style: Style) {
  require style.sung.has_key_of(style.unsung)

  claim byte_of(dot_shade(dot, style).flips, 3) == 0
}

// The shade of each paint that doesn't depend on a partial shadow.
pub type Palette { pub readonly style: Style, shades: List<Shade> }
  where shades.size == over_partial_shadow
  claim every paint, shade in @shades {
    if is_paint(paint) { shade == dot_shade(dot_of(u16(paint), 0), @style) }
  }

pub fn Palette.new(style: Style) -> Palette {
  claim result.style == style

  var shades = List.filled(over_partial_shadow, Shade { unsung: 0, flips: 0 })
  for paint in 0..over_partial_shadow {
    if check_is_paint(u16(paint)) {
      shades[paint] = shade_of(coverage_of(u16(paint), 0, style), style)
    }
  }

  Palette { style, shades }
}

fn shade_of(coverage: Coverage, style: Style) -> Shade {
  claim never panics
  claim is_packed(result.unsung, style.unsung.blend(coverage))
  claim is_packed(result.unsung ^ result.flips, style.sung.blend(coverage))

  unsung = packed(style.unsung.blend(coverage))
  Shade { unsung, flips: unsung ^ packed(style.sung.blend(coverage)) }
}

fn packed(pixel: Pixel) -> u32 {
  claim is_packed(result, pixel)

  [pixel.red, pixel.green, pixel.blue, pixel.key].load_le32(0)
}

pub spec fn is_packed(word: u32, pixel: Pixel) -> Bool {
  byte_of(word, 0) == pixel.red
    and byte_of(word, 1) == pixel.green
    and byte_of(word, 2) == pixel.blue
    and byte_of(word, 3) == pixel.key
}

// Returns the shade of the run at `next`, and its length, and moves on to the one after.
pub inline fn Palette.read_run(self, runs: [u16], edit next: Size) -> (Shade, Size) {
  spec dots = dots_of(runs[old next..])

  proved require next < runs.size, are_runs(runs[next..])

  claim never panics
  claim old next < next <= runs.size and are_runs(runs[next..])
  claim 1 <= result.1 <= min(longest_run, dots.size) and dots[result.1..] == dots_of(runs[next..])
  claim every dot in dots[..result.1] { dot_shade(dot, @style) == result.0 }

  run = runs[next]
  next += 1
  (paint, length) = (run >> 4, (run & 15) + 1)
  if paint < over_partial_shadow { return (@shades[paint], length) }

  next += 1
  (shade_of(coverage_of(paint, u8(runs[next - 1]), @style), @style), length)
}
