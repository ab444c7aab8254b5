// Grows an outline around a glyph, and ranks how strongly the glyph lays claim to each pixel.
//
// Where glyphs overlap, a pixel lights with the one that ranks highest there. A mark's ink comes
// first, then a letter's ink, and then the outline whose ink is nearest. The ranks fill a u16:
//
//   0                  the glyph doesn't reach this pixel
//   1 to 255 * 255     how far inside the outline's edge it is, in 255ths of a pixel
//   letter_ink + n     a letter covers it by n
//   mark_ink + n       a mark covers it by n
import ./font { Shape }

const letter_ink: u16 = 255 * 255
const mark_ink: u16 = letter_ink + 255

// A shape, with room for the outline on each side. Both lists go column by column.
pub data Stamp { width: Size, height: Size, fills: List<u8>, ranks: List<u16> }

pub fn Stamp.new(shape: Shape, outline: u8) -> Stamp {
  require not shape.coverage.is_empty()

  radius = Int(outline)
  width = shape.box.width + 2 * radius
  height = shape.box.height + 2 * radius

  var fills = List.filled(width * height, u8(0))
  for at, amount in shape.coverage {
    fills[(radius + at % shape.box.width) * height + radius + at / shape.box.width] = amount
  }

  var ranks = grown(fills, height, radius)
  ink = if shape.has_mark { mark_ink } else { letter_ink }
  for at, amount in fills {
    if amount > 0 { ranks[at] = ink + amount }
  }

  Stamp { width, height, fills, ranks }
}

// Returns how far inside the outline's edge each pixel is. Partial ink reaches that much less far,
// so the outline is as smooth as the glyph.
simd fn grown(fills: [u8], height: Size, radius: Int) -> List<u16> {
  require 0 <= radius <= 255

  // The blank border keeps the columns apart, so one pass moves the whole bitmap by any offset.
  corner = radius * height + radius
  full = u16(255 * radius)
  reaches = fills[corner..fills.size - corner].map(n => if n == 0 { u16(0) } else { full + n })

  var depths = List.filled(fills.size, u16(0))
  for right in -radius..=radius {
    for down in -radius..=radius {
      distance = (255 * 255 * (right * right + down * down)).isqrt()
      if distance >= 255 * (radius + 1) { continue }
      from = corner + right * height + down
      deepen(edit depths[from..from + reaches.size], reaches, u16(distance))
    }
  }

  depths
}

inline fn deepen(edit depths: [u16], reaches: [u16], distance: u16) {
  require depths.size == reaches.size

  for at in 0..depths.size {
    depths[at] = max(depths[at], reaches[at].saturating_sub(distance))
  }
}

// How much of a pixel of this rank an outline covers. It lies under the ink as well as around it.
pub fn outline_coverage(rank: u16) -> u8 { u8(min(rank, 255)) }
