// Grows an outline around a glyph, and ranks how strongly the glyph lays claim to each pixel.
//
// Where glyphs overlap, a pixel lights with the one that ranks highest there. A mark's ink comes
// first, then a letter's ink, and then the outline whose ink is nearest. The ranks fill a u16:
//
//   0                  the glyph doesn't reach this pixel
//   1 to 255 * 255     how far inside the outline's edge it is, in 255ths of a pixel
//   letter_ink + n     a letter covers it by n
//   mark_ink + n       a mark covers it by n
import ./font { Shape }

const letter_ink: u16 = 255 * 255
const mark_ink: u16 = letter_ink + 255

// How many ranks fill a vector.
pub const lanes = 16

// A shape, with room for the outline on each side. Both lists go row by row. There's a blank vector
// before and after each row, so that one can be read from anywhere that overlaps it.
pub data Stamp { width: Size, height: Size, stride: Size, fills: List<u8>, ranks: List<u16> }

pub fn Stamp.index(self, x: Int, y: Int) -> Int { lanes + y * @stride + x }

pub fn Stamp.new(shape: Shape, outline: u8) -> Stamp {
  require not shape.coverage.is_empty()

  radius = Int(outline)
  width = shape.box.width + 2 * radius
  height = shape.box.height + 2 * radius
  stride = width.round_up(lanes) + lanes

  var fills = List.filled(lanes + stride * height, u8(0))
  for y, row in shape.coverage.chunks(shape.box.width) {
    fills[lanes + (radius + y) * stride + radius..][..row.size].copy_from(row)
  }

  var ranks = grown(fills, stride, radius)
  ink = if shape.has_mark { mark_ink } else { letter_ink }
  for at, amount in fills {
    if amount > 0 { ranks[at] = ink + amount }
  }

  Stamp { width, height, stride, fills, ranks }
}

// Returns how far inside the outline's edge each pixel is. Partial ink reaches that much less far,
// so the outline is as smooth as the glyph.
simd fn grown(fills: [u8], stride: Size, radius: Int) -> List<u16> {
  require 0 <= radius <= 255

  // The blank border keeps the rows apart, so one pass moves the whole bitmap by any offset.
  corner = radius * stride + radius
  full = u16(255 * radius)
  reaches = fills[corner..fills.size - corner].map(n => if n == 0 { u16(0) } else { full + n })

  var depths = List.filled(fills.size, u16(0))
  for right in -radius..=radius {
    for down in -radius..=radius {
      distance = (255 * 255 * (right * right + down * down)).isqrt()
      if distance >= 255 * (radius + 1) { continue }
      from = corner + down * stride + right
      deepen(edit depths[from..from + reaches.size], reaches, u16(distance))
    }
  }

  depths
}

inline fn deepen(edit depths: [u16], reaches: [u16], distance: u16) {
  require depths.size == reaches.size

  for at in 0..depths.size {
    depths[at] = max(depths[at], reaches[at].saturating_sub(distance))
  }
}

// How much of a pixel of this rank an outline covers. It lies under the ink as well as around it.
pub fn outline_coverage(rank: u16) -> u8 { u8(min(rank, 255)) }
