// Grows an outline around a glyph, and ranks how strongly the glyph lays claim to each pixel.
//
// Where glyphs overlap, a pixel lights with the one that ranks highest there. A mark's ink comes
// first, then a letter's ink, and then the outline whose ink is nearest. The ranks fill a u16:
//
//   0                  the glyph doesn't reach this pixel
//   1 to 255 * 255     how far inside the outline's edge it is, in 255ths of a pixel
//   letter_ink + n     a letter covers it by n
//   mark_ink + n       a mark covers it by n
import masks
import ./font { Shape }
import ./picture { spot_of }

pub const letter_ink: u16 = 255 * 255
const mark_ink: u16 = letter_ink + 255

// How many ranks fill a vector.
pub const lanes = 16

// A shape, with room for the outline on each side. Both lists go row by row. There's a blank vector
// before and after each row, so that one can be read from anywhere that overlaps it.
pub data Stamp { width: Size, height: Size, stride: Size, fills: List<u8>, ranks: List<u16> }

pub fn Stamp.index(self, x: Int, y: Int) -> Int { lanes + y * @stride + x }

// How strongly a shape's ink lays claim to one of its pixels. Any mark beats any letter.
pub spec fn strength_of(shape: Shape, x: Int, y: Int) -> Int {
  ink = ink_of(shape, x, y)
  if ink > 0 and is_mark_row(shape, y) { 255 + ink } else { ink }
}

pub spec fn is_mark_row(shape: Shape, y: Int) -> Bool {
  not shape.letter.top <= y < shape.letter.bottom
}

pub spec fn ink_of(shape: Shape, x: Int, y: Int) -> Int {
  opaque

  claim 0 <= result <= 255
    and (result == 0 or (0 <= x < shape.box.width and 0 <= y < shape.box.height))

  is_inside = 0 <= x < shape.box.width and 0 <= y < shape.box.height
  if is_inside { shape.coverage.get(y * shape.box.width + x) else 0 } else { 0 }
}

// The stamp has the shape's ink at its strength, and nothing else in it ranks as high as ink does.
pub spec fn Stamp.is_of(self, shape: Shape, radius: Int) -> Bool {
  @width == shape.box.width + 2 * radius
    and @height == shape.box.height + 2 * radius
    and every y in 0..@height {
      every x in -lanes..@width + lanes {
        @has_strength(x, y, strength_of(shape, x - radius, y - radius))
      }
    }
}

pub spec fn Stamp.has_strength(self, x: Int, y: Int, strength: Int) -> Bool {
  opaque
  at = lanes + y * @stride + x
  (fill, rank) = (@fills.get(at) else 0, @ranks.get(at) else 0)
  if strength > 0 { fill > 0 and rank == letter_ink + strength } else { rank <= letter_ink }
}

// How far each pixel around a center is from it, in 255ths of a pixel. Each row goes on for a
// vector past the outline's reach, on both sides.
pub type Brush { radius: u8, stride: u32, distances: List<u16> }

pub fn Brush.new(radius: u8) -> Brush {
  stride = 2 * (lanes + u32(radius)) + 1
  distances = List.filled_by((2 * Int(radius) + 1) * stride, at => {
    (across, down) = (Int(at % stride) - lanes - radius, Int(at / stride) - radius)
    u16.of((255 * 255 * (across * across + down * down)).isqrt()) else u16.max_value()
  })

  Brush { radius, stride, distances }
}

pub simd fn Stamp.new(shape: Shape, brush: Brush) -> Stamp {
  require not shape.coverage.is_empty(), shape.coverage.size == shape.box.width * shape.box.height
  require shape.box.width > 0

  claim terminates
  claim result.is_of(shape, brush.radius)

  radius = Int(brush.radius)
  width = shape.box.width + 2 * radius
  height = shape.box.height + 2 * radius
  stride = width.round_up(lanes) + lanes
  size = lanes + stride * height
  var stamp = Stamp {
    width,
    height,
    stride,
    fills: List.filled(size, u8(0)),
    ranks: List.filled(size, u16(0)),
  }

  for y in 0..shape.box.height {
    invariant has_ink(stamp.fills, stride, shape, radius, y)

    row = shape.coverage[y * shape.box.width..][..shape.box.width]
    stamp.fills[stamp.index(radius, radius + y)..][..row.size].copy_from(row)
  }

  if radius > 0 { stamp.grow_outline(brush) }
  rank_ink(
    edit stamp.ranks[..size],
    stamp.fills[..size],
    stamp.index(0, radius + shape.letter.top),
    stamp.index(0, radius + shape.letter.bottom),
  )

  stamp
}

// The fills have the first `rows` rows of the shape, and are otherwise blank.
spec fn has_ink(fills: [u8], stride: Int, shape: Shape, radius: Int, rows: Int) -> Bool {
  every at, fill in fills {
    spot = spot_of(at - lanes, stride)
    fill
      == if at >= lanes and spot.y - radius < rows {
        ink_of(shape, spot.x - radius, spot.y - radius)
      } else {
        0
      }
  }
}

// The ink in `first..end` is the letter's, and the rest is a mark's. An outline never ranks above
// `letter_ink`. Capping it here spares a proof about the brush.
inline fn rank_ink(edit ranks: [u16], fills: [u8], first: Int, end: Int) {
  require ranks.size == fills.size

  claim every at, amount in fills {
    ink = if first <= at < end { letter_ink } else { mark_ink }
    if amount > 0 { ranks[at] == ink + amount } else { ranks[at] <= letter_ink }
  }

  for at, amount in fills {
    ink = if first <= at < end { letter_ink } else { mark_ink }
    ranks[at] = if amount > 0 { ink + amount } else { min(ranks[at], letter_ink) }
  }
}

// Ranks each pixel by how far inside the outline's edge it is. Partial ink reaches that much less
// far, so the outline is as smooth as the glyph.
//
// Only the glyph's edges matter. If a pixel's neighbor has as much ink, that reaches at least as
// far on its own side.
simd fn Stamp.grow_outline(edit self, brush: Brush) {
  claim identical(self, Stamp { ..old self, ranks: @ranks }) and @ranks.size == old @ranks.size

  (radius, stride) = (Int(brush.radius), @stride)
  for block in @index(0, radius)..@index(0, @height - radius) by lanes {
    beside = @fills[block - 1..][..lanes + 2]
    (above, below) = (@fills[block - stride..][..lanes], @fills[block + stride..][..lanes])
    tops = masks.bitmask_x16(k => above[k] < beside[k + 1])
    bottoms = masks.bitmask_x16(k => below[k] < beside[k + 1])
    sides = masks.bitmask_x16(k => min(beside[k], beside[k + 2]) < beside[k + 1])

    var edges = u64(tops | bottoms | sides)
    while edges != 0 {
      k = masks.first_set_bit(edges)
      edges = masks.clear_first_set_bit(edges)
      rows_up = radius * Int((tops >> k) & 1)
      rows_down = radius * Int((bottoms >> k) & 1)
      brush.dab(
        edit @ranks,
        stride,
        block + k,
        u16(255 * radius) + beside[k + 1],
        rows_up,
        rows_down,
      )
    }
  }
}

// Raises the ranks around `center` to what's left of `reach` at each.
inline fn Brush.dab(
  self,
  edit ranks: [u16],
  stride: Size,
  center: Int,
  reach: u16,
  rows_up: Int,
  rows_down: Int,
) {
  (left, first_row, row_count) = (center - @radius, -rows_up, rows_up + 1 + rows_down)
  for block in left.round_down(lanes)..=center + @radius by lanes {
    var at = block + first_row * stride
    var from = (@radius + first_row) * @stride + lanes + block - left
    for _ in 0..row_count {
      edit row = ranks[at..at + lanes]
      distances = @distances[from..from + lanes]
      for k in 0..lanes { row[k] = max(row[k], reach.saturating_sub(distances[k])) }
      at += stride
      from += @stride
    }
  }
}

// How much of a pixel of this rank an outline covers. It lies under the ink as well as around it.
pub fn outline_coverage(rank: u16) -> u8 { u8(min(rank, 255)) }
