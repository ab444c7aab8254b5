// Runs of fill, outline and shadow, which is how a song keeps its lettering.
import masks
import ./color { Coverage, Pixel }
import ./frame { Rect }
import ./style { Style }

// What one syllable draws of a pattern. Its runs cover its box row by row, and may go on from the
// end of one row to the start of the next. They share no pixel with another syllable's.
pub data Drawing { syllable: Size, box: Rect, runs: List<u16> }

// A drawing as it's kept. Its runs end where the next one's start.
pub data Piece { first_run: Size, syllable: u32, x: u16, y: u16, width: u16, height: u16 }

// A song's pieces. One list holds all of their runs, since hundreds would leave gaps in the heap.
pub type Pieces { pub readonly all: List<Piece>, runs: List<u16> }

pub fn Pieces.new(groups: [List<Drawing>]) -> Pieces {
  var pieces = Pieces { all: [], runs: [] }
  pieces.all.reserve_exact(groups.sum(drawings => Int(drawings.size)))
  pieces.runs.reserve_exact(groups.sum(drawings => drawings.sum(drawing => Int(drawing.runs.size))))
  for drawings in groups {
    for drawing in drawings {
      box = drawing.box
      pieces.all.push(Piece {
        first_run: pieces.runs.size,
        syllable: u32(drawing.syllable),
        x: u16(box.x),
        y: u16(box.y),
        width: u16(box.width),
        height: u16(box.height),
      })

      pieces.runs.extend(drawing.runs)
    }
  }

  pieces
}

pub fn Pieces.runs_of(self, number: Size) -> [u16] {
  @runs[@all[number].first_run..(@all.get(number + 1)?.first_run else @runs.size)]
}

// A run is 16 bits. From the top, they are:
//
//   2 bits    what's behind it: no shadow that shows, a whole one, or part of one
//   2 bits    the topmost layer: shadow, outline or fill
//   8 bits    how much that layer covers, so a shadow of 0 is nothing at all
//   4 bits    its length, less one
//
// The first twelve are its paint. If it's over part of a shadow, the next item says how much.
pub const longest_run = 16
const outline_layer: u16 = 1 << 8
const fill_layer: u16 = 2 << 8
const over_shadow: u16 = 1 << 10
const over_partial_shadow: u16 = 2 << 10

// Under any fill the outline is whole, or else the style has none, so it needn't be kept.
pub inline fn paint_of(fill: u16, outline: u16, shadow: u16) -> u16 {
  behind = if shadow == 0 {
    u16(0)
  } else if shadow == 255 {
    over_shadow
  } else {
    over_partial_shadow
  }

  if fill > 0 {
    behind | fill_layer | fill
  } else if outline > 0 {
    behind | outline_layer | outline
  } else {
    shadow
  }
}

fn coverage_of(paint: u16, partial_shadow: u8, style: Style) -> Coverage {
  amount = u8(paint & 255)
  shadow = if paint & over_shadow != 0 { u8(255) } else { partial_shadow }
  if paint & fill_layer != 0 {
    Coverage { fill: amount, outline: if style.outline > 0 { 255 } else { 0 }, shadow }
  } else if paint & outline_layer != 0 {
    Coverage { fill: 0, outline: amount, shadow }
  } else {
    Coverage { fill: 0, outline: 0, shadow: amount }
  }
}

// How far past its last pixel `encode` reads.
pub const lookahead = 65

// Returns the runs of the first `count` pixels, given each one's paint and shadow.
pub simd fn encode(paints: [u16], shadows: [u8], count: Size) -> List<u16> {
  require count + lookahead <= paints.size, count + lookahead <= shadows.size

  var runs = List<u16>(), start = 0
  runs.reserve(count / 3)
  for block in 0..count by 64 {
    these = paints[block..block + lookahead]
    var ends =
      masks.bitmask_x64(k => (these[k] != these[k + 1]) | (these[k] >= over_partial_shadow))
    if count - block <= 64 {
      last = u64(1) << (count - block - 1)
      ends = (ends & (last - 1)) | last
    }

    while ends != 0 {
      k = masks.first_set_bit(ends)
      ends = masks.clear_first_set_bit(ends)
      paint = these[k]
      while block + k - start >= longest_run {
        runs.push((paint <<% 4) | (longest_run - 1))
        start += longest_run
      }

      runs.push((paint <<% 4) | u16(block + k - start))
      if paint >= over_partial_shadow { runs.push(shadows[block + k]) }
      start = block + k + 1
    }
  }

  runs
}

// A pixel before it's sung, and the bits of that which singing flips. From the lowest byte, each
// has red, green, blue and the key.
pub data Shade { unsung: u32, flips: u32 }

// The shade of each paint that doesn't depend on a partial shadow.
pub type Palette { pub readonly style: Style, shades: List<Shade> }
  where shades.size == over_partial_shadow

pub fn Palette.new(style: Style) -> Palette {
  var shades = List.filled(over_partial_shadow, Shade { unsung: 0, flips: 0 })
  for layer in [
    0,
    outline_layer,
    fill_layer,
    over_shadow | outline_layer,
    over_shadow | fill_layer,
  ] {
    for paint in layer..layer + 256 {
      shades[paint] = shade_of(coverage_of(u16(paint), 0, style), style)
    }
  }

  Palette { style, shades }
}

fn shade_of(coverage: Coverage, style: Style) -> Shade {
  unsung = packed(style.unsung.blend(coverage))
  Shade { unsung, flips: unsung ^ packed(style.sung.blend(coverage)) }
}

fn packed(pixel: Pixel) -> u32 { [pixel.red, pixel.green, pixel.blue, pixel.key].load_le32(0) }

// Returns the shade of the run at `next`, and its length, and moves on to the one after.
pub inline fn Palette.read_run(self, runs: [u16], edit next: Size) -> (Shade, Size) {
  run = runs[next]
  next += 1
  (paint, length) = (run >> 4, (run & 15) + 1)
  if paint < over_partial_shadow { return (@shades[paint], length) }

  next += 1
  (shade_of(coverage_of(paint, u8(runs[next - 1]), @style), @style), length)
}
