// Lays a pattern's glyphs over each other, and works out what each syllable draws.
import ./color { Color }
import ./frame { Rect }
import ./layout { Row, Tagged }
import ./runs { Drawing, is_paint, lookahead, paint_of }
import ./stamp { Stamp, lanes, outline_coverage }
import ./style { Style }

// For each pixel of an area, row by row: the most ink that any glyph has there, the highest rank,
// and the first syllable to have that rank. There are no owners if there's only one syllable.
type Canvas { area: Rect, fills: List<u8>, ranks: List<u16>, owners: List<u32> }

// Returns a pattern's drawings, from left to right. `stamps` has one for each of its shapes.
pub fn drawings_of(pattern: Row, stamps: Map<Size, Stamp>, style: Style) -> List<Drawing> {
  glyphs = pattern.glyphs
  is_shared = glyphs[0].syllable != glyphs[glyphs.size - 1].syllable
  var canvas = Canvas.new(reach_of(glyphs, pattern, style), is_shared, style)
  for glyph in glyphs {
    box = glyph.placed.box
    stamp = stamps.get(glyph.placed.shape) else panic("each shape has a stamp")
    canvas.press(stamp, box.x - style.outline, box.y - style.outline, u32(glyph.syllable))
  }

  var drawings = glyphs.chunks_by(glyph => glyph.syllable).filter_map(own => {
    canvas.drawing(own[0].syllable, reach_of(own, pattern, style), style)
  })

  drawings.sort_by(drawing => drawing.box.x)
  drawings
}

// Returns a rectangle around what these glyphs draw in the pattern's columns.
fn reach_of(glyphs: [Tagged], pattern: Row, style: Style) -> Rect {
  var ink = glyphs[0].placed.box
  for glyph in glyphs { ink = ink.joined(glyph.placed.box) }
  reach = style.reach(ink)
  x = max(reach.x, 0)
  Rect { ..reach, x, width: min(reach.right(), pattern.area.width) - x }
}

// The canvas also has the pixels that cast a shadow on `shown`, and is a whole number of vectors
// wide.
fn Canvas.new(shown: Rect, is_shared: Bool, style: Style) -> Canvas {
  both =
    shown.joined(Rect { ..shown, x: shown.x - style.shadow_right, y: shown.y - style.shadow_down })
  area = Rect { ..both, width: both.width.round_up(lanes) }
  size = area.width * area.height + lanes
  Canvas {
    area,
    fills: List.filled(size, u8(0)),
    ranks: List.filled(size, u16(0)),
    owners: List.filled(if is_shared { size } else { 0 }, u32(0)),
  }
}

// Presses a stamp with its top left corner at this place in the pattern.
simd fn Canvas.press(edit self, stamp: Stamp, left: Int, top: Int, syllable: u32) {
  start = left - @area.x
  for x in max(0, start).round_down(lanes)..min(start + stamp.width, @area.width) by lanes {
    var at = (top - @area.y) * @area.width + x, from = stamp.index(x - start, 0)
    for _ in 0..stamp.height {
      edit fills = @fills[at..at + lanes]
      edit ranks = @ranks[at..at + lanes]
      new_fills = stamp.fills[from..from + lanes]
      new_ranks = stamp.ranks[from..from + lanes]
      if syllable > 0 and not @owners.is_empty() {
        edit owners = @owners[at..at + lanes]
        for k in 0..lanes {
          owners[k] = if new_ranks[k] > ranks[k] { syllable } else { owners[k] }
        }
      }

      for k in 0..lanes { ranks[k] = max(ranks[k], new_ranks[k]) }
      for k in 0..lanes { fills[k] = max(fills[k], new_fills[k]) }
      at += @area.width
      from += stamp.stride
    }
  }
}

// Returns what a syllable draws in a box, without any blank rows above or below.
fn Canvas.drawing(self, syllable: Size, box: Rect, style: Style) -> Drawing? {
  size = box.width * box.height
  var paints = List.filled(size + lookahead, u16(0)), shadows = List.filled(size + lookahead, u8(0))
  @read(u32(syllable), box, style, edit paints, edit shadows)

  top = (try paints[..size].find_where(paint => paint != 0)) / box.width
  height = (try paints[..size].find_last_where(paint => paint != 0)) / box.width + 1 - top
  start = top * box.width
  Drawing(syllable, Rect { ..box, y: box.y + top, height }, paints[start..], shadows[start..])
}

// Gives each pixel of the box its paint, which is 0 if it's another syllable's, and its shadow. A
// row's last vector spills into the next row, which then writes over it.
simd fn Canvas.read(
  self,
  syllable: u32,
  box: Rect,
  style: Style,
  edit paints: [u16],
  edit shadows: [u8],
) {
  claim if (old paints).all(paint => is_paint(paint)) { paints.all(paint => is_paint(paint)) }

  has_outline = style.outline > 0
  has_shadow = style.shadow_right != 0 or style.shadow_down != 0
  to_caster = -(Int(style.shadow_down) * @area.width + style.shadow_right)

  // A shadow that's hidden is left out, since it would only break up the runs.
  hiding_fill = hiding_coverage(style.unsung.fill, style.sung.fill)
  hiding_outline = hiding_coverage(style.unsung.outline, style.sung.outline)
  for y in 0..box.height {
    row = (box.y + y - @area.y) * @area.width + box.x - @area.x
    for x in 0..box.width by lanes {
      (at, from, to) = (row + x, row + x + to_caster, y * box.width + x)
      (fills, ranks) = (@fills[at..at + lanes], @ranks[at..at + lanes])

      // The shadow is cast by the outline, or by the ink if there's none.
      var outline = [u16(0); lanes], shadow = [u16(0); lanes], paint = [u16(0); lanes]
      if has_outline {
        casters = @ranks[from..from + lanes]
        for k in 0..lanes { outline[k] = outline_coverage(ranks[k]) }
        for k in 0..lanes { shadow[k] = outline_coverage(casters[k]) }
      } else {
        casters = @fills[from..from + lanes]
        for k in 0..lanes { shadow[k] = casters[k] }
      }

      for k in 0..lanes {
        is_hidden =
          (not has_shadow) | (u16(fills[k]) == hiding_fill) | (outline[k] == hiding_outline)
        shadow[k] = if is_hidden { 0 } else { shadow[k] }
        paint[k] = paint_of(fills[k], outline[k], shadow[k])
      }

      if not @owners.is_empty() {
        (owners, casters) = (@owners[at..at + lanes], @owners[from..from + lanes])
        for k in 0..lanes {
          (is_owner, is_caster) = (owners[k] == syllable, casters[k] == syllable)
          is_own = if ranks[k] > 0 { is_owner } else { is_caster }
          paint[k] = if is_own { paint[k] } else { 0 }
        }
      }

      paints[to..to + lanes].copy_from(paint)
      edit row_shadows = shadows[to..to + lanes]
      for k in 0..lanes { row_shadows[k] = u8.wrap(shadow[k]) }
    }
  }
}

// The coverage at which a layer hides what's under it in both looks. None does unless it's solid.
fn hiding_coverage(unsung: Color, sung: Color) -> u16 {
  if unsung.alpha == 255 and sung.alpha == 255 { 255 } else { 256 }
}
