// Lays a pattern's glyphs over each other, and works out what each syllable draws.
part proofs/canvas

import ./color { Color }
import ./font { Font, Shape }
import ./frame { Rect }
import ./grid { Row }
import ./picture { Spot, row_is_contiguous, spot_of }
import ./pieces { Drawing, are_disjoint }
import ./runs { is_paint, lookahead, paint_of }
import ./stamp { Stamp, ink_of, is_mark_row, lanes, letter_ink, outline_coverage, strength_of }
import ./style { Style }
import ./words { Tagged }

// For each pixel of an area, row by row: the most ink that any glyph has there, the highest rank,
// and the first syllable to have that rank. There are no owners if there's only one syllable.
type Canvas { area: Rect, fills: List<u8>, ranks: List<u16>, owners: List<u32> }

// Which syllable has a claim on a pixel, and how strong its ink is there.
pub spec data Hold { strength: Int, syllable: Int }

// Of the glyphs that have ink at a pixel, this is the strongest, or the first of equals.
pub spec fn strongest(glyphs: [Tagged], font: Font, x: Int, y: Int) -> Hold {
  claim result.strength >= 0

  last = glyphs.last() else return Hold { strength: 0, syllable: 0 }
  earlier = strongest(glyphs[..glyphs.size - 1], font, x, y)
  strength = strength_at(last, font, x, y)
  if strength > earlier.strength { Hold { strength, syllable: last.syllable } } else { earlier }
}

spec fn strength_at(glyph: Tagged, font: Font, x: Int, y: Int) -> Int {
  shape = font.shape_numbered(glyph.placed.shape) else return 0
  strength_of(shape, x - glyph.placed.box.x, y - glyph.placed.box.y)
}

spec fn has_mark_at(glyph: Tagged, font: Font, x: Int, y: Int) -> Bool {
  font.shape_numbered(glyph.placed.shape) is some(shape)
    and is_mark_row(shape, y - glyph.placed.box.y)
    and ink_of(shape, x - glyph.placed.box.x, y - glyph.placed.box.y) > 0
}

// Wherever a mark has any ink, its own syllable is the strongest, whatever letters it hangs over.
// Only another syllable's mark can take a pixel from it.
pub proof fn a_mark_keeps_its_pixels(glyphs: [Tagged], font: Font, mark: Tagged, x: Int, y: Int) {
  require glyphs.has(mark), has_mark_at(mark, font, x, y)
  require every other in glyphs {
    other.syllable == mark.syllable or not has_mark_at(other, font, x, y)
  }

  claim strongest(glyphs, font, x, y).strength > 0
  claim strongest(glyphs, font, x, y).syllable == mark.syllable

  strongest_is_one_of_them(glyphs, font, x, y)
}

pub spec fn are_stamps_of(stamps: Map<Size, Stamp>, font: Font, radius: Int) -> Bool {
  every number, stamp in stamps {
    font.shape_numbered(number) is some(shape) and stamp.is_of(shape, radius)
  }
}

// Returns a pattern's drawings, from left to right. `stamps` has one for each of its shapes.
pub fn drawings_of(
  pattern: Row,
  font: ProofOnly<Font>,
  stamps: Map<Size, Stamp>,
  style: Style,
) -> List<Drawing> {
  require pattern.glyphs.is_sorted_by(glyph => glyph.syllable)
  proved require are_stamps_of(stamps, font, style.outline)

  claim terminates

  // No pixel is drawn twice, and each that has ink is drawn by the syllable that's strongest there.
  claim are_disjoint(result)
  claim every glyph in pattern.glyphs { is_drawn(glyph, pattern, font, result) }

  glyphs = pattern.glyphs
  canvas = Canvas.of(glyphs, reach_of(glyphs, pattern, style), font, stamps, style)

  var drawings = List<Drawing>(), first: Size = 0
  while first < glyphs.size {
    // Each syllable so far has drawn all that it won, and only what it owns.
    invariant every glyph in glyphs[..first] { is_drawn(glyph, pattern, font, drawings) }
    invariant first <= glyphs.size and are_disjoint(drawings)
    invariant every drawing in drawings { canvas.owns(drawing, style) }
    invariant every drawing in drawings {
      first == glyphs.size or drawing.syllable < glyphs[first].syllable
    }

    invariant drawings.is_empty() or first == glyphs.size or not canvas.owners.is_empty()

    syllable = glyphs[first].syllable
    end = glyphs.partition_point(glyph => glyph.syllable <= syllable)
    own = glyphs[first..end]
    spec before = drawings
    made = canvas.drawing(syllable, reach_of(own, pattern, style), style)
    prove every glyph in own {
      every spot: Spot {
        if is_won(glyph, pattern, font, spot) { made is some(drawing) and drawing.draws(spot) }
      }
    } by {
      strongest_is_drawn(canvas, glyphs, font, style, spot)
    }

    if made is some(drawing) { drawings.push(drawing) }
    first = end
  }

  drawings.sort_by(drawing => drawing.box.x)
  drawings
}

// The pixel is in the glyph's box and the pattern's columns, and the glyph's syllable is strongest.
spec fn is_won(glyph: Tagged, pattern: Row, font: Font, spot: Spot) -> Bool {
  hold = strongest(pattern.glyphs, font, spot.x, spot.y)
  glyph.placed.box.has(spot.x, spot.y)
    and 0 <= spot.x < pattern.area.width
    and hold.strength > 0
    and hold.syllable == glyph.syllable
}

pub spec fn is_drawn(glyph: Tagged, pattern: Row, font: Font, drawings: [Drawing]) -> Bool {
  every spot: Spot {
    if is_won(glyph, pattern, font, spot) {
      any drawing in drawings { drawing.syllable == glyph.syllable and drawing.draws(spot) }
    }
  }
}

fn Canvas.of(
  glyphs: [Tagged],
  shown: Rect,
  font: ProofOnly<Font>,
  stamps: Map<Size, Stamp>,
  style: Style,
) -> Canvas {
  proved require are_in_order(glyphs), are_stamps_of(stamps, font, style.outline)

  claim result.has_glyphs(glyphs, font) and result.area.holds(shown)
  claim not result.owners.is_empty()
    or every glyph in glyphs { glyph.syllable == glyphs[0].syllable }

  is_shared = glyphs[0].syllable != glyphs[glyphs.size - 1].syllable
  var canvas = Canvas.new(shown, is_shared, style)
  for glyph in glyphs {
    box = glyph.placed.box
    stamp = stamps.get(glyph.placed.shape) else panic("each shape has a stamp")
    spec shape = font.shape_numbered(glyph.placed.shape) else never
    canvas.press(stamp, proof_only(shape), box.x, box.y, style.outline, u32(glyph.syllable))
  }

  canvas
}

// Returns a rectangle around what these glyphs draw in the pattern's columns.
fn reach_of(glyphs: [Tagged], pattern: Row, style: Style) -> Rect {
  claim every glyph in glyphs {
    every spot: Spot {
      if glyph.placed.box.has(spot.x, spot.y) and 0 <= spot.x < pattern.area.width {
        result.has(spot.x, spot.y)
      }
    }
  }

  var ink = glyphs[0].placed.box
  for glyph in glyphs { ink = ink.joined(glyph.placed.box) }

  reach = style.reach(ink)
  x = max(reach.x, 0)
  Rect { ..reach, x, width: min(reach.right(), pattern.area.width) - x }
}

// The canvas also has the pixels that cast a shadow on `shown`, and is a whole number of vectors
// wide.
fn Canvas.new(shown: Rect, is_shared: Bool, style: Style) -> Canvas {
  require shown.width > 0, shown.height > 0

  claim result.area.holds(shown) and result.area.width % lanes == 0
  claim every at in 0..result.area.width * result.area.height {
    result.cell(at) == Cell { fill: 0, rank: 0, owner: 0 }
  }

  claim not is_shared or not result.owners.is_empty()

  both =
    shown.joined(Rect { ..shown, x: shown.x - style.shadow_right, y: shown.y - style.shadow_down })
  area = Rect { ..both, width: both.width.round_up(lanes) }
  size = area.width * area.height + lanes
  Canvas {
    area,
    fills: List.filled(size, u8(0)),
    ranks: List.filled(size, u16(0)),
    owners: List.filled(if is_shared { size } else { 0 }, u32(0)),
  }
}

// Presses a shape's stamp, with the top left corner of its ink at this place in the pattern.
simd fn Canvas.press(
  edit self,
  stamp: Stamp,
  shape: ProofOnly<Shape>,
  left: Int,
  top: Int,
  radius: u8,
  syllable: u32,
) {
  spec ink_x = left - old @area.x
  spec ink_y = top - old @area.y

  proved require stamp.is_of(shape, radius), @area.width > 0, @area.width % lanes == 0

  claim @is_like(old self) and every at in 0..@area.width * @area.height {
    spot = spot_of(at, @area.width)
    @cell(at).is_pressed(
      (old self).cell(at),
      strength_of(shape, spot.x - ink_x, spot.y - ink_y),
      syllable,
      @owners.size > 0,
    )
  }

  (start, first_row) = (left - radius - @area.x, top - radius - @area.y)
  for x in max(0, start).round_down(lanes)..min(start + stamp.width, @area.width) by lanes {
    var at = first_row * @area.width + x, from = stamp.index(x - start, 0)
    for y in 0..stamp.height {
      invariant at == (first_row + y) * @area.width + x
        and from == lanes + y * stamp.stride + x - start
      invariant @is_pressed(old self, shape, ink_x, ink_y, syllable, x, first_row + y)

      prove x % lanes == 0 and x + lanes <= @area.width
      proof row_is_contiguous(@area.width * @area.height, @area.width, first_row + y)
      (new_fills, new_ranks) = (stamp.fills[from..from + lanes], stamp.ranks[from..from + lanes])
      prove every k in 0..lanes {
        strength = strength_of(shape, x + k - ink_x, y - radius)
        if strength > 0 {
          new_fills[k] > 0 and new_ranks[k] == letter_ink + strength
        } else {
          new_ranks[k] <= letter_ink
        }
      }

      @press_vector(at, new_fills, new_ranks, syllable)
      at += @area.width
      from += stamp.stride
    }
  }
}

inline fn Canvas.press_vector(
  edit self,
  at: Int,
  new_fills: [u8],
  new_ranks: [u16],
  syllable: u32,
) {
  require new_fills.size == lanes, new_ranks.size == lanes

  claim @is_like(old self) and every i in 0..@area.width * @area.height {
    (now, was) = (@cell(i), (old self).cell(i))
    if at <= i < at + lanes {
      is_taken = syllable > 0 and @owners.size > 0 and new_ranks[i - at] > was.rank
      now.fill == max(was.fill, new_fills[i - at])
        and now.rank == max(was.rank, new_ranks[i - at])
        and now.owner == if is_taken { syllable } else { was.owner }
    } else {
      now == was
    }
  }

  edit fills = @fills[at..at + lanes]
  edit ranks = @ranks[at..at + lanes]
  if syllable > 0 and not @owners.is_empty() {
    edit owners = @owners[at..at + lanes]
    for k in 0..lanes {
      owners[k] = if new_ranks[k] > ranks[k] { syllable } else { owners[k] }
    }
  }

  for k in 0..lanes { ranks[k] = max(ranks[k], new_ranks[k]) }
  for k in 0..lanes { fills[k] = max(fills[k], new_fills[k]) }
}

// Returns what a syllable draws in a box, without any blank rows above or below.
fn Canvas.drawing(self, syllable: Size, box: Rect, style: Style) -> Drawing? {
  require box.width > 0, box.height > 0

  claim if result is some(drawing) { drawing.syllable == syllable and @owns(drawing, style) }
  claim every spot: Spot {
    if box.has(spot.x, spot.y) {
      @allows(result is some(drawing) and drawing.draws(spot), syllable, spot.x, spot.y, style)
    }
  }

  size = box.width * box.height
  var paints = List.filled(size + lookahead, u16(0)), shadows = List.filled(size + lookahead, u8(0))
  @read(u32(syllable), box, style, edit paints, edit shadows)
  prove every spot: Spot {
    if box.has(spot.x, spot.y) {
      at = (spot.y - box.y) * box.width + spot.x - box.x
      0 <= at < size and @allows(paints[at] != 0, syllable, spot.x, spot.y, style)
    }
  }

  top = (try paints[..size].find_where(paint => paint != 0)) / box.width
  height = (try paints[..size].find_last_where(paint => paint != 0)) / box.width + 1 - top
  start = top * box.width
  drawing =
    Drawing(syllable, Rect { ..box, y: box.y + top, height }, paints[start..], shadows[start..])
  prove every spot: Spot {
    drawing.draws(spot)
      == (box.has(spot.x, spot.y) and paints[(spot.y - box.y) * box.width + spot.x - box.x] != 0)
  }

  drawing
}

// Gives each pixel of the box its paint, which is 0 if it's another syllable's, and its shadow. A
// row's last vector spills into the next row, which then writes over it.
simd fn Canvas.read(
  self,
  syllable: u32,
  box: Rect,
  style: Style,
  edit paints: [u16],
  edit shadows: [u8],
) {
  proved require box.width > 0, box.height > 0, box.width * box.height <= paints.size
  proved require paints.all(paint => is_paint(paint))

  claim paints.all(paint => is_paint(paint))
  claim @has_read(paints, box.width * box.height, syllable, box, style)

  has_outline = style.outline > 0
  has_shadow = style.shadow_right != 0 or style.shadow_down != 0
  to_caster = -(Int(style.shadow_down) * @area.width + style.shadow_right)

  // A shadow that's hidden is left out, since it would only break up the runs.
  hiding_fill = hiding_coverage(style.unsung.fill, style.sung.fill)
  hiding_outline = hiding_coverage(style.unsung.outline, style.sung.outline)
  for y in 0..box.height {
    row = (box.y + y - @area.y) * @area.width + box.x - @area.x
    for x in 0..box.width by lanes {
      // The paints are right as far as this vector.
      invariant @has_read(paints, y * box.width + x, syllable, box, style)

      (at, from, to) = (row + x, row + x + to_caster, y * box.width + x)
      (fills, ranks) = (@fills[at..at + lanes], @ranks[at..at + lanes])

      // The shadow is cast by the outline, or by the ink if there's none.
      var outline = [u16(0); lanes], shadow = [u16(0); lanes], paint = [u16(0); lanes]
      if has_outline {
        casters = @ranks[from..from + lanes]
        for k in 0..lanes { outline[k] = outline_coverage(ranks[k]) }
        for k in 0..lanes { shadow[k] = outline_coverage(casters[k]) }
      } else {
        casters = @fills[from..from + lanes]
        for k in 0..lanes { shadow[k] = casters[k] }
      }

      for k in 0..lanes {
        is_hidden =
          (not has_shadow) | (u16(fills[k]) == hiding_fill) | (outline[k] == hiding_outline)
        shadow[k] = if is_hidden { 0 } else { shadow[k] }
        paint[k] = paint_of(fills[k], outline[k], shadow[k])
      }

      // Any ink has a paint, until it's known whose it is.
      prove every k in 0..lanes { fills[k] == 0 or paint[k] != 0 }
      spec anyones = paint
      if not @owners.is_empty() {
        (owners, casters) = (@owners[at..at + lanes], @owners[from..from + lanes])
        for k in 0..lanes {
          (is_owner, is_caster) = (owners[k] == syllable, casters[k] == syllable)
          is_own = if ranks[k] > 0 { is_owner } else { is_caster }
          paint[k] = if is_own { paint[k] } else { 0 }
        }
      }

      // The syllable keeps just its own. Without this step, the next takes a long search.
      prove every k in 0..lanes {
        decider = if ranks[k] > 0 { at + k } else { from + k }
        paint[k] == if @owners.is_empty() or @owners[decider] == syllable { anyones[k] } else { 0 }
      }

      prove every k in 0..lanes {
        @allows(paint[k] != 0, syllable, box.x + x + k, box.y + y, style)
      } by {
        // These are the pixel's own cell, and the one that casts a shadow on it.
        prove @index(box.x + x + k, box.y + y) == at + k
          and @index(box.x + x + k - style.shadow_right, box.y + y - style.shadow_down) == from + k
      }

      paints[to..to + lanes].copy_from(paint)
      edit row_shadows = shadows[to..to + lanes]
      for k in 0..lanes { row_shadows[k] = u8.wrap(shadow[k]) }
    }
  }
}

// The coverage at which a layer hides what's under it in both looks. None does unless it's solid.
fn hiding_coverage(unsung: Color, sung: Color) -> u16 {
  if unsung.alpha == 255 and sung.alpha == 255 { 255 } else { 256 }
}
