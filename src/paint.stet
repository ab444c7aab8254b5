// Paints pages, and the highlight, from their sprites.
part proofs/highlight, proofs/turn

import ./frame { Frame, Rect, holds, include, longest_side }
import ./model { Art, others_add_nothing }
import ./page { Page, Slice, Span, rows_are_apart, slice_is_in_its_row, slices_are_on_screen }
import ./picture { Patch, Spot, block_size, clear, flip, spot_of }
import ./planes { Extent, Plane }
import ./sprites { Sprites, key_needs_no_flips }
import ./sweep { Highlight }

// The page is one of the sprites' song, and fits the frame.
pub spec fn is_for(page: Page, sprites: Sprites, frame: Frame) -> Bool {
  page.is_drawable(frame.width, frame.height, sprites.art.pieces.all)
}

pub spec fn is_loaded(slices: [Slice], sprites: Sprites) -> Bool {
  every slice in slices { sprites.has(slice) }
}

spec fn are_on_screen(slices: [Slice], width: Int, height: Int) -> Bool {
  every slice in slices { slice.is_on_screen(width, height) }
}

// The patch is inside one slice, and each of its columns is lit at one place but not at the other.
spec fn is_crossed(
  patch: Patch,
  stride: Int,
  width: Int,
  page: Page,
  one: Highlight,
  other: Highlight,
) -> Bool {
  plane = if stride == width { Plane.key } else { Plane.color }
  any slice in page.slices {
    every spot: Spot {
      x = plane.column(spot)
      if patch.has(spot) {
        slice.has(x, spot.y) and one.lights(slice.syllable, x) != other.lights(slice.syllable, x)
      }
    }
  }
}

// Moves the highlight either way, in a frame that shows this page. Returns a rectangle around what
// has changed.
pub simd fn move_highlight(
  page: Page,
  one: Highlight,
  other: Highlight,
  sprites: Sprites,
  edit frame: Frame,
) -> Rect? {
  spec art = sprites.art

  proved require is_for(page, sprites, frame), is_loaded(page.slices, sprites)
  proved require page.has_highlight(one), page.has_highlight(other)

  claim never panics
  claim frame.differs_within(old frame, result) and frame.has(result)

  // It makes no difference how the highlight got to where it was.
  claim if art.is_in(old frame, page.slices, one) { art.is_in(frame, page.slices, other) }

  // Only what the highlight crosses is painted.
  claim never uses clear
  claim never uses Frame.edit_pictures except [flip_slice]
  claim before flip(_, stride, patch, _, _) {
    is_crossed(patch, stride, old frame.width, page, one, other)
  }

  proof slices_are_on_screen(page, frame.width, frame.height, art.pieces.all)
  var changed: Rect? = none
  (from, to) = if one < other { (one, other) } else { (other, one) }
  proof relit_in_place(frame, art, page.slices, from)
  for syllable in from.syllable..to.syllable + Int(to.x > 0) {
    // The frame is lit as far as the start of this syllable.
    invariant are_relit(frame, old frame, art, page.slices, from, reaching(syllable, from, to))

    spec (before, here, next) =
      (frame, reaching(syllable, from, to), reaching(syllable + 1, from, to))
    cross_syllable(page, syllable, from, to, sprites, edit frame, edit changed)
    proof relit_twice(frame, before, old frame, art, page.slices, from, here, next)
  }

  proof relit_either_way(frame, old frame, art, page.slices, from, to)
  changed
}

// Paints one syllable's share of the way from one place to a later one.
inline fn cross_syllable(
  page: Page,
  syllable: Size,
  from: Highlight,
  to: Highlight,
  sprites: Sprites,
  edit frame: Frame,
  edit changed: Rect?,
) {
  spec art = sprites.art
  spec slices = page.slices
  spec here = reaching(syllable, from, to)
  spec next = reaching(syllable + 1, from, to)

  proved require syllable < page.sweeps.size, from.syllable <= syllable <= to.syllable
  proved require are_on_screen(slices, frame.width, frame.height), is_loaded(slices, sprites)
  proved require frame.has(changed)

  // This is `from <= to`, but that would call ordinary code (NOTES.md, "Importers").
  proved require from.syllable < to.syllable or from.x <= to.x

  claim never panics
  claim frame.differs_within(old frame, changed) and frame.has(changed)
  claim holds(changed, old changed)
  claim are_relit(frame, old frame, art, slices, here, next)

  spec span = page.spans[syllable]
  proof nothing_to_relight(frame, art, here, next)
  proof pass_over(frame, old frame, art, slices, here, next, 0, span.first)
  for number, slice in page.slices_around(syllable) {
    spec at = span.first + number

    invariant frame.differs_within(old frame, changed) and frame.has(changed)
    invariant are_relit(frame, old frame, art, slices[..at], here, next)

    spec before = frame
    prove slice == slices[at]
    if slice.syllable == syllable and slice.crossed(from, to) is some(crossed) {
      if flip_slice(crossed, sprites, edit frame) is some(area) { include(edit changed, area) }
      proof relight_one_more(frame, before, old frame, art, slices, here, next, at, crossed)
    } else {
      proof pass_over(frame, old frame, art, slices, here, next, at, at + 1)
    }
  }

  proof pass_over(frame, old frame, art, slices, here, next, span.end, slices.size)
}

// Lights a slice if it's unsung, and puts it out if it's lit. Returns a rectangle around what has
// changed.
inline fn flip_slice(slice: Slice, sprites: Sprites, edit frame: Frame) -> Rect? {
  proved require sprites.has(slice), slice.is_on_screen(frame.width, frame.height)

  claim never panics
  claim are_flipped(frame, old frame, sprites.art, slice)
  claim frame.differs_within(old frame, result) and frame.has(result)

  proof if not sprites.has_key_flips { key_needs_no_flips(sprites, slice) }
  area = try flipped_area(slice, sprites)
  (width, top, bottom) = (frame.width, u16(area.y), u16(area.bottom()))
  frame.edit_pictures((edit color, edit key) => {
    draw(edit color, width, :color_flips, slice, top, bottom, sprites)
    if sprites.has_key_flips {
      draw(edit key, width, :key_flips, slice, top, bottom, sprites)
    }
  })

  area
}

// Returns a rectangle around the pixels of a slice that look different once they're sung.
inline fn flipped_area(slice: Slice, sprites: Sprites) -> Rect? {
  proved require sprites.has(slice), slice.is_on_screen(longest_side, longest_side)

  claim never panics
  claim if result is some(area) {
    slice.x <= area.x < area.right() <= slice.x + slice.width
      and slice.y <= area.y < area.bottom() <= slice.y + slice.height
  }

  claim every plane: Plane, spot: Spot {
    sprites.art.byte(slice, plane.flips(), spot) == 0
      or (result is some(area) and area.has(plane.column(spot), spot.y))
  } by {
    unfold sprites.art.byte(slice, plane.flips(), spot)
  }

  var rows = Extent {}, left = slice.width, right = u16(0)
  extents = sprites.extents_of(slice)
  for x, extent in extents {
    invariant every done, each in extents[..x] {
      each.bottom == 0
        or (left <= done < right and rows.top <= each.top and each.bottom <= rows.bottom)
    }

    if extent.bottom == 0 { continue }
    rows = Extent { top: min(rows.top, extent.top), bottom: max(rows.bottom, extent.bottom) }
    (left, right) = (min(left, u16(x)), u16(x + 1))
  }

  prove every x in slice.x..slice.x + slice.width {
    every y in slice.y..slice.y + slice.height {
      sprites.art.shade(slice, x, y).flips == 0
        or (left <= x - slice.x < right and rows.has(y - slice.y))
    }
  }

  if right == 0 { return none }
  Rect {
    x: slice.x + left,
    y: slice.y + rows.top,
    width: right - left,
    height: rows.bottom - rows.top,
  }
}

// Replaces one page, however much of it is lit, with another that's unsung.
pub fn turn_page(
  was: Page,
  lit: ProofOnly<Highlight>,
  page: Page,
  sprites: Sprites,
  edit frame: Frame,
) {
  spec art = sprites.art
  spec was_up = art.is_in(old frame, was.slices, lit)

  proved require is_for(was, sprites, frame), is_for(page, sprites, frame)
  proved require is_loaded(page.slices, sprites)

  claim never panics
  claim frame.is_like(old frame)

  // Nothing of the old page is left behind.
  claim if was_up { art.is_in(frame, page.slices, Highlight {}) }

  proof slices_are_on_screen(was, frame.width, frame.height, art.pieces.all)
  proof slices_are_on_screen(page, frame.width, frame.height, art.pieces.all)
  proof if was_up { turn_starts(frame, art, was, lit, page) }

  // Rows usually line up from page to page. One that doesn't is erased before any is drawn.
  for number, area in was.areas {
    invariant if was_up { are_turning(frame, art, was, number, page, page.areas.size) }

    if page.row_at(area) is none {
      replace_row(area, was.row(number), [], sprites, edit frame)
    } else {
      proof rows_are_apart(page, page.row_around(area.y) else 0)
    }
  }

  // The highlight starts in the top row, so that goes last, and is still in the cache.
  for number, area in reverse page.areas {
    invariant if was_up { are_turning(frame, art, was, was.areas.size, page, number) }

    proof rows_are_apart(page, number)
    old_row = was.row_at(area) else []
    prove every y in area.y..area.y + area.height {
      if line_up(was, page, y) { was.slices_at(y) == old_row }
    } by {
      rows_are_apart(was, was.row_around(y) else 0)
    }

    replace_row(area, old_row, page.row(number), sprites, edit frame)
  }

  proof if was_up { rows_make_the_page(frame, art, page) }
}

// Two pages only differ where one of them has a row.
pub proof fn pages_differ_in_their_rows(
  art: Art,
  one: Frame,
  was: Page,
  lit: Highlight,
  other: Frame,
  page: Page,
  bounds: Rect?,
) {
  require other.is_like(one),
    art.is_in(one, was.slices, lit),
    art.is_in(other, page.slices, Highlight {})
  require every area in was.areas { holds(bounds, area) }
  require every area in page.areas { holds(bounds, area) }

  claim other.differs_within(one, bounds)

  drawn_in_its_rows(art, was, lit, bounds)
  drawn_in_its_rows(art, page, Highlight {}, bounds)
}

// Draws a page, unsung, on a blank frame.
pub fn draw_page(page: Page, sprites: Sprites, edit frame: Frame) {
  proved require is_for(page, sprites, frame), is_loaded(page.slices, sprites), frame.is_blank()

  claim never panics
  claim frame.is_like(old frame) and sprites.art.is_in(frame, page.slices, Highlight {})

  proof slices_are_on_screen(page, frame.width, frame.height, sprites.art.pieces.all)
  for number, area in page.areas {
    invariant frame.is_like(old frame) and have_rows(frame, sprites.art, page, number)

    proof rows_are_apart(page, number)
    replace_row(area, [], page.row(number), sprites, edit frame)
  }

  proof rows_make_the_page(frame, sprites.art, page)
}

// Replaces some slices with others, in the rows of the screen that an area takes up.
fn replace_row(area: Rect, was: [Slice], slices: [Slice], sprites: Sprites, edit frame: Frame) {
  spec colors = Band {
    before: old frame.color,
    width: old frame.width,
    plane: :color,
    art: sprites.art,
    was,
    top: area.y,
    bottom: area.y + area.height,
  }

  spec keys = Band { ..colors, before: old frame.key, plane: :key }

  proved require area.is_on_screen(frame.width, frame.height), go_left_to_right(was)
  proved require are_on_screen(was, frame.width, frame.height)
  proved require are_on_screen(slices, frame.width, frame.height), is_loaded(slices, sprites)

  claim never panics
  claim frame.is_like(old frame)
  claim colors.is_replaced(frame.color, slices) and keys.is_replaced(frame.key, slices)

  (width, top, bottom) = (frame.width, u16(area.y), u16(area.bottom()))
  frame.edit_pictures((edit color, edit key) => {
    replace_in(edit key, width, :key, top, bottom, was, slices, sprites)
    replace_in(edit color, width, :color, top, bottom, was, slices, sprites)
  })
}

// A processor fetches ahead along about this many rows at once, but no more.
const band_height = 32

// A page is larger than the processor's nearest caches, so it's replaced a band at a time.
simd fn replace_in(
  edit picture: [u8],
  width: u16,
  plane: Plane,
  top: u16,
  bottom: u16,
  was: [Slice],
  slices: [Slice],
  sprites: Sprites,
) {
  spec all = Band { before: old picture, width, plane, art: sprites.art, was, top, bottom }

  proved require can_replace(picture.size, width, plane, bottom, was, slices, sprites)

  claim never panics
  claim all.is_replaced(picture, slices)

  for band in Int(top)..bottom by band_height {
    // The rows above this band are done, and the rest haven't been touched.
    invariant Band { ..all, bottom: band }.is_replaced(picture, slices)

    end = min(band + band_height, bottom)
    replace_band(edit picture, width, plane, u16(band), u16(end), was, slices, sprites)
  }
}

spec fn can_replace(
  size: Int,
  width: Int,
  plane: Plane,
  bottom: Int,
  was: [Slice],
  slices: [Slice],
  sprites: Sprites,
) -> Bool {
  plane is :color | :key
    and plane.depth * width * bottom <= size
    and are_on_screen(was, width, longest_side)
    and go_left_to_right(was)
    and are_on_screen(slices, width, longest_side)
    and is_loaded(slices, sprites)
}

// It goes from left to right, and each block is drawn soon after it's cleared. That way it's only
// fetched once.
inline fn replace_band(
  edit picture: [u8],
  width: u16,
  plane: Plane,
  top: u16,
  bottom: u16,
  was: [Slice],
  slices: [Slice],
  sprites: Sprites,
) {
  spec band = Band { before: old picture, width, plane, art: sprites.art, was, top, bottom }

  proved require can_replace(picture.size, width, plane, bottom, was, slices, sprites)

  claim never panics
  claim band.is_replaced(picture, slices)

  depth = plane.depth
  var cleared: Size = 0
  for number, slice in slices {
    invariant band.is_under_way(picture, cleared, slices[..number])

    proof unsung_grows(sprites.art, slices, number, plane)
    patch = patch_of(slice, depth, top, bottom)
    if patch.top >= patch.bottom { continue }
    while cleared < was.size and depth * was[cleared].x < patch.right.round_up(block_size) {
      invariant band.is_under_way(picture, cleared, slices[..number])

      proof under_next(was, cleared, plane)
      clear(edit picture, depth * width, patch_of(was[cleared], depth, top, bottom))
      cleared += 1
    }

    draw(edit picture, width, plane, slice, top, bottom, sprites)
  }

  for number in cleared..was.size {
    invariant band.has_reached(picture, number, slices)

    proof under_next(was, number, plane)
    clear(edit picture, depth * width, patch_of(was[number], depth, top, bottom))
  }
}

// Flips one plane of a slice into the rows `top..bottom` of a picture.
inline fn draw(
  edit picture: [u8],
  width: u16,
  plane: Plane,
  slice: Slice,
  top: u16,
  bottom: u16,
  sprites: Sprites,
) {
  proved require sprites.has(slice), sprites.has_key_flips or plane != :key_flips
  proved require slice.is_on_screen(width, longest_side),
    plane.depth * width * bottom <= picture.size
  proved require max(slice.y, top) < min(slice.y + slice.height, bottom)

  claim never panics
  claim every at, byte in picture {
    spot = spot_of(at, plane.depth * width)
    byte
      == (old picture)[at]
        ^ if top <= spot.y < bottom { sprites.art.byte(slice, plane, spot) } else { 0 }
  }

  patch = patch_of(slice, plane.depth, top, bottom)
  origin = sprites.origin(slice, u16(patch.top - slice.y), plane)
  flip(edit picture, plane.depth * width, patch, sprites.bytes, origin)
}

// Returns the bytes that a slice has in the rows `top..bottom`.
inline fn patch_of(slice: Slice, depth: u32, top: u16, bottom: u16) -> Patch {
  Patch {
    left: depth * slice.x,
    right: depth * (slice.x + slice.width),
    top: max(slice.y, top),
    bottom: min(slice.y + slice.height, bottom),
  }
}
