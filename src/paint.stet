// Paints pages, and the highlight, from their sprites.
import ./frame { Frame, Rect, include }
import ./page { Page, Slice }
import ./picture { Patch, block_size, clear_block, flip, flip_block }
import ./sprites { Extent, Plane, Sprites }
import ./sweep { Highlight }

// Moves the highlight either way, in a frame that shows this page. Returns a rectangle around what
// has changed.
pub simd fn move_highlight(
  page: Page,
  from: Highlight,
  to: Highlight,
  sprites: Sprites,
  edit frame: Frame,
) -> Rect? {
  var changed: Rect? = none
  page.each_crossed(from, to, slice => {
    var rows = Extent {}, left = slice.width, right = u16(0)
    for x, extent in sprites.extents_of(slice) {
      if extent.bottom == 0 { continue }
      rows = Extent { top: min(rows.top, extent.top), bottom: max(rows.bottom, extent.bottom) }
      (left, right) = (min(left, u16(x)), u16(x + 1))
    }

    if right == 0 { return }
    area = Rect {
      x: slice.x + left,
      y: slice.y + rows.top,
      width: right - left,
      height: rows.bottom - rows.top,
    }

    include(edit changed, area)

    width = u32(frame.width)
    crossed = Slice { ..slice, y: slice.y + rows.top, height: rows.bottom - rows.top }
    frame.edit_pictures((edit color, edit key) => {
      flip(
        edit color,
        3 * width,
        patch_of(crossed, 3),
        sprites.bytes,
        sprites.origin(slice, rows.top, :color_flips),
      )
      if sprites.has_key_flips {
        flip(
          edit key,
          width,
          patch_of(crossed, 1),
          sprites.bytes,
          sprites.origin(slice, rows.top, :key_flips),
        )
      }
    })
  })

  changed
}

// Replaces one page, however much of it is lit, with another that's unsung.
pub fn turn_page(was: Page, page: Page, sprites: Sprites, edit frame: Frame) {
  // Two pages' rows either line up, or are half a row apart if they're in the middle of the screen.
  for number, area in was.areas {
    if page.row_at(area.y) is none { replace_row(was.row(number), [], sprites, edit frame) }
  }

  for number, area in page.areas {
    replace_row(was.row_at(area.y) else [], page.row(number), sprites, edit frame)
  }
}

// Draws a page, unsung, on a blank frame.
pub fn draw_page(page: Page, sprites: Sprites, edit frame: Frame) {
  for number in 0..page.areas.size { replace_row([], page.row(number), sprites, edit frame) }
}

fn replace_row(was: [Slice], slices: [Slice], sprites: Sprites, edit frame: Frame) {
  width = frame.width
  frame.edit_pictures((edit color, edit key) => {
    replace_in(edit color, width, :color, was, slices, sprites)
    replace_in(edit key, width, :key, was, slices, sprites)
  })
}

// A page is larger than the processor's nearest caches, so each block is drawn as soon as it has
// been cleared, and is only fetched once.
simd fn replace_in(
  edit picture: [u8],
  width: u16,
  plane: Plane,
  was: [Slice],
  slices: [Slice],
  sprites: Sprites,
) {
  depth = plane.depth
  stride = depth * width
  var cleared: Size = 0, drawn: Size = 0
  start = depth * min(was.first()?.x else width, slices.first()?.x else width)
  var block = Int(start.round_down(block_size))
  while cleared < was.size or drawn < slices.size {
    var top = u32.max_value(), bottom = u32(0)
    each_in_block(was, edit cleared, block, depth, (_, patch) => {
      (top, bottom) = (min(top, patch.top), max(bottom, patch.bottom))
    })

    if top < bottom { clear_block(edit picture, stride, block, top, bottom) }
    each_in_block(slices, edit drawn, block, depth, (slice, patch) => {
      flip_block(edit picture, stride, block, patch, sprites.bytes, sprites.origin(slice, 0, plane))
    })

    block += block_size
  }
}

// Visits the slices that reach into a block, and counts those at the front that end before it.
inline fn each_in_block(
  slices: [Slice],
  edit passed: Size,
  block: Int,
  depth: u32,
  visit: fn(Slice, Patch),
) {
  while passed < slices.size and patch_of(slices[passed], depth).right <= block { passed += 1 }
  for slice in slices[passed..] {
    patch = patch_of(slice, depth)
    if patch.left >= block + block_size { break }
    if patch.right > block { visit(slice, patch) }
  }
}

inline fn patch_of(slice: Slice, depth: u32) -> Patch {
  Patch {
    left: depth * slice.x,
    right: depth * (slice.x + slice.width),
    top: slice.y,
    bottom: slice.y + slice.height,
  }
}
