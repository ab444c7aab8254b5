// Paints pages, and the highlight, from their sprites.
import ./frame { Frame, Rect, include }
import ./page { Page, Slice }
import ./picture { Patch, block_size, clear, flip }
import ./planes { Extent, Plane }
import ./sprites { Sprites }
import ./sweep { Highlight }

// Moves the highlight either way, in a frame that shows this page. Returns a rectangle around what
// has changed.
pub simd fn move_highlight(
  page: Page,
  from: Highlight,
  to: Highlight,
  sprites: Sprites,
  edit frame: Frame,
) -> Rect? {
  var changed: Rect? = none
  page.each_crossed(from, to, slice => {
    var rows = Extent {}, left = slice.width, right = u16(0)
    for x, extent in sprites.extents_of(slice) {
      if extent.bottom == 0 { continue }
      rows = Extent { top: min(rows.top, extent.top), bottom: max(rows.bottom, extent.bottom) }
      (left, right) = (min(left, u16(x)), u16(x + 1))
    }

    if right == 0 { return }
    area = Rect {
      x: slice.x + left,
      y: slice.y + rows.top,
      width: right - left,
      height: rows.bottom - rows.top,
    }

    include(edit changed, area)

    width = u32(frame.width)
    crossed = Slice { ..slice, y: slice.y + rows.top, height: rows.bottom - rows.top }
    frame.edit_pictures((edit color, edit key) => {
      flip(
        edit color,
        3 * width,
        patch_of(crossed, 3),
        sprites.bytes,
        sprites.origin(slice, rows.top, :color_flips),
      )
      if sprites.has_key_flips {
        flip(
          edit key,
          width,
          patch_of(crossed, 1),
          sprites.bytes,
          sprites.origin(slice, rows.top, :key_flips),
        )
      }
    })
  })

  changed
}

// Replaces one page, however much of it is lit, with another that's unsung.
pub fn turn_page(was: Page, page: Page, sprites: Sprites, edit frame: Frame) {
  // Rows usually line up from page to page. One that doesn't is erased before any is drawn.
  for number, area in was.areas {
    if page.row_at(area) is none { replace_row(was.row(number), [], sprites, edit frame) }
  }

  // The highlight starts in the top row, so that goes last, and is still in the cache.
  for number, area in reverse page.areas {
    replace_row(was.row_at(area) else [], page.row(number), sprites, edit frame)
  }
}

// Draws a page, unsung, on a blank frame.
pub fn draw_page(page: Page, sprites: Sprites, edit frame: Frame) {
  for number in 0..page.areas.size { replace_row([], page.row(number), sprites, edit frame) }
}

fn replace_row(was: [Slice], slices: [Slice], sprites: Sprites, edit frame: Frame) {
  width = frame.width
  frame.edit_pictures((edit color, edit key) => {
    replace_in(edit key, width, :key, was, slices, sprites)
    replace_in(edit color, width, :color, was, slices, sprites)
  })
}

// A processor fetches ahead along about this many rows at once, but no more.
const band_height = 32

// A page is larger than the processor's nearest caches, so it's replaced a band at a time from left
// to right, and each block is drawn soon after it's cleared. That way it's only fetched once.
simd fn replace_in(
  edit picture: [u8],
  width: u16,
  plane: Plane,
  was: [Slice],
  slices: [Slice],
  sprites: Sprites,
) {
  depth = plane.depth
  stride = depth * width
  var top = u16.max_value(), bottom = u16(0)
  for slice in was {
    (top, bottom) = (min(top, slice.y), max(bottom, slice.y + slice.height))
  }

  for slice in slices {
    (top, bottom) = (min(top, slice.y), max(bottom, slice.y + slice.height))
  }

  for band in Int(top)..bottom by band_height {
    var cleared: Size = 0
    for slice in slices {
      patch = in_band(patch_of(slice, depth), band)
      if patch.top >= patch.bottom { continue }
      while cleared < was.size and depth * was[cleared].x < patch.right.round_up(block_size) {
        clear(edit picture, stride, in_band(patch_of(was[cleared], depth), band))
        cleared += 1
      }

      flip(
        edit picture,
        stride,
        patch,
        sprites.bytes,
        sprites.origin(slice, u16(patch.top - slice.y), plane),
      )
    }

    for slice in was[cleared..] {
      clear(edit picture, stride, in_band(patch_of(slice, depth), band))
    }
  }
}

inline fn in_band(patch: Patch, top: Int) -> Patch {
  Patch {
    ..patch,
    top: max(patch.top, u32(top)),
    bottom: min(patch.bottom, u32(top + band_height)),
  }
}

inline fn patch_of(slice: Slice, depth: u32) -> Patch {
  Patch {
    left: depth * slice.x,
    right: depth * (slice.x + slice.width),
    top: slice.y,
    bottom: slice.y + slice.height,
  }
}
