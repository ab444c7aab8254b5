// Why a page turn leaves nothing of the old page behind, and wipes nothing of the new one.
part of paint

spec fn unsung(art: Art, slices: [Slice], plane: Plane, spot: Spot) -> u8 {
  art.shown(slices, Highlight {}, plane, spot)
}

// Whether one of the slices from `first` on has this byte.
spec fn is_under(slices: [Slice], first: Int, plane: Plane, spot: Spot) -> Bool {
  opaque

  claim first < slices.size or not result

  any at in max(first, 0)..slices.size { slices[at].has(plane.column(spot), spot.y) }
}

// The rows `top..bottom` of a picture, in which the old slices `was` are being replaced. `before`
// is the whole picture as it was.
spec data Band {
  before: [u8],
  width: Int,
  plane: Plane,
  art: Art,
  was: [Slice],
  top: Int,
  bottom: Int,
}

// In the band, a byte that was blank or under an old slice now shows the ones that have been drawn,
// unless it's under an old slice that's still to be cleared. The other rows are as they were.
spec fn Band.has_reached(self, now: [u8], cleared: Int, drawn: [Slice]) -> Bool {
  now.size == @before.size and every at, byte in now {
    spot = spot_of(at, @plane.depth * @width)
    if not @top <= spot.y < @bottom {
      byte == @before[at]
    } else if @before[at] == 0 or is_under(@was, 0, @plane, spot) {
      byte == unsung(@art, drawn, @plane, spot) or is_under(@was, cleared, @plane, spot)
    } else {
      true
    }
  }
}

// All of the old slices have been cleared, and all of these drawn.
spec fn Band.is_replaced(self, now: [u8], slices: [Slice]) -> Bool {
  @has_reached(now, @was.size, slices)
}

// Part of the way along, nothing has been drawn in the block where the next old slice starts, or to
// the right of it. So clearing that slice wipes nothing new.
spec fn Band.is_under_way(self, now: [u8], cleared: Int, drawn: [Slice]) -> Bool {
  @has_reached(now, cleared, drawn)
    and if @was.get(cleared) is some(next) {
      left = @plane.depth * next.x
      every spot: Spot {
        if @top <= spot.y < @bottom and left - left % block_size <= spot.x {
          unsung(@art, drawn, @plane, spot) == 0
        }
      }
    }
}

// A `proved require` uses this in place of `is_sorted_by` (NOTES.md, "Importers").
spec fn go_left_to_right(slices: [Slice]) -> Bool {
  every later in 0..slices.size {
    every earlier in 0..later { slices[earlier].x <= slices[later].x }
  }
}

proof fn under_next(slices: [Slice], first: Int, plane: Plane) {
  require 0 <= first < slices.size, go_left_to_right(slices)

  claim every spot: Spot {
    is_under(slices, first, plane, spot)
      == (slices[first].has(plane.column(spot), spot.y) or is_under(slices, first + 1, plane, spot))
  }

  claim every spot: Spot {
    if is_under(slices, first, plane, spot) { plane.depth * slices[first].x <= spot.x }
  }
}

proof fn unsung_grows(art: Art, slices: [Slice], at: Int, plane: Plane) {
  require 0 <= at < slices.size

  claim every spot: Spot {
    unsung(art, slices[..at + 1], plane, spot)
      == unsung(art, slices[..at], plane, spot) ^ art.byte(slices[at], plane, spot)
  }
}

// What's shown in a row of the screen comes from the one row of the page that's there.
proof fn only_its_row_shows(art: Art, page: Page, lit: Highlight, plane: Plane, spot: Spot) {
  spec row = page.slices_at(spot.y)

  claim art.shown(page.slices, lit, plane, spot) == art.shown(row, lit, plane, spot)
  claim art.shown(page.slices, lit, plane, spot) == 0 or is_under(row, 0, plane, spot)

  span = if page.row_around(spot.y) is some(number) {
    page.rows[number]
  } else {
    Span { first: 0, end: 0 }
  }

  prove every at, slice in page.slices {
    span.first <= at < span.end or not slice.has(plane.column(spot), spot.y)
  } by {
    slice_is_in_its_row(page, at)
  }

  others_add_nothing(art, page.slices, span.first, span.end, lit, plane, spot)
  if not is_under(row, 0, plane, spot) { others_add_nothing(art, row, 0, 0, lit, plane, spot) }
}

// Both pages have a row here, with the same top and bottom.
spec fn line_up(was: Page, page: Page, y: Int) -> Bool {
  was.row_around(y) is some(one)
    and page.row_around(y) is some(other)
    and was.areas.get(one) is some(area)
    and page.areas.get(other) is some(next)
    and area.is_level_with(next)
}

// Of the old page's rows before `erased`, only those that line up are left. The new page's rows
// from `drawn` on are up.
spec fn is_turning(
  picture: [u8],
  width: Int,
  plane: Plane,
  art: Art,
  was: Page,
  erased: Int,
  page: Page,
  drawn: Int,
) -> Bool {
  every at, byte in picture {
    spot = spot_of(at, plane.depth * width)
    if page.row_around(spot.y) is some(number) and drawn <= number {
      byte == unsung(art, page.slices_at(spot.y), plane, spot)
    } else {
      byte == 0
        or (is_under(was.slices_at(spot.y), 0, plane, spot)
          and was.row_around(spot.y) is some(number)
          and (erased <= number or line_up(was, page, spot.y)))
    }
  }
}

spec fn are_turning(
  frame: Frame,
  art: Art,
  was: Page,
  erased: Int,
  page: Page,
  drawn: Int,
) -> Bool {
  is_turning(frame.color, frame.width, :color, art, was, erased, page, drawn)
    and is_turning(frame.key, frame.width, :key, art, was, erased, page, drawn)
}

proof fn turn_starts(frame: Frame, art: Art, was: Page, lit: Highlight, page: Page) {
  require art.is_in(frame, was.slices, lit)

  claim are_turning(frame, art, was, 0, page, page.areas.size)

  prove every plane: Plane, spot: Spot {
    art.shown(was.slices, lit, plane, spot) == 0
      or (is_under(was.slices_at(spot.y), 0, plane, spot) and was.row_around(spot.y) is not none)
  } by {
    only_its_row_shows(art, was, lit, plane, spot)
  }
}

// Each row of the page is up, and the rows of the screen between them are blank.
spec fn has_rows(
  picture: [u8],
  width: Int,
  plane: Plane,
  art: Art,
  page: Page,
  count: Int,
) -> Bool {
  every at, byte in picture {
    spot = spot_of(at, plane.depth * width)
    is_up = page.row_around(spot.y) is some(number) and number < count
    byte == if is_up { unsung(art, page.slices_at(spot.y), plane, spot) } else { 0 }
  }
}

spec fn have_rows(frame: Frame, art: Art, page: Page, count: Int) -> Bool {
  has_rows(frame.color, frame.width, :color, art, page, count)
    and has_rows(frame.key, frame.width, :key, art, page, count)
}

proof fn rows_make_the_page(frame: Frame, art: Art, page: Page) {
  require have_rows(frame, art, page, page.areas.size)

  claim art.is_in(frame, page.slices, Highlight {})

  prove every plane: Plane, spot: Spot {
    unsung(art, page.slices, plane, spot)
      == if page.row_around(spot.y) is not none {
        unsung(art, page.slices_at(spot.y), plane, spot)
      } else {
        0
      }
  } by {
    only_its_row_shows(art, page, Highlight {}, plane, spot)
  }
}

proof fn drawn_in_its_rows(art: Art, page: Page, lit: Highlight, bounds: Rect?) {
  require every area in page.areas { holds(bounds, area) }

  claim every plane: Plane, spot: Spot {
    art.shown(page.slices, lit, plane, spot) == 0
      or (bounds is some(area) and area.has(plane.column(spot), spot.y))
  } by {
    prove every at, slice in page.slices { art.drawn(slice, lit, plane, spot) == 0 } by {
      slice_is_in_its_row(page, at)
    }

    others_add_nothing(art, page.slices, 0, 0, lit, plane, spot)
  }
}
