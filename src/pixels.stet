// What's proved of each pixel, in a player's frame or in a fresh rendering.
part of song

// No two of a page's slices draw the same pixel, so neither garbles the other's bits.
proof fn no_pixel_is_drawn_twice(song: Song, page: Page, one: Int, other: Int, x: Int, y: Int) {
  spec art = song.art()

  require song.pages.has(page), 0 <= one < other < page.slices.size

  claim not art.draws(page.slices[one], x, y) or not art.draws(page.slices[other], x, y)

  (first, second) = (page.slices[one], page.slices[other])
  if art.draws(first, x, y) and art.draws(second, x, y) {
    slice_is_in_its_row(page, one)
    slice_is_in_its_row(page, other)
    row = page.rows[page.row_of(one)]
    slices = page.slices[row.first..row.end]
    prove are_apart(slices, song.pieces.all)
    prove slices[one - row.first] == first and slices[other - row.first] == second
    (left, top) = first.corner(song.pieces.all[first.piece])
    slice_draws_its_piece(art, first, x, y)
    pieces_are_disjoint(song.pieces, first.piece, second.piece, Spot { x: x - left, y: y - top })
  }
}

// A pixel that a slice draws has the sung look if that slice's own syllable has lit its column, and
// otherwise the unsung look. No other syllable makes any difference to it.
pub proof fn a_pixel_lights_with_its_syllable(
  song: Song,
  frame: Frame,
  at: Duration,
  number: Int,
  x: u16,
  y: u16,
) {
  spec page = song.pages[song.page_at(at)]
  spec slice = page.slices[number]

  require song.is_shown(frame, at), x < frame.width, y < frame.height
  require 0 <= number < page.slices.size, song.art().draws(slice, x, y)

  claim song.art().dot(slice, x, y) is some(dot)
    and frame.has_pixel(
      x,
      y,
      dot_pixel(dot, song.style, page.sweeps[slice.syllable].has_lit(x, at)),
    )

  (art, lit) = (song.art(), page.highlight(at))
  dot = art.dot(slice, x, y) else never
  is_sung = page.sweeps[slice.syllable].has_lit(x, at)
  prove lit.lights(slice.syllable, x) == is_sung
  prove every other, each in page.slices { other == number or not art.draws(each, x, y) } by {
    no_pixel_is_drawn_twice(song, page, min(number, other), max(number, other), x, y)
  }

  pixel_is_shown(art, frame, page.slices, lit, x, y, number, number + 1)
  shade_has_both_looks(dot, song.style)
  prove page.slices[number..number + 1] == [slice]

  // Among all that's known of a song, this would take a long search.
  lone_slice_is_shown(art, slice, lit)
  slice_has_its_bytes(art, slice, lit, x, y)
}

proof fn lone_slice_is_shown(art: Art, slice: Slice, lit: Highlight) {
  claim every plane: Plane, spot: Spot {
    art.shown([slice], lit, plane, spot) == art.drawn(slice, lit, plane, spot)
  }
}

proof fn slice_has_its_bytes(art: Art, slice: Slice, lit: Highlight, x: u16, y: u16) {
  spec shade = art.shade(slice, x, y)
  spec word = if lit.lights(slice.syllable, x) { shade.unsung ^ shade.flips } else { shade.unsung }

  claim art.drawn(slice, lit, :key, Spot { x, y }) == byte_of(word, 3)
  claim every channel in 0..3 {
    art.drawn(slice, lit, :color, Spot { x: 3 * x + channel, y }) == byte_of(word, channel)
  }

  prove every channel in 0..4 {
    byte_of(shade.unsung ^ shade.flips, channel)
      == byte_of(shade.unsung, channel) ^ byte_of(shade.flips, channel)
  }

  prove every channel in 0..3 {
    spot = Spot { x: 3 * x + channel, y }
    Plane.color.column(spot) == x
      and art.byte(slice, :color, spot) == byte_of(shade.unsung, channel)
      and art.byte(slice, :color_flips, spot) == byte_of(shade.flips, channel)
  }
}

// Everywhere else the video shows through.
pub proof fn other_pixels_are_clear(song: Song, frame: Frame, at: Duration, x: u16, y: u16) {
  spec page = song.pages[song.page_at(at)]

  require song.is_shown(frame, at), x < frame.width, y < frame.height
  require every slice in page.slices { not song.art().draws(slice, x, y) }

  claim frame.has_pixel(x, y, Pixel.clear())

  pixel_is_shown(song.art(), frame, page.slices, page.highlight(at), x, y, 0, 0)
}

// A mixer adds the color to the video, so any more than the key makes room for would glare.
pub proof fn color_stays_within_the_key(song: Song, frame: Frame, at: Duration, x: u16, y: u16) {
  spec pixel = y * frame.width + x

  require song.is_shown(frame, at), x < frame.width, y < frame.height

  claim every channel in 0..3 { frame.color[3 * pixel + channel] <= frame.key[pixel] }

  if song.pages[song.page_at(at)].slices.find_where(slice => song.art().draws(slice, x, y))
      is some(number) {
    a_pixel_lights_with_its_syllable(song, frame, at, number, x, y)
  } else {
    other_pixels_are_clear(song, frame, at, x, y)
  }
}

// If only slices `first..end` draw a pixel, then they alone make its four bytes.
proof fn pixel_is_shown(
  art: Art,
  frame: Frame,
  slices: [Slice],
  lit: Highlight,
  x: u16,
  y: u16,
  first: Int,
  end: Int,
) {
  spec pixel = y * frame.width + x

  require art.is_in(frame, slices, lit),
    x < frame.width,
    y < frame.height,
    0 <= first <= end <= slices.size
  require every at, slice in slices { first <= at < end or not art.draws(slice, x, y) }

  claim 0 <= pixel < frame.key.size
  claim frame.key[pixel] == art.shown(slices[first..end], lit, :key, Spot { x, y })
  claim every channel in 0..3 {
    frame.color[3 * pixel + channel]
      == art.shown(slices[first..end], lit, :color, Spot { x: 3 * x + channel, y })
  }

  prove every plane: Plane, spot: Spot {
    if plane.column(spot) == x and spot.y == y {
      art.shown(slices, lit, plane, spot) == art.shown(slices[first..end], lit, plane, spot)
    }
  } by {
    prove every at, slice in slices {
      first <= at < end or art.drawn(slice, lit, plane, spot) == 0
    } by {
      undrawn_adds_nothing(art, slice, lit, plane, spot)
    }

    others_add_nothing(art, slices, first, end, lit, plane, spot)
  }
}
