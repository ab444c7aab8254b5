// A whole song, prepared ahead of time so that a jump to any part of it has only painting to do.
part pixels

import ./color { Pixel }
import ./cut { cut }
import ./font { Font }
import ./frame { Frame }
import ./layout { lay_out }
import ./model { Art, others_add_nothing, slice_draws_its_piece, undrawn_adds_nothing }
import ./page { Page, Slice, are_apart, slice_is_in_its_row }
import ./paint { draw_page, is_loaded, move_highlight }
import ./picture { Spot }
import ./pieces { Pieces, pieces_are_disjoint }
import ./planes { Plane }
import ./playhead { Playhead }
import ./search { place_near }
import ./shades { byte_of, dot_pixel, shade_has_both_looks }
import ./sheet { BadSong, Line, Section, are_timed, lines_are_in_turn }
import ./sprites { Sprites }
import ./style { Style }
import ./sweep { Highlight }
import ./timeline { Rest, Timeline, rest_after }
import ./workshop { Patterns }

pub type Song {
  style: Style,
  pages: List<Page>,
  pieces: Pieces,
  pub readonly line_starts: List<Duration>,
  rests: List<Rest>,
  pub readonly sections: List<Section>,

  // When the last syllable ends.
  pub readonly length: Duration,
}
  where not pages.is_empty()
    and not line_starts.is_empty()
    and pages.is_sorted_by(page => page.shows_from)
    and pages.all(page => page.check_is_drawable(style.width, style.height, pieces.all))
    and pages.all(page => page.keeps_apart(pieces.all))
  // Each line has a moment of its own to jump to, and its page is up then.
  claim every later, start in @line_starts {
    every earlier in 0..later { @line_starts[earlier] < start }
  }

  claim @timeline().is_in_order()
  claim @pages[0].first_line == 0 and every page in @pages {
    every line, start in @line_starts { (page.first_line <= line) == (page.shows_from <= start) }
  }

  // A page turns at the very moment when a plan would take effect there.
  claim every n in 1..@pages.size {
    @rests.get(@pages[n].first_line - 1)?.halfway == @pages[n].shows_from
  }

  claim every section in @sections { @pages.any(page => page.first_line == section.first_line) }

// A song that's given no sections has one, with an empty name.
pub fn Song.new(
  lines: [Line],
  font: Font,
  style: Style = Style {},
  sections: [Section] = [],
) -> Song fails BadSong {
  claim if succeeds {
    are_timed(lines) and lines.last()?.last()?.end == result.length
  }

  claim if succeeds {
    result.line_starts.size == lines.size
      and every number, line in lines { line.first()?.start == result.line_starts[number] }
  }

  claim if succeeds {
    every number, rest in result.timeline().rests { rest.is_after(lines, number) }
  }

  claim if succeeds and not sections.is_empty() { result.sections == sections }

  layouts = lay_out(lines, font, style, sections)
  var patterns = Patterns()
  strips = layouts.map(layout => layout.rows.map(row => cut(row, style, edit patterns)))
  (pieces, starts) = patterns.prepare(font, style)
  pages = List.filled_by(layouts.size, n => Page(layouts[n], strips[n], pieces.all, starts))

  line_starts = lines.map(line => line[0].start)
  rests = List.filled_by(lines.size, number => rest_after(lines, number))
  last_line = lines[lines.size - 1]
  length = last_line[last_line.size - 1].end
  proof lines_are_in_turn(lines)
  var named = copy sections
  if named.is_empty() { named.push(Section { name: "", first_line: 0 }) }
  Song { style, pages, pieces, line_starts, rests, sections: named, length }
}

// Renders one moment of the song from nothing.
pub fn Song.render(self, at: Duration) -> Frame {
  claim @is_shown(result, at)

  var sprites = Sprites(@pages[@page_at(at)..][..1], 1, @pieces, @style)
  @render_with(at, edit sprites)
}

internal fn Song.render_with(self, at: Duration, edit sprites: Sprites) -> Frame {
  // It can't call `page_at`, which is ordinary code (NOTES.md, "Importers").
  proved require every number in 0..@pages.size {
    if @is_page_at(number, at) { @can_load(number, sprites) }
  }

  claim sprites.is_like(old sprites) and @has_loaded(@page_at(at), sprites)
  claim @is_shown(result, at)

  var frame = Frame.blank(@style.width, @style.height)
  number = @page_at(at)
  page = @pages[number]
  @load(number, edit sprites)
  draw_page(page, sprites, edit frame)
  _ = move_highlight(page, Highlight {}, page.highlight(at), sprites, edit frame)
  frame
}

internal fn Song.timeline(self) -> Timeline {
  Timeline { line_starts: @line_starts, rests: @rests, sections: @sections }
}

// This builds its own timeline because `timeline` is ordinary code, which a `proved require` can't
// call (NOTES.md, "Importers").
internal spec fn Song.allows(self, playhead: Playhead) -> Bool {
  playhead.is_valid_for(Timeline { line_starts: @line_starts, rests: @rests, sections: @sections })
}

internal spec fn Song.art(self) -> Art { Art { pieces: @pieces, style: @style } }

// The sprites are this song's, and have room for this page.
internal spec fn Song.can_load(self, number: Int, sprites: Sprites) -> Bool {
  identical(sprites.art, @art())
    and @pages.get(number) is some(page)
    and sprites.has_room_for(page.slices)
}

internal spec fn Song.can_load_any_page(self, sprites: Sprites) -> Bool {
  identical(sprites.art, @art()) and every page in @pages { sprites.has_room_for(page.slices) }
}

internal spec fn Song.has_loaded(self, number: Int, sprites: Sprites) -> Bool {
  @pages.get(number) is some(page) and is_loaded(page.slices, sprites)
}

// Each byte of both pictures is what the model gives for this moment.
internal spec fn Song.is_shown(self, frame: Frame, at: Duration) -> Bool {
  page = @pages[@page_at(at)]
  (frame.width, frame.height) == (@style.width, @style.height)
    and @art().is_in(frame, page.slices, page.highlight(at))
}

internal spec fn Song.is_place_at(self, number: Int, lit: Highlight, at: Duration) -> Bool {
  number == @page_at(at) and lit == @pages[number].highlight(at)
}

internal fn Song.load(self, number: Size, edit sprites: Sprites) {
  proved require @can_load(number, sprites)

  claim never panics
  claim sprites.is_like(old sprites) and every slice in @pages[number].slices { sprites.has(slice) }

  sprites.load(@pages[number].slices, @pieces)
}

internal fn Song.new_sprites(self) -> Sprites {
  claim @can_load_any_page(result)

  Sprites(@pages, 2, @pieces, @style)
}

internal fn Song.page(self, number: Size) -> read Page {
  proved require number < @pages.size

  claim never panics

  @pages[number]
}

// The page that's up is the last one whose time has come. The first page is also up before the song
// starts, and the last stays up after it ends.
pub spec fn Song.is_page_at(self, number: Int, at: Duration) -> Bool {
  0 <= number < @pages.size
    and (number == 0 or @pages[number].shows_from <= at)
    and every later in number + 1..@pages.size { at < @pages[later].shows_from }
}

// A line is on the last page that starts with it, or with an earlier one.
pub spec fn Song.is_page_of(self, number: Int, line: Int) -> Bool {
  0 <= number < @pages.size
    and @pages[number].first_line <= line
    and every later in number + 1..@pages.size { line < @pages[later].first_line }
}

internal fn Song.page_at(self, at: Duration, near: Size = 0) -> Size {
  claim never panics
  claim @is_page_at(result, at)

  place_near(@pages[1..], near, page => page.shows_from <= at)
}
