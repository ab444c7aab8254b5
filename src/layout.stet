// Decides which page each line is on, and where on the screen each of its glyphs goes.
import ./font { Font }
import ./frame { Rect }
import ./sheet {
  BadSong, Line, Place, Section, Syllable, are_placed, are_timed, check_sections, check_timings,
  end_of, lines_are_in_turn, start_of,
}
import ./style { Style }
import ./sweep { Sweep }
import ./timeline { rest_after }
import ./words { Tagged, Word, set_words }
import ./wrap { wrap }

// The page has the song's lines from `first_line` up to the next page's. `sweeps` has one item for
// each syllable that has any ink, in the order that they're sung.
pub data PageLayout {
  first_line: ProofOnly<Size>,
  shows_from: Duration,
  rows: List<Row>,
  sweeps: List<Sweep>,
}

// The area holds all that the glyphs draw, outline and shadow too, and no two rows' areas overlap.
pub data Row { area: Rect, glyphs: List<Tagged> }

// How far the outline and the shadow reach past the ink.
data Padding { left: Size, right: Size, top: Size, bottom: Size }

// What all of a song's rows have in common. `baseline` is measured from a row's top.
data Grid { style: Style, padding: Padding, word_gap: Size, baseline: Int, row_height: Int }

pub fn lay_out(
  lines: [Line],
  font: Font,
  style: Style,
  sections: [Section] = [],
) -> List<PageLayout> fails BadSong {
  claim terminates
  claim if succeeds { are_timed(lines) and are_placed(sections, lines.size) }
  claim if succeeds {
    result.first()?.first_line == 0
      and every page in result { is_time_for(lines, page.first_line, page.shows_from) }
  }

  claim if succeeds {
    every n in 1..result.size {
      turns_in_a_rest(lines, result[n].first_line, result[n].shows_from)
    }
  }

  claim if succeeds {
    every section in sections { result.any(page => page.first_line == section.first_line) }
  }

  check_timings(lines)
  check_sections(sections, lines.size)
  var words = List<List<Word>>()
  for number, line in lines {
    words.push(set_words(line, number, font, room_across(style)))
  }

  grid = Grid.new(style, font.word_gap(), words)

  var pages = List<PageLayout>(), rows = List<[Word]>(), first_line = 0, next_section = 1
  for number, line in words {
    invariant 0 <= first_line <= number and first_line < lines.size
    invariant if pages.is_empty() { first_line == 0 } else { pages[0].first_line == 0 }
    invariant if number == 0 { rows.is_empty() }
    invariant if not pages.is_empty() { first_line > 0 }
    invariant every n in 1..pages.size {
      turns_in_a_rest(lines, pages[n].first_line, pages[n].shows_from)
    }

    invariant 1 <= next_section
      and if sections.get(next_section) is some(next) { max(1, number) <= next.first_line }
    invariant every n in 0..min(next_section, sections.size) {
      sections[n].first_line == first_line
        or pages.any(page => page.first_line == sections[n].first_line)
    }

    wrapped = grid.wrap(line)
    if not grid.has_room_for(wrapped.size) { fail :line_too_tall(number) }

    starts_section = sections.get(next_section)?.first_line == number
    if starts_section { next_section += 1 }

    is_full = number - first_line == style.lines_per_page
    if starts_section or is_full or not grid.has_room_for(rows.size + wrapped.size) {
      pages.push(grid.page(rows, proof_only(first_line), turn_time(lines, first_line)))
      rows.clear()
      first_line = number
    }

    rows.append(wrapped)
  }

  pages.push(grid.page(rows, proof_only(first_line), turn_time(lines, first_line)))
  pages
}

// A page that shows from this time is up when its first line starts, and not when an earlier one
// does.
pub spec fn is_time_for(lines: [Line], first_line: Int, shows_from: Duration) -> Bool {
  every line in 0..lines.size {
    (first_line <= line) == (shows_from <= start_of(lines, line))
  }
}

pub spec fn turns_in_a_rest(lines: [Line], first_line: Int, shows_from: Duration) -> Bool {
  rest_start = end_of(lines, first_line - 1)
  0 < first_line < lines.size
    and shows_from == rest_start + (start_of(lines, first_line) - rest_start) / 2
}

// A page turns halfway through the rest before its first line. That leaves time to call for a
// repeat of the old page, and time to read the new one.
fn turn_time(lines: [Line], first_line: Int) -> Duration {
  // It never cuts the last page's singing short, or keeps the new one from its first syllable.
  claim if lines.get(first_line - 1)?.last() is some(last)
      and lines.get(first_line)?.first() is some(next) {
    if 0s <= last.end <= next.start { last.end <= result <= next.start }
  }

  // So a jump to any line finds that line's page up.
  claim if are_timed(lines) and 0 <= first_line < lines.size {
    is_time_for(lines, first_line, result)
  } by {
    lines_are_in_turn(lines)
  }

  if first_line == 0 { 0s } else { rest_after(lines, first_line - 1).halfway }
}

// Every row is tall enough for the song's highest mark and lowest underdot, so that none is cut off
// and the baselines stay put from page to page.
fn Grid.new(style: Style, word_gap: Size, lines: [List<Word>]) -> Grid {
  reach = style.reach(Rect { x: 0, y: 0, width: 0, height: 0 })
  padding = Padding { left: -reach.x, right: reach.right(), top: -reach.y, bottom: reach.bottom() }

  var ink = Rect { x: 0, y: 0, width: 0, height: 0 }
  for words in lines {
    for word in words { ink = ink.joined(word.box) }
  }

  row_height = padding.top + ink.height + padding.bottom
  Grid { style, padding, word_gap, baseline: padding.top - ink.y, row_height }
}

// How wide a row's ink can be, with its outline and its shadow between the margins.
fn room_across(style: Style) -> Int {
  reach = style.reach(Rect { x: 0, y: 0, width: 0, height: 0 })
  Int(style.width) - 2 * Int(style.margin) - reach.width
}

fn Grid.wrap(self, words: [Word]) -> List<[Word]> fails BadSong {
  room = room_across(@style)
  if words.first_where(word => word.box.width > room) is some(word) {
    fail :word_too_wide(word.first)
  }

  var rows = List<[Word]>(), start = 0
  if words.is_empty() { return rows }
  for end in wrap(words.map(word => Size(word.box.width)), @word_gap, room) {
    rows.push(words[start..end])
    start = end
  }

  rows
}

// The height between the margins that's left over by this many rows.
fn Grid.spare_height(self, row_count: Size) -> Int {
  used = row_count * @row_height + max(0, row_count - 1) * Int(@style.row_gap)
  Int(@style.height) - 2 * Int(@style.margin) - used
}

fn Grid.has_room_for(self, row_count: Size) -> Bool { @spare_height(row_count) >= 0 }

fn Grid.page(
  self,
  rows: [[Word]],
  first_line: ProofOnly<Size>,
  shows_from: Duration,
) -> PageLayout {
  var page = PageLayout { first_line, shows_from, rows: [], sweeps: [] }
  var y = Int(@style.margin) + match @style.anchor {
    :top => 0
    :middle => @spare_height(rows.size) / 2
    :bottom => @spare_height(rows.size)
  }

  for words in rows {
    @add_row(words, y, edit page)
    y += @row_height + @style.row_gap
  }

  page
}

fn Grid.add_row(self, words: [Word], y: Int, edit page: PageLayout) {
  text_width = words.sum(word => word.box.width) + @word_gap * (words.size - 1)
  width = @padding.left + text_width + @padding.right
  area = Rect { x: (Int(@style.width) - width) / 2, y, width, height: @row_height }

  var glyphs = List<Tagged>(), x = area.x + @padding.left
  for word in words {
    pen = x - word.box.x
    for glyph in word.glyphs {
      placed = glyph.placed.moved(pen, y + @baseline)
      glyphs.push(Tagged { placed, syllable: page.sweeps.size + glyph.syllable })
    }

    for sweep in word.sweeps { page.sweeps.push(Sweep { ..sweep, left: pen + sweep.left }) }
    x += word.box.width + @word_gap
  }

  page.rows.push(Row { area, glyphs })
}
