// Decides which page each line is on, and where on the screen each of its glyphs goes.
import ./font { Font }
import ./grid { Grid, Row, room_across }
import ./sheet {
  BadSong, Line, Section, are_placed, are_timed, check_sections, check_timings, end_of,
  lines_are_in_turn, start_of,
}
import ./style { Style }
import ./sweep { Sweep }
import ./timeline { rest_after }
import ./words { Word, set_words }

// The page has the song's lines from `first_line` up to the next page's. `sweeps` has one item for
// each syllable that has any ink, in the order that they're sung.
pub data PageLayout {
  first_line: ProofOnly<Size>,
  shows_from: Duration,
  rows: List<Row>,
  sweeps: List<Sweep>,
}

pub fn lay_out(
  lines: [Line],
  font: Font,
  style: Style,
  sections: [Section] = [],
) -> List<PageLayout> fails BadSong {
  claim terminates
  claim if succeeds { are_timed(lines) and are_placed(sections, lines.size) }
  claim if succeeds {
    result.first()?.first_line == 0
      and every page in result { is_time_for(lines, page.first_line, page.shows_from) }
  }

  claim if succeeds {
    every n in 1..result.size {
      turns_in_a_rest(lines, result[n].first_line, result[n].shows_from)
    }
  }

  claim if succeeds {
    every section in sections { result.any(page => page.first_line == section.first_line) }
  }

  check_timings(lines)
  check_sections(sections, lines.size)
  var words = List<List<Word>>()
  for number, line in lines {
    words.push(set_words(line, number, font, room_across(style)))
  }

  grid = Grid.new(style, font.word_gap(), words)

  var pages = List<PageLayout>(), rows = List<[Word]>(), first_line = 0, next_section = 1
  for number, line in words {
    invariant 0 <= first_line <= number and first_line < lines.size
    invariant if pages.is_empty() { first_line == 0 } else { pages[0].first_line == 0 }
    invariant if number == 0 { rows.is_empty() }
    invariant if not pages.is_empty() { first_line > 0 }
    invariant every n in 1..pages.size {
      turns_in_a_rest(lines, pages[n].first_line, pages[n].shows_from)
    }

    invariant 1 <= next_section
      and if sections.get(next_section) is some(next) { max(1, number) <= next.first_line }
    invariant every n in 0..min(next_section, sections.size) {
      sections[n].first_line == first_line
        or pages.any(page => page.first_line == sections[n].first_line)
    }

    wrapped = grid.wrap(line)
    if not grid.has_room_for(wrapped.size) { fail :line_too_tall(number) }

    starts_section = sections.get(next_section)?.first_line == number
    if starts_section { next_section += 1 }

    is_full = number - first_line == style.lines_per_page
    if starts_section or is_full or not grid.has_room_for(rows.size + wrapped.size) {
      pages.push(page_from(first_line, rows, grid, lines))
      rows.clear()
      first_line = number
    }

    rows.append(wrapped)
  }

  pages.push(page_from(first_line, rows, grid, lines))
  pages
}

fn page_from(first_line: Size, words: [[Word]], grid: Grid, lines: [Line]) -> PageLayout {
  (rows, sweeps) = grid.place(words)
  shows_from = turn_time(lines, first_line)
  PageLayout { first_line: proof_only(first_line), shows_from, rows, sweeps }
}

// A page that shows from this time is up when its first line starts, and not when an earlier one
// does.
pub spec fn is_time_for(lines: [Line], first_line: Int, shows_from: Duration) -> Bool {
  every line in 0..lines.size {
    (first_line <= line) == (shows_from <= start_of(lines, line))
  }
}

pub spec fn turns_in_a_rest(lines: [Line], first_line: Int, shows_from: Duration) -> Bool {
  rest_start = end_of(lines, first_line - 1)
  0 < first_line < lines.size
    and shows_from == rest_start + (start_of(lines, first_line) - rest_start) / 2
}

// A page turns halfway through the rest before its first line. That leaves time to call for a
// repeat of the old page, and time to read the new one.
fn turn_time(lines: [Line], first_line: Int) -> Duration {
  // It never cuts the last page's singing short, or keeps the new one from its first syllable.
  claim if lines.get(first_line - 1)?.last() is some(last)
      and lines.get(first_line)?.first() is some(next) {
    if 0s <= last.end <= next.start { last.end <= result <= next.start }
  }

  // So a jump to any line finds that line's page up.
  claim if are_timed(lines) and 0 <= first_line < lines.size {
    is_time_for(lines, first_line, result)
  } by {
    lines_are_in_turn(lines)
  }

  if first_line == 0 { 0s } else { rest_after(lines, first_line - 1).halfway }
}
