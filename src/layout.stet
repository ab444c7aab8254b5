// Decides which page each line is on, and when each page turns. words.stet sets the lines' words,
// and grid.stet places them on the screen.
import ./font { Font }
import ./grid { Grid, Row, room_across }
import ./sheet {
  BadSong, Line, Section, are_placed, are_timed, check_sections, check_timings, end_of,
  lines_are_in_turn, start_of,
}
import ./style { Style }
import ./sweep { Sweep }
import ./timeline { rest_after }
import ./words { Word, set_words }

// The page has the song's lines from `first_line` up to the next page's. `sweeps` has one item for
// each syllable that has any ink, in the order that they're sung.
pub data PageLayout {
  first_line: ProofOnly<Size>,
  shows_from: Duration,
  rows: List<Row>,
  sweeps: List<Sweep>,
}

pub fn lay_out(
  lines: [Line],
  font: Font,
  style: Style,
  sections: [Section] = [],
) -> List<PageLayout> fails BadSong {
  claim terminates
  claim if succeeds { are_timed(lines) and are_placed(sections, lines.size) }
  claim if succeeds {
    result.first()?.first_line == 0
      and every page in result { is_time_for(lines, page.first_line, page.shows_from) }
  }

  claim if succeeds {
    every n in 1..result.size {
      turns_in_a_rest(lines, result[n].first_line, result[n].shows_from)
    }
  }

  claim if succeeds {
    every section in sections { result.any(page => page.first_line == section.first_line) }
  }

  check_timings(lines)
  check_sections(sections, lines.size)

  room = room_across(style)
  words = List.filled_by(lines.size, number => set_words(lines[number], number, font, room))
  grid = Grid.new(style, font.word_gap(), words)
  wrapped = List.filled_by(lines.size, number => grid.wrap(words[number], number))

  first_lines = page_starts(wrapped, sections, grid)
  var pages = List<PageLayout>()
  for number, first in first_lines {
    invariant pages.size == number
      and every n in 0..number { pages[n].first_line == first_lines[n] }

    end = first_lines.get(number + 1) else lines.size
    (rows, sweeps) = grid.place(wrapped[first..end].flat_map(line => line))
    shows_from = turn_time(lines, first)
    pages.push(PageLayout { first_line: proof_only(first), shows_from, rows, sweeps })
  }

  pages
}

// Returns the first line of each page, given each line's rows. A page takes as many lines as it
// can, up to the next section.
fn page_starts(lines: [List<[Word]>], sections: [Section], grid: Grid) -> List<Size> {
  require not lines.is_empty()

  claim result.first() == 0 and every n in 1..result.size { 0 < result[n] < lines.size }
  claim every section in sections {
    if 0 <= section.first_line < lines.size { result.has(section.first_line) }
  }

  section_starts = Set.of(sections.map(section => section.first_line))
  var starts: List<Size> = [0], row_count = lines[0].size
  for number in 1..lines.size {
    line_count = number + 1 - starts[starts.size - 1]
    row_count += lines[number].size
    if section_starts.has(number) or not grid.has_room_for(line_count, row_count) {
      starts.push(number)
      row_count = lines[number].size
    }
  }

  starts
}

// A page that shows from this time is up when its first line starts, and not when an earlier one
// does.
pub spec fn is_time_for(lines: [Line], first_line: Int, shows_from: Duration) -> Bool {
  every line in 0..lines.size {
    (first_line <= line) == (shows_from <= start_of(lines, line))
  }
}

pub spec fn turns_in_a_rest(lines: [Line], first_line: Int, shows_from: Duration) -> Bool {
  rest_start = end_of(lines, first_line - 1)
  0 < first_line < lines.size
    and shows_from == rest_start + (start_of(lines, first_line) - rest_start) / 2
}

// A page turns halfway through the rest before its first line. That leaves time to call for a
// repeat of the old page, and time to read the new one.
fn turn_time(lines: [Line], first_line: Int) -> Duration {
  claim if are_timed(lines) and 0 < first_line < lines.size {
    turns_in_a_rest(lines, first_line, result)
  }

  // So a jump to any line finds that line's page up.
  claim if are_timed(lines) and 0 <= first_line < lines.size {
    is_time_for(lines, first_line, result)
  } by {
    lines_are_in_turn(lines)
  }

  if first_line == 0 { 0s } else { rest_after(lines, first_line - 1).halfway }
}
