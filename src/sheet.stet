// A song's words and timings as the caller gives them, and what can be wrong with them.

// A space at either end of the text ends a word, as in "O", "lú", "wa ". Any of Unicode's white
// space counts as an ordinary space. The times are from the start of the song.
pub data Syllable { text: Text, start: Duration, end: Duration }

pub type Line = List<Syllable>

// It runs up to the next section, and starts a new page. The name is for the operator's display,
// and `first_line` counts from 0.
pub data Section { name: Text, first_line: Int }

// Both count from 0, and the syllable is counted within its line.
pub data Place { line: Size, syllable: Size }

pub type BadSong =
  | no_lines
  | empty_line(Size)
  | out_of_order(Place)
  | line_takes_no_time(Size)
  | misplaced_section(Size)
  | section_after_last_line(Size)
  | missing_glyph(Place, Text)
  | mark_without_letter(Place)
  | word_too_wide(Place)
  | line_too_tall(Size)

// The messages are for people, so they count from 1.
Place is Shown {
  fn text(self) -> Text { "line {@line + 1}, syllable {@syllable + 1}" }
}

BadSong is Shown {
  fn text(self) -> Text {
    match self {
      :no_lines => "the song has no lines"
      :empty_line(line) => "line {line + 1} has no syllables"
      :out_of_order(place) => "{place}: its times go backward, or overlap the syllable before"
      :line_takes_no_time(line) => "line {line + 1} takes no time: it ends when it starts"
      :misplaced_section(0) => "section 1 has to start at the song's first line"
      :misplaced_section(section) =>
        "section {section + 1} has to start at a later line of the song than section {section}"
      :section_after_last_line(section) => "section {section + 1} starts after the song's last line"
      :missing_glyph(place, letter) =>
        "{place}: the font can't draw \"{letter}\" ({code_points(letter)})"
      :mark_without_letter(place) => "{place}: a mark has no letter before it"
      :word_too_wide(place) => "{place}: its word is too wide for the screen"
      :line_too_tall(line) => "line {line + 1} is too tall for the screen"
    }
  }
}

// Some characters can't be seen, and others look alike.
fn code_points(letter: Str) -> Text {
  letter.char_list().map(c => "U+{Int(c).hex(4).upper_ascii()}").join(" ")
}

// There's a line, each line has a syllable and takes some time, and no syllable starts before the
// one before it has ended.
pub spec fn are_timed(lines: [Line]) -> Bool {
  not lines.is_empty() and every number in 0..lines.size { is_timed(lines, number) }
}

spec fn is_timed(lines: [Line], number: Int) -> Bool {
  line = lines.get(number) else return false
  not line.is_empty()
    and start_of(lines, number) < end_of(lines, number)
    and every at, syllable in line {
      before = if at > 0 { line[at - 1].end } else { end_of(lines, number - 1) }
      before <= syllable.start <= syllable.end
    }
}

pub spec fn start_of(lines: [Line], number: Int) -> Duration {
  lines.get(number)?.first()?.start else 0s
}

pub spec fn end_of(lines: [Line], number: Int) -> Duration {
  lines.get(number)?.last()?.end else 0s
}

// There's one highlight, so it can't follow two syllables at once. And a line that takes no time
// may never be shown, since the next can start at the same moment.
pub fn check_timings(lines: [Line]) fails BadSong {
  claim succeeds == are_timed(lines)
  claim if fails :line_takes_no_time(line) {
    line < lines.size
      and start_of(lines, line) == end_of(lines, line)
      and every earlier in 0..line { is_timed(lines, earlier) }
  }

  if lines.is_empty() { fail :no_lines }

  var sung_until = 0s
  for line, syllables in lines {
    if syllables.is_empty() { fail :empty_line(line) }
    for syllable, timed in syllables {
      invariant sung_until
        == if syllable > 0 { syllables[syllable - 1].end } else { end_of(lines, line - 1) }

      if not sung_until <= timed.start <= timed.end { fail :out_of_order(Place { line, syllable }) }
      sung_until = timed.end
    }

    if sung_until == syllables[0].start { fail :line_takes_no_time(line) }
  }
}

// A line is over before any later one starts, so no two start together.
pub proof fn lines_are_in_turn(lines: [Line]) {
  require are_timed(lines)

  claim every line in 0..lines.size { 0s <= start_of(lines, line) < end_of(lines, line) }
  claim every later in 0..lines.size {
    every earlier in 0..later { end_of(lines, earlier) <= start_of(lines, later) }
  }
}

// The first section starts at the first line, and each other at a later line of the song.
pub spec fn are_placed(sections: [Section], line_count: Int) -> Bool {
  every number in 0..sections.size { is_placed(sections, number, line_count) }
}

spec fn is_placed(sections: [Section], number: Int, line_count: Int) -> Bool {
  section = sections.get(number) else return false
  before = sections.get(number - 1) else return section.first_line == 0
  before.first_line < section.first_line < line_count
}

pub fn check_sections(sections: [Section], line_count: Size) fails BadSong {
  claim succeeds == are_placed(sections, line_count)
  claim if fails :misplaced_section(number) | :section_after_last_line(number) {
    number < sections.size
      and not is_placed(sections, number, line_count)
      and every earlier in 0..number { is_placed(sections, earlier, line_count) }
  }

  // What a refusal says is wrong with the section really is.
  claim if fails :misplaced_section(number) {
    first_line = sections[number].first_line
    if number == 0 { first_line != 0 } else { first_line <= sections[number - 1].first_line }
  }

  claim if fails :section_after_last_line(number) {
    number > 0 and sections[number].first_line >= line_count
  }

  for number, section in sections {
    if number > 0 and section.first_line >= line_count { fail :section_after_last_line(number) }
    is_in_place = if number == 0 {
      section.first_line == 0
    } else {
      sections[number - 1].first_line < section.first_line
    }

    if not is_in_place { fail :misplaced_section(number) }
  }
}
