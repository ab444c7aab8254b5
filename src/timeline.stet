// When a song's lines are sung, and which section each is in. It's all that a playhead needs.
import ./sheet { Line, Section, are_placed, are_timed, end_of, start_of }

// The time between a line and the next. Pages turn and plans take effect halfway through it.
pub data Rest { halfway: Duration, end: Duration }

pub spec fn Rest.is_after(self, lines: [Line], number: Int) -> Bool {
  before = min(number, lines.size - 2)
  length = if lines.size == 1 { 0s } else { start_of(lines, before + 1) - end_of(lines, before) }
  @halfway == end_of(lines, number) + length / 2 and @end == end_of(lines, number) + length
}

// The last line's rest is as long as the one before it, and an only line's takes no time.
pub fn rest_after(lines: [Line], number: Int) -> Rest {
  claim if are_timed(lines) { result.is_after(lines, number) }

  start = ending(lines[number])
  length = if number + 1 < lines.size {
    lines[number + 1][0].start - start
  } else if number > 0 {
    lines[number][0].start - ending(lines[number - 1])
  } else {
    0s
  }

  Rest { halfway: start + length / 2, end: start + length }
}

fn ending(line: Line) -> Duration { line[line.size - 1].end }

// `rests` has the one after each line.
pub data Timeline { line_starts: [Duration], rests: [Rest], sections: [Section] }

// A `proved require` uses this, so it can't call `is_sorted_by`, which is ordinary code (NOTES.md,
// "Importers").
pub spec fn Timeline.is_in_order(self) -> Bool {
  not @line_starts.is_empty()
    and not @sections.is_empty()
    and are_placed(@sections, @line_starts.size)
    and (every n in 1..@sections.size { @sections[n - 1].first_line <= @sections[n].first_line })
    and @rests.size == @line_starts.size
    and every line, rest in @rests {
      0s <= @line_starts[line] < rest.halfway <= rest.end
        and every later in line + 1..@line_starts.size { rest.end <= @line_starts[later] }
    }
}

// A line is in the last section that starts with it, or with an earlier one.
pub fn Timeline.section_of(self, line: Size) -> Size {
  proved require @is_in_order()

  claim result < @sections.size and @sections[result].first_line <= line
  claim every later in result + 1..@sections.size { line < @sections[later].first_line }

  @sections[1..].partition_point(section => section.first_line <= line)
}

// Returns a section's first line and its last.
pub fn Timeline.lines_of(self, section: Size) -> (Size, Size) {
  proved require @is_in_order(), section < @sections.size

  end = @sections.get(section + 1)?.first_line else @line_starts.size
  (@sections[section].first_line, end - 1)
}
