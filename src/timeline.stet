// When a song's lines are sung, and which section each is in. It's all that a playhead needs.
import ./sheet { Section, are_placed }

pub data Timeline { line_starts: [Duration], sections: [Section] }

pub spec fn Timeline.is_in_order(self) -> Bool {
  not @line_starts.is_empty()
    and not @sections.is_empty()
    and are_placed(@sections, @line_starts.size)
}

// A line is in the last section that starts with it, or with an earlier one.
pub fn Timeline.section_of(self, line: Size) -> Size {
  proved require @is_in_order()

  claim result < @sections.size and @sections[result].first_line <= line
  claim every later in result + 1..@sections.size { line < @sections[later].first_line }

  @sections[1..].partition_point(section => section.first_line <= line)
}
