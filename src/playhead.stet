// Where the singer is in the song, and what the operator's cues do to that.
import ./timeline { Timeline }

// Lines and sections count from 0. A jump of any kind leaves a hold in place, so that a line can be
// cued up before the leader comes in.
pub type Cue =
  | hold
  | resume
  | jump(Duration)
  | jump_to_line(Int)
  | jump_to_section(Int)
  | repeat_line

pub data NoSuchLine { line: Int }

NoSuchLine is Shown {
  fn text(self) -> Text { "the song has no line at index {@line}" }
}

pub data NoSuchSection { section: Int }

NoSuchSection is Shown {
  fn text(self) -> Text { "the song has no section at index {@section}" }
}

pub data Playhead { position: Duration = 0s, is_held: Bool = false }

pub fn Playhead.advanced(self, elapsed: Duration) -> Playhead {
  if @is_held { self } else { Playhead { ..self, position: @position + max(elapsed, 0s) } }
}

pub fn Playhead.cued(self, cue: Cue, timeline: Timeline) -> Playhead
    fails NoSuchLine | NoSuchSection {
  proved require timeline.is_in_order()

  line_starts = timeline.line_starts
  match cue {
    :hold => Playhead { ..self, is_held: true }
    :resume => Playhead { ..self, is_held: false }
    :jump(position) => Playhead { ..self, position }
    :jump_to_line(line) => Playhead {
      ..self,
      position: line_starts.get(line) else fail NoSuchLine { line },
    }
    :jump_to_section(section) => Playhead {
      ..self,
      position: line_starts[first_line_of(section, timeline)],
    }
    :repeat_line => Playhead { ..self, position: line_starts[@line(line_starts)] }
  }
}

fn first_line_of(section: Int, timeline: Timeline) -> Int fails NoSuchSection {
  timeline.sections.get(section)?.first_line else fail NoSuchSection { section }
}

// Returns the last line that has begun, or the first if none has. So in the rest after a line, it's
// still that line that a repeat goes back to.
pub fn Playhead.line(self, line_starts: [Duration]) -> Size {
  claim every later in result + 1..line_starts.size { line_starts[later] > @position }
  claim result == 0 or (result < line_starts.size and line_starts[result] <= @position)

  line_starts.find_last_where(start => start <= @position) else 0
}
