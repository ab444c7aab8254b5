// Where the singer is in the song, and what the operator's cues do to that.

// Lines count from 0. A jump of any kind leaves a hold in place, so that a line can be cued up
// before the leader comes in.
pub type Cue = hold | resume | jump(Duration) | jump_to_line(Int) | repeat_line

pub data NoSuchLine { line: Int }

NoSuchLine is Shown {
  fn text(self) -> Text { "the song has no line at index {@line}" }
}

pub data Playhead { position: Duration = 0s, is_held: Bool = false }

pub fn Playhead.advanced(self, elapsed: Duration) -> Playhead {
  if @is_held { self } else { Playhead { ..self, position: @position + max(elapsed, 0s) } }
}

pub fn Playhead.cued(self, cue: Cue, line_starts: [Duration]) -> Playhead fails NoSuchLine {
  require not line_starts.is_empty()

  match cue {
    :hold => Playhead { ..self, is_held: true }
    :resume => Playhead { ..self, is_held: false }
    :jump(position) => Playhead { ..self, position }
    :jump_to_line(line) => Playhead {
      ..self,
      position: line_starts.get(line) else fail NoSuchLine { line },
    }
    :repeat_line => Playhead { ..self, position: line_starts[@line(line_starts)] }
  }
}

// Returns the last line that has begun, or the first if none has. So in the rest after a line, it's
// still that line that a repeat goes back to.
pub fn Playhead.line(self, line_starts: [Duration]) -> Size {
  claim every later in result + 1..line_starts.size { line_starts[later] > @position }
  claim result == 0 or (result < line_starts.size and line_starts[result] <= @position)

  line_starts.find_last_where(start => start <= @position) else 0
}
