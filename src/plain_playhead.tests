// A slow, plain playhead, written from the rules in README.md and NOTES.md. It goes one microsecond
// at a time, and shares no code with the real one.
import ./playhead { Cue, Plan }
import ./sheet { Line, Section }

pub data PlainPlayhead {
  lines: List<Line>,
  sections: List<Section>,
  position: Duration = 0s,
  is_held: Bool = false,
  wait: Duration = 0s,
  plan: Plan? = none,
  pace: Int = 100,
  hundredths: Int = 0,
}

pub fn PlainPlayhead.line(self) -> Size {
  max(0, @lines.count(line => line[0].start <= @position) - 1)
}

pub fn PlainPlayhead.section(self) -> Size { @section_of(@line()) }

// One microsecond of the clock is `pace` hundredths of one of the song's.
pub fn PlainPlayhead.tick(edit self) {
  if @is_held { return }
  @hundredths += @pace
  while @hundredths >= 100 {
    @hundredths -= 100
    if @wait > 0s { @wait -= 1us } else { @position += 1us }
    @follow_plan()
  }
}

// Returns false if the cue names something that isn't there, or a pace that's out of range.
pub fn PlainPlayhead.cue(edit self, cue: Cue) -> Bool {
  match cue {
    :hold => @is_held = true
    :resume => @is_held = false
    :jump(position) => @jump(position)
    :jump_to_line(line) => @jump((@lines.get(line) else return false)[0].start)
    :jump_to_section(section) =>
      @jump(@start((@sections.get(section) else return false).first_line))
    :repeat_line => {
      plan = @plan
      @jump(@start(@line()))
      if plan?.loops == true { @plan = plan }
    }
    :cancel_plan => @plan = none
    :set_pace(pace) => {
      if pace < 50 or pace > 200 { return false }
      @pace = pace
    }
    :plan(passage, sequel) => {
      var lines = List<Size>()
      for line in 0..@lines.size {
        if line == @line() or (passage == :section and @section_of(line) == @section()) {
          lines.push(line)
        }
      }

      var plan = Plan {
        follows: lines[lines.size - 1],
        goes_to: lines[0],
        loops: sequel == :over_and_over,
      }

      if sequel is :section(section) {
        plan.goes_to = (@sections.get(section) else return false).first_line
      }

      @plan = plan
      @follow_plan()
    }
  }

  true
}

fn PlainPlayhead.jump(edit self, position: Duration) {
  @position = position
  @hundredths = 0
  @wait = 0s
  @plan = none
}

fn PlainPlayhead.follow_plan(edit self) {
  plan = @plan else return
  (sung, next) = (@end(plan.follows), @end(plan.follows) + @rest(plan.follows))
  if @position < (sung + next) / 2 { return }

  @wait = if @position < next { next - @position } else { 0s }
  @position = @start(plan.goes_to)
  if not plan.loops { @plan = none }
}

fn PlainPlayhead.rest(self, line: Int) -> Duration {
  if @lines.size == 1 { return 0s }
  before = min(line, @lines.size - 2)
  @start(before + 1) - @end(before)
}

fn PlainPlayhead.section_of(self, line: Int) -> Size {
  @sections.count(section => section.first_line <= line) - 1
}

fn PlainPlayhead.start(self, line: Int) -> Duration { @lines[line][0].start }

fn PlainPlayhead.end(self, line: Int) -> Duration { @lines[line][@lines[line].size - 1].end }
