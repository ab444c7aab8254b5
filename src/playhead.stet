// Where the singer is in the song, and what the operator's cues do to that.
part cues, plans

import ./pace { Fraction, Micros, Pace, PaceOutOfRange, as_written, paced }
import ./timeline { Timeline }

// Lines and sections count from 0. A jump or a plan leaves a hold in place, so that a line can be
// cued up before the leader comes in. A pace is in percent, from 50 to 200.
pub type Cue =
  | hold
  | resume
  | jump(Duration)
  | jump_to_line(Int)
  | jump_to_section(Int)
  | repeat_line
  | plan(Passage, Sequel)
  | cancel_plan
  | set_pace(Int)

// What a plan follows: the current line, or the current section.
pub type Passage = line | section

// What's sung next: that passage once more, that passage in a loop, or the section with this index.
pub type Sequel = again | over_and_over | section(Int)

pub data NoSuchLine { line: Int }

NoSuchLine is Shown {
  fn text(self) -> Text { "the song has no line at index {@line}" }
}

pub data NoSuchSection { section: Int }

NoSuchSection is Shown {
  fn text(self) -> Text { "the song has no section at index {@section}" }
}

// After the line `follows`, the song goes to the line `goes_to`. A loop does so every time.
pub data Plan { follows: Size, goes_to: Size, loops: Bool = false }

// `wait` is how long the position stays where it is, which is the start of a planned line. Both are
// in the song's own time. `carried` is how much more of that has passed than they show.
pub data Playhead {
  position: Duration = 0s,
  is_held: Bool = false,
  wait: Duration = 0s,
  plan: Plan? = none,
  pace: Pace = as_written,
  carried: Fraction = 0,
}

// A wait is at the start of a line, and a plan is between two of the song's lines and isn't due
// yet. A loop has begun, unless it starts the song.
pub spec fn Playhead.is_valid_for(self, timeline: Timeline) -> Bool {
  (@wait == 0s or (@wait > 0s and timeline.line_starts.has(@position)))
    and if @plan is some(plan) {
      timeline.rests.get(plan.follows) is some(rest)
        and @position < rest.halfway
        and plan.goes_to < timeline.line_starts.size
        and if plan.loops {
          plan.goes_to <= plan.follows
            and (plan.goes_to == 0 or timeline.line_starts[plan.goes_to] <= @position)
        }
    }
}

pub fn Playhead.advanced(self, elapsed: Duration, timeline: Timeline) -> Playhead {
  proved require timeline.is_in_order(), @is_valid_for(timeline)

  claim result.is_valid_for(timeline) and result.is_held == @is_held and result.pace == @pace
  claim result.carried == @hundredths_after(elapsed) % 100
  claim result.has_moved_on(self, @song_time(elapsed), timeline)

  if @is_held or elapsed <= 0s { return self }
  (micros, carried) = paced(elapsed, @pace, @carried)
  Playhead { ..self, carried }.moved_on(micros, timeline)
}

// Lets this much of the song's own time pass.
fn Playhead.moved_on(self, micros: Micros, timeline: Timeline) -> Playhead {
  proved require timeline.is_in_order(), @is_valid_for(timeline)

  claim result.is_valid_for(timeline) and result.has_moved_on(self, micros, timeline)
  claim result.is_held == @is_held and result.pace == @pace and result.carried == @carried

  straight_on = @played(micros)
  plan = @plan else return straight_on
  rest = timeline.rests[plan.follows]
  if straight_on.position < rest.halfway { return straight_on }

  var left_over = micros - @wait.micros() - (rest.halfway.micros() - @position.micros())

  // Each whole lap of a loop ends where it began, so none of them has to be played.
  if plan.loops {
    left_over %= (rest.end - timeline.line_starts[plan.goes_to]).micros()
  }

  @diverted(plan, rest.end - rest.halfway, timeline).played(left_over)
}

// Time goes to the wait, and then to the song.
fn Playhead.played(self, micros: Micros) -> Playhead {
  sung = micros - @wait.micros()
  if sung < 0 { return Playhead { ..self, wait: 1us * -sung } }
  Playhead { ..self, position: 1us * (@position.micros() + sung), wait: 0s }
}

// The plan takes effect, and is used up unless it's a loop.
fn Playhead.diverted(self, plan: Plan, wait: Duration, timeline: Timeline) -> Playhead {
  proved require plan.goes_to < timeline.line_starts.size

  position = timeline.line_starts[plan.goes_to]
  Playhead { ..self, position, wait, plan: if plan.loops { plan } else { none } }
}

pub fn Playhead.cued(self, cue: Cue, timeline: Timeline) -> Playhead
    fails NoSuchLine | NoSuchSection | PaceOutOfRange {
  proved require timeline.is_in_order(), @is_valid_for(timeline)

  claim if succeeds { result.is_valid_for(timeline) }
  claim if succeeds and cue is :plan(passage, sequel) {
    result.has_planned(self, passage, sequel, timeline)
  }

  line_starts = timeline.line_starts
  match cue {
    :hold => Playhead { ..self, is_held: true }
    :resume => Playhead { ..self, is_held: false }
    :jump(position) => @jumped(position)
    :jump_to_line(line) => @jumped(line_starts.get(line) else fail NoSuchLine { line })
    :jump_to_section(section) => @jumped(line_starts[first_line_of(section, timeline)])
    :repeat_line => @repeated(line_starts)
    :plan(passage, sequel) => @planned(@plan_for(passage, sequel, timeline), timeline)
    :cancel_plan => Playhead { ..self, plan: none }
    :set_pace(pace) => Playhead { ..self, pace: Pace.of(pace) else fail PaceOutOfRange { pace } }
  }
}

// A jump drops the plan and the wait, and lands on a whole microsecond.
fn Playhead.jumped(self, position: Duration) -> Playhead {
  Playhead { position, is_held: @is_held, pace: @pace }
}

// A repeat is a jump that keeps a loop. It stays on the current line, which is one of the loop's.
fn Playhead.repeated(self, line_starts: [Duration]) -> Playhead {
  proved require not line_starts.is_empty()

  plan = if @plan?.loops == true { @plan } else { none }
  Playhead { ..@jumped(line_starts[@line(line_starts)]), plan }
}

fn Playhead.plan_for(self, passage: Passage, sequel: Sequel, timeline: Timeline) -> Plan
    fails NoSuchSection {
  proved require timeline.is_in_order()

  line = @line(timeline.line_starts)
  (first, last) = match passage {
    :line => (line, line)
    :section => timeline.lines_of(timeline.section_of(line))
  }

  match sequel {
    :again => Plan { follows: last, goes_to: first }
    :over_and_over => Plan { follows: last, goes_to: first, loops: true }
    :section(section) => Plan { follows: last, goes_to: first_line_of(section, timeline) }
  }
}

// A plan that's made late takes effect at once, and still keeps the beat.
fn Playhead.planned(self, plan: Plan, timeline: Timeline) -> Playhead {
  proved require plan.follows < timeline.rests.size, plan.goes_to < timeline.line_starts.size

  rest = timeline.rests[plan.follows]
  if @position < rest.halfway { return Playhead { ..self, plan } }
  @diverted(plan, max(rest.end - @position, 0s), timeline)
}

fn first_line_of(section: Int, timeline: Timeline) -> Int fails NoSuchSection {
  timeline.sections.get(section)?.first_line else fail NoSuchSection { section }
}

// Returns the last line that has begun, or the first if none has. So in the rest after a line, it's
// still that line that a repeat goes back to.
pub fn Playhead.line(self, line_starts: [Duration]) -> Size {
  claim every later in result + 1..line_starts.size { line_starts[later] > @position }
  claim result == 0 or (result < line_starts.size and line_starts[result] <= @position)

  line_starts.find_last_where(start => start <= @position) else 0
}
