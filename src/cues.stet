// What each cue does, in the words of the claims.
part of playhead

// Each row names all that its cue changes, and everything else is kept. So a repeat, like a jump,
// drops the wait and the part of a microsecond, but it keeps a loop, a hold and the pace.
pub spec fn Playhead.has_obeyed(self, was: Playhead, cue: Cue, timeline: Timeline) -> Bool {
  (starts, sections) = (timeline.line_starts, timeline.sections)
  jumped = Playhead { ..was, wait: 0s, plan: none, carried: 0 }
  its_loop = if was.plan?.loops == true { was.plan } else { none }
  expected = match cue {
    :hold => Playhead { ..was, is_held: true }
    :resume => Playhead { ..was, is_held: false }
    :jump(position) => Playhead { ..jumped, position }
    :jump_to_line(line) => Playhead { ..jumped, position: starts[line] }
    :jump_to_section(index) => Playhead { ..jumped, position: starts[sections[index].first_line] }
    :repeat_line => Playhead { ..jumped, position: starts[was.line(starts)], plan: its_loop }
    :plan(_, _) => Playhead { ..was, position: @position, wait: @wait, plan: @plan }  // See below.
    :cancel_plan => Playhead { ..was, plan: none }
    :set_pace(pace) => Playhead { ..was, pace: u8(pace) }
  }

  self == expected
    and if cue is :plan(passage, sequel) { @has_planned(was, passage, sequel, timeline) }
}

// A plan is made for the current line or section. If it's late, it takes effect at once.
pub spec fn Playhead.has_planned(
  self,
  before: Playhead,
  passage: Passage,
  sequel: Sequel,
  timeline: Timeline,
) -> Bool {
  opaque

  (starts, sections) = (timeline.line_starts, timeline.sections)
  line = before.line(starts)
  (first, follows) = match passage {
    :line => (Int(line), Int(line))
    :section => {
      current = timeline.section_of(line)
      (sections[current].first_line, (sections.get(current + 1)?.first_line else starts.size) - 1)
    }
  }

  goes_to = if sequel is :section(section) { sections[section].first_line } else { first }
  loops = sequel is :over_and_over
  is_kept = @plan is some(plan)
    and plan.follows == follows
    and plan.goes_to == goes_to
    and plan.loops == loops
  rest = timeline.rests[follows]
  if before.position < rest.halfway {
    is_kept and @position == before.position and @wait == before.wait
  } else {
    @position == starts[goes_to]
      and @wait == max(rest.end - before.position, 0s)
      and if loops { is_kept } else { @plan is none }
  }
}
