// What time, plans and waits do, in the words of the claims.
part of playhead

// Hundredths of a microsecond of the song's own time that are to be played after `elapsed`.
pub spec fn Playhead.hundredths_after(self, elapsed: Duration) -> Int {
  @carried + if @is_held or elapsed < 0s { 0 } else { elapsed.micros() * @pace }
}

// The whole microseconds of those. Below, `passed` is always such a time.
pub spec fn Playhead.song_time(self, elapsed: Duration) -> Int { @hundredths_after(elapsed) / 100 }

// Until a plan takes effect, time goes to the wait, and then to the song.
pub spec fn Playhead.has_moved_on(self, before: Playhead, passed: Int, timeline: Timeline) -> Bool {
  if before.is_due_within(passed, timeline) {
    @has_kept_the_beat(before, passed, timeline)
  } else {
    @position.micros() == min(before.straight_on(passed), end_of_time)
      and @wait.micros() == max(before.wait.micros() - passed, 0)
      and @plan == before.plan
  }
}

// The longest Duration, in microseconds.
const end_of_time = 1 << 60

// Whether this much time would take the song to the moment when its plan takes effect.
pub spec fn Playhead.is_due_within(self, passed: Int, timeline: Timeline) -> Bool {
  @plan is some(plan)
    and timeline.rests.get(plan.follows) is some(rest)
    and @straight_on(passed) >= rest.halfway.micros()
}

// Where the song would get to with no plan, in microseconds.
spec fn Playhead.straight_on(self, passed: Int) -> Int {
  @position.micros() + max(passed - @wait.micros(), 0)
}

// The planned line is sung just when the next would have been, and a loop's is again in every lap.
pub spec fn Playhead.has_kept_the_beat(
  self,
  before: Playhead,
  passed: Int,
  timeline: Timeline,
) -> Bool {
  opaque

  plan = before.plan else return false
  rest = timeline.rests.get(plan.follows) else return false
  start = timeline.line_starts.get(plan.goes_to) else return false
  lap = rest.end.micros() - start.micros()
  overrun = before.straight_on(passed) - rest.halfway.micros()
  since = if plan.loops and lap > 0 { overrun % lap } else { overrun }
  sung = since - (rest.end.micros() - rest.halfway.micros())
  @wait.micros() == max(-sung, 0)
    and @position.micros() == min(start.micros() + max(sung, 0), end_of_time)
    and @plan == if plan.loops { plan } else { none }
}

// Two frames do just what one does that's as long as both, and so any number of them do.
pub proof fn frames_add_up(
  playhead: Playhead,
  first: Duration,
  second: Duration,
  timeline: Timeline,
) {
  require timeline.is_in_order(), playhead.is_valid_for(timeline), first >= 0s, second >= 0s

  // A Duration can hold the two together.
  require (first + second).micros() == first.micros() + second.micros()

  claim playhead.advanced(first, timeline).advanced(second, timeline)
    == playhead.advanced(first + second, timeline)

  between = playhead.advanced(first, timeline)
  spec passed = playhead.song_time(first)
  spec more = between.song_time(second)
  prove playhead.song_time(first + second) == passed + more

  plan = playhead.plan else return
  if plan.loops and playhead.is_due_within(passed, timeline) {
    rest = timeline.rests[plan.follows]
    lap = rest.end.micros() - timeline.line_starts[plan.goes_to].micros()
    overrun = playhead.straight_on(passed) - rest.halfway.micros()
    laps_drop_out(overrun, more, lap)
  }
}

proof fn laps_drop_out(time: Int, more: Int, lap: Int) {
  require time >= 0, more >= 0, lap > 0

  spec into_lap = time % lap + more

  claim (time + more) % lap == if into_lap < lap { into_lap } else { (into_lap - lap) % lap }
}
