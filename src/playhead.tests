import ./samples { sections_at }
import ./timeline { Rest }

const line_starts = [2s, 10s, 20s]

const rests = [
  Rest { halfway: 9s, end: 10s },
  Rest { halfway: 20s, end: 20s },
  Rest { halfway: 30s, end: 30s },
]

const sections = sections_at([0, 2])

fn timeline() -> Timeline { Timeline { line_starts, rests, sections } }

fn after(position: Duration, cue: Cue) -> Duration {
  Playhead { position }.cued(cue, timeline()).position
}

test after {
  12s, :jump(3s)           => 3s
  12s, :jump(-4s)          => -4s
  12s, :jump_to_line(2)    => 20s
  12s, :jump_to_section(0) => 2s
  19s, :repeat_line        => 10s
  10s, :repeat_line        => 10s
  0s, :repeat_line         => 2s
  24h, :repeat_line        => 20s
}

test "a held note resumes from where it stopped" {
  held = Playhead {}.advanced(3s, timeline()).cued(:hold, timeline()).advanced(1h, timeline())
  expect held.cued(:resume, timeline()).advanced(1s, timeline()).position == 4s
}

test "a line can be cued up during a hold" {
  cued = Playhead { is_held: true }.cued(:jump_to_line(1), timeline())
  expect cued.advanced(1s, timeline()) == Playhead { position: 10s, is_held: true }
}

test "a jump to a line that isn't there is refused" {
  expect after(0s, :jump_to_line(each(-1, 3))) fails NoSuchLine { .. }
}

test "a jump to a section that isn't there is refused" {
  expect after(0s, :jump_to_section(each(-1, 2))) fails NoSuchSection { .. }
}
