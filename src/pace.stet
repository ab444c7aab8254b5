// How much of the song's own time goes by while the clock's does.

const slowest = 50
const fastest = 200
pub const as_written = 100

// In percent of the speed that the song was timed at.
pub type Pace = u8 where slowest <= it <= fastest

// A part of a microsecond, in hundredths.
pub type Fraction = u8 where it < 100

// Microseconds of the song's own time. At the fastest pace, there can be twice as many as a
// Duration holds.
pub type Micros = Int where 0 <= it <= 1 << 61

pub data PaceOutOfRange { pace: Int }

PaceOutOfRange is Shown {
  fn text(self) -> Text {
    "the pace has to be from {slowest} to {fastest} percent, not {@pace}"
  }
}

// Returns the whole microseconds of the song that `elapsed` counts as, and what's left to carry to
// the next frame. If that were dropped, many short frames would fall behind one long one.
pub fn paced(elapsed: Duration, pace: Pace, carried: Fraction) -> (Micros, Fraction) {
  proved require elapsed >= 0s

  claim 100 * result.0 + result.1 == elapsed.micros() * pace + carried

  micros = elapsed.micros()
  if pace == as_written { return (micros, carried) }

  // It's done in two parts, since `micros * pace` could overflow.
  hundredths = micros % 100 * pace + carried
  (micros / 100 * pace + hundredths / 100, u8(hundredths % 100))
}
