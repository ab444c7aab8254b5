// How the highlight crosses one syllable.
import ./frame { longest_side }

// The syllable's ink, marks and all, is `width` columns wide and starts at column `left`.
pub data Sweep { start: Duration, end: Duration, left: Int, width: Size }

pub spec fn Sweep.is_playable(self) -> Bool {
  @start <= @end and 0 <= @left < @left + @width <= longest_side
}

// The run-time twin of `is_playable`. That has to stay a spec, since a `proved require` uses it
// (NOTES.md, "Importers").
pub fn Sweep.check_is_playable(self) -> Bool {
  claim result == @is_playable()

  @start <= @end and 1 <= @width and 0 <= @left <= longest_side - @width
}

// Whether what the syllable draws in column x of the screen is lit. None of it is before it's sung,
// and all of it is afterward. In between, a column lights once the highlight is all the way across
// it, and a column beside the ink goes with the nearest one that has some.
pub spec fn Sweep.has_lit(self, x: Int, at: Duration) -> Bool {
  if at >= @end { return true }
  if at <= @start { return false }
  columns = max(1, min(x + 1 - @left, @width))
  columns * (@end.micros() - @start.micros()) <= @width * (at.micros() - @start.micros())
}

// Returns how many of the syllable's columns are lit. They light from the left, at a steady pace.
pub fn Sweep.lit_columns(self, at: Duration) -> Size {
  claim result <= @width
  claim if at < @start and @start <= @end { result == 0 }
  claim if at >= @end { result == @width }
  claim if @start <= at < @end {
    result == @width * (at.micros() - @start.micros()) / (@end.micros() - @start.micros())
  }

  if at >= @end { return @width }
  if at < @start { return 0 }
  @width.mul_div(at.micros() - @start.micros(), @end.micros() - @start.micros(), :floor) else never
}

// Returns the column of the screen that the highlight has got to, or 0 if nothing is lit yet. The
// outline and the shadow reach past the ink, and go with its first or last column, so that the
// highlight doesn't pause between syllables.
pub fn Sweep.edge(self, at: Duration) -> u16 {
  proved require @is_playable()

  claim never panics
  claim if at < @end {
    every x: u16 { (x < result) == @has_lit(x, at) }
  }

  lit = @lit_columns(at)
  if lit == 0 { 0 } else { u16(@left + lit) }
}

// A page's syllables before this one are lit, and so are this one's pixels to the left of x.
pub data Highlight { syllable: Size = 0, x: u16 = 0 }

Highlight is Ordered

// Whether what a syllable draws in column x is lit.
pub spec fn Highlight.lights(self, syllable: Int, x: Int) -> Bool {
  syllable < @syllable or (syllable == @syllable and x < @x)
}

pub proof fn highlight_never_slips_back(sweep: Sweep, earlier: Duration, later: Duration) {
  require earlier <= later

  claim sweep.lit_columns(earlier) <= sweep.lit_columns(later)
}

pub proof fn what_is_lit_stays_lit(sweep: Sweep, x: u16, earlier: Duration, later: Duration) {
  require earlier <= later, sweep.has_lit(x, earlier)

  claim sweep.has_lit(x, later)
}
