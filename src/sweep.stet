// How the highlight crosses one syllable.

// The syllable's ink, marks and all, is `width` columns wide and starts at column `left`.
pub data Sweep { start: Duration, end: Duration, left: Int, width: Size }

// Returns how many of the syllable's columns are lit. They light from the left, at a steady pace.
pub fn Sweep.lit_columns(self, at: Duration) -> Size {
  claim result <= @width
  claim if at < @start and @start <= @end { result == 0 }
  claim if at >= @end { result == @width }
  claim if @start <= at < @end {
    result == @width * (at.micros() - @start.micros()) / (@end.micros() - @start.micros())
  }

  if at >= @end { return @width }
  if at < @start { return 0 }
  @width.mul_div(at.micros() - @start.micros(), @end.micros() - @start.micros(), :floor) else never
}

// Returns the column of the screen that the highlight has got to, or 0 if nothing is lit yet. The
// outline and the shadow reach past the ink, and go with its first or last column, so that the
// highlight doesn't pause between syllables.
pub fn Sweep.edge(self, at: Duration) -> u16 {
  lit = @lit_columns(at)
  if lit == 0 { 0 } else { u16(@left + lit) }
}

// A page's syllables before this one are lit, and so are this one's pixels to the left of x.
pub data Highlight { syllable: Size = 0, x: u16 = 0 }

Highlight is Ordered

pub proof fn highlight_never_slips_back(sweep: Sweep, earlier: Duration, later: Duration) {
  require earlier <= later

  claim sweep.lit_columns(earlier) <= sweep.lit_columns(later)
}
