// One screenful of lyrics, ready to paint.
import ./font { Font }
import ./frame { Frame, Rect }
import ./layout { PageLayout }
import ./runs { Run, Stamps, row_runs }
import ./style { Style }
import ./sweep { Sweep }

pub type Page {
  pub readonly shows_from: Duration,
  sweeps: List<Sweep>,

  // One for each row. The page draws nothing outside them.
  pub readonly areas: List<Rect>,

  // The runs that look the same sung or unsung, as a shadow's usually do.
  still: List<Run>,

  // The others, in the order that they light. So a count of these says all that's lit.
  swept: List<Run>,
}

pub fn Page.new(layout: PageLayout, font: Font, style: Style, edit stamps: Stamps) -> Page {
  var still = List<Run>(), swept = List<Run>()
  for row in layout.rows {
    for run in row_runs(row, font, style, edit stamps) {
      if run.sung == run.unsung { still.push(run) } else { swept.push(run) }
    }
  }

  // The sort is stable, so each syllable's runs stay in order from left to right.
  swept.sort_by_int(run => run.syllable)
  areas = layout.rows.map(row => row.area)
  Page { shows_from: layout.shows_from, sweeps: layout.sweeps, areas, still, swept }
}

// Returns how many runs are lit at this moment in the song.
pub fn Page.lit_runs(self, at: Duration) -> Size {
  @swept.partition_point(run => {
    sweep = @sweeps[run.syllable]
    sweep.column_of(run.x) < sweep.lit_columns(at)
  })
}

// Draws the page on a blank frame.
pub fn Page.draw(self, lit: Size, edit frame: Frame) {
  for run in @still { frame.paint_column(run.x, run.y, run.height, run.unsung) }
  for run in @swept[..lit] { frame.paint_column(run.x, run.y, run.height, run.sung) }
  for run in @swept[lit..] { frame.paint_column(run.x, run.y, run.height, run.unsung) }
}

// Moves the highlight either way, in a frame that shows this page with `was_lit` runs lit. Returns
// a rectangle around what it painted.
pub fn Page.move_highlight(self, was_lit: Size, lit: Size, edit frame: Frame) -> Rect? {
  if lit == was_lit { return none }

  var left = frame.width, right = u16(0), top = frame.height, bottom = u16(0)
  for run in @swept[min(was_lit, lit)..max(was_lit, lit)] {
    frame.paint_column(run.x, run.y, run.height, if lit > was_lit { run.sung } else { run.unsung })
    (left, right) = (min(left, run.x), max(right, run.x + 1))
    (top, bottom) = (min(top, run.y), max(bottom, run.y + run.height))
  }

  Rect { x: left, y: top, width: right - left, height: bottom - top }
}
