// Turns a row of glyphs into runs of fill, outline and shadow.
//
// A run goes down a column, because the highlight moves across: the slice that it crosses in a
// frame is then a few whole runs, with nothing to search or clip. The layers are blended here,
// once, so no two runs share a pixel and painting one never has to read the picture.
import ./color { Coverage, Pixel }
import ./font { Font }
import ./frame { Rect }
import ./layout { Row }
import ./stamp { Stamp, outline_coverage }
import ./style { Style }

pub type Layer = fill | outline | shadow

pub data Run {
  x: u16,
  y: u16,
  height: u16,

  // The topmost layer that shows here.
  layer: Layer,

  // A position in the page's sweeps.
  syllable: u32,
  unsung: Pixel,
  sung: Pixel,
}

// The stamps that have been made so far, by their shape, for one font and one style.
pub type Stamps = Map<Size, Stamp>

// For each pixel of a row's area, column by column: the most ink that any glyph has there, the
// highest rank, and the first syllable to have that rank.
type Canvas { area: Rect, fills: List<u8>, ranks: List<u16>, owners: List<u32> }

// All that decides what a pixel looks like, and when it lights.
data Cell { coverage: Coverage, syllable: u32 }

const empty = Cell { coverage: Coverage { fill: 0, outline: 0, shadow: 0 }, syllable: 0 }

// Returns a row's runs, from left to right.
pub fn row_runs(row: Row, font: Font, style: Style, edit stamps: Stamps) -> List<Run> {
  var canvas = Canvas.new(row.area)
  for glyph in row.glyphs {
    placed = glyph.placed
    stamp =
      stamps.get_or_insert_by(placed.shape, () => Stamp.new(font.shape(placed), style.outline))
    canvas.press(
      stamp,
      placed.box.x - style.outline,
      placed.box.y - style.outline,
      u32(glyph.syllable),
    )
  }

  var runs = List<Run>()
  for x in 0..row.area.width { canvas.scan_column(x, style, edit runs) }
  runs
}

fn Canvas.new(area: Rect) -> Canvas {
  size = area.width * area.height
  Canvas {
    area,
    fills: List.filled(size, u8(0)),
    ranks: List.filled(size, u16(0)),
    owners: List.filled(size, u32(0)),
  }
}

// Presses a stamp with its top left corner at this place on the screen.
simd fn Canvas.press(edit self, stamp: Stamp, left: Int, top: Int, syllable: u32) {
  require @area.y <= top, top + stamp.height <= @area.y + @area.height

  height = stamp.height
  for column in 0..stamp.width {
    at = (left - @area.x + column) * @area.height + top - @area.y
    edit fills = @fills[at..at + height]
    edit ranks = @ranks[at..at + height]
    edit owners = @owners[at..at + height]
    new_fills = stamp.fills[column * height..][..height]
    new_ranks = stamp.ranks[column * height..][..height]
    for y in 0..height {
      owners[y] = if new_ranks[y] > ranks[y] { syllable } else { owners[y] }
      ranks[y] = max(ranks[y], new_ranks[y])
      fills[y] = max(fills[y], new_fills[y])
    }
  }
}

fn Canvas.scan_column(self, x: Int, style: Style, edit runs: List<Run>) {
  var current = empty, since = 0
  for y in 0..=@area.height {
    cell = if y < @area.height { @cell(x, y, style) } else { empty }
    if cell == current { continue }
    if current != empty {
      add_run(edit runs, current, @area.x + x, @area.y + since, y - since, style)
    }

    current = cell
    since = y
  }
}

inline fn Canvas.cell(self, x: Int, y: Int, style: Style) -> Cell {
  at = x * @area.height + y
  has_outline = style.outline > 0
  var cell = Cell { ..empty, syllable: @owners[at] }
  cell.coverage.fill = @fills[at]
  if has_outline { cell.coverage.outline = outline_coverage(@ranks[at]) }

  // The shadow is cast by the outline, or by the ink if there's none.
  from_x = x - style.shadow_right
  from_y = y - style.shadow_down
  from = from_x * @area.height + from_y
  if from != at and 0 <= from_x < @area.width and 0 <= from_y < @area.height {
    cell.coverage.shadow = if has_outline { outline_coverage(@ranks[from]) } else { @fills[from] }
    if @ranks[at] == 0 { cell.syllable = @owners[from] }
  }

  cell
}

fn add_run(edit runs: List<Run>, cell: Cell, x: Int, y: Int, height: Int, style: Style) {
  coverage = cell.coverage
  run = Run {
    x: u16(x),
    y: u16(y),
    height: u16(height),
    layer: if coverage.fill > 0 {
      :fill
    } else if coverage.outline > 0 {
      :outline
    } else {
      :shadow
    },
    syllable: cell.syllable,
    unsung: style.unsung.blend(coverage),
    sung: style.sung.blend(coverage),
  }

  // Cells that differ only in a hidden layer look the same.
  if edit runs.last() is some(last)
      and run == (Run { ..last, y: last.y + last.height, height: run.height }) {
    last.height += run.height
  } else {
    runs.push(run)
  }
}
