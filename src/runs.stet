// Turns a pattern of glyphs into runs of fill, outline and shadow.
//
// A run goes down a column, because the highlight moves across: the slice that it crosses in a
// frame is then a few whole runs, with nothing to search or clip. The layers are blended here,
// once, so no two runs share a pixel and painting one never has to read the picture.
import ./color { Coverage, Pixel }
import ./font { Font }
import ./frame { Rect, include }
import ./layout { Row }
import ./stamp { Stamp, outline_coverage }
import ./style { Style }

pub type Layer = fill | outline | shadow

pub data Run {
  x: u16,
  y: u16,
  height: u16,

  // The topmost layer that shows here.
  layer: Layer,
  unsung: Pixel,
  sung: Pixel,
}

// What one syllable draws of a pattern. Its runs go from left to right, and are measured from the
// corner of its box.
pub data Piece { syllable: Size, box: Rect, runs: List<Run> }

// What has been made so far, for one font and one style.
pub type Workshop {
  pub readonly pieces: List<Piece> = [],
  by_pattern: Map<Row, (Size, Size)> = Map(),
  stamps: Map<Size, Stamp> = Map(),
}

pub fn Workshop.new() -> Workshop { Workshop {} }

// For each pixel of an area, column by column: the most ink that any glyph has there, the
// highest rank, and the first syllable to have that rank.
type Canvas { area: Rect, fills: List<u8>, ranks: List<u16>, owners: List<u32> }

// All that decides what a pixel looks like, and when it lights.
data Cell { coverage: Coverage, syllable: u32 }

const empty = Cell { coverage: Coverage { fill: 0, outline: 0, shadow: 0 }, syllable: 0 }

// Returns where a pattern's pieces start and end, and makes them if it's new. They go from left to
// right.
pub fn Workshop.prepare(edit self, pattern: Row, font: Font, style: Style) -> (Size, Size) {
  if @by_pattern.get(pattern) is some(found) { return found }

  var area = pattern.area
  for glyph in pattern.glyphs { area = area.joined(style.reach(glyph.placed.box)) }
  var canvas = Canvas.new(area)
  for glyph in pattern.glyphs {
    placed = glyph.placed
    stamp =
      @stamps.get_or_insert_by(placed.shape, () => Stamp.new(font.shape(placed), style.outline))
    canvas.press(
      stamp,
      placed.box.x - style.outline,
      placed.box.y - style.outline,
      u32(glyph.syllable),
    )
  }

  first = @pieces.size
  for glyphs in pattern.glyphs.chunks_by(glyph => glyph.syllable) {
    var reach = style.reach(glyphs[0].placed.box)
    for glyph in glyphs { reach = reach.joined(style.reach(glyph.placed.box)) }
    x = max(reach.x, 0)
    box = Rect { ..reach, x, width: min(reach.right(), pattern.area.width) - x }
    var piece = Piece { syllable: glyphs[0].syllable, box, runs: [] }
    for column in box.x..box.right() { canvas.scan_column(column - area.x, style, edit piece) }
    @pieces.push(piece)
  }

  @pieces[first..].sort_by(piece => piece.box.x)
  @by_pattern[pattern] = (first, @pieces.size)
  (first, @pieces.size)
}

fn Canvas.new(area: Rect) -> Canvas {
  size = area.width * area.height
  Canvas {
    area,
    fills: List.filled(size, u8(0)),
    ranks: List.filled(size, u16(0)),
    owners: List.filled(size, u32(0)),
  }
}

// Presses a stamp with its top left corner at this place in the pattern.
simd fn Canvas.press(edit self, stamp: Stamp, left: Int, top: Int, syllable: u32) {
  require @area.y <= top, top + stamp.height <= @area.y + @area.height

  height = stamp.height
  for column in 0..stamp.width {
    at = (left - @area.x + column) * @area.height + top - @area.y
    edit fills = @fills[at..at + height]
    edit ranks = @ranks[at..at + height]
    edit owners = @owners[at..at + height]
    new_fills = stamp.fills[column * height..][..height]
    new_ranks = stamp.ranks[column * height..][..height]
    for y in 0..height {
      owners[y] = if new_ranks[y] > ranks[y] { syllable } else { owners[y] }
      ranks[y] = max(ranks[y], new_ranks[y])
      fills[y] = max(fills[y], new_fills[y])
    }
  }
}

fn Canvas.scan_column(self, x: Int, style: Style, edit piece: Piece) {
  var current = empty, since = 0
  for y in 0..=@area.height {
    cell = if y < @area.height { @cell(x, y, style) } else { empty }
    if cell == current { continue }
    if current.coverage != empty.coverage and current.syllable == piece.syllable {
      add_run(
        edit piece.runs,
        current,
        @area.x + x - piece.box.x,
        @area.y + since - piece.box.y,
        y - since,
        style,
      )
    }

    current = cell
    since = y
  }
}

inline fn Canvas.cell(self, x: Int, y: Int, style: Style) -> Cell {
  at = x * @area.height + y
  has_outline = style.outline > 0
  var cell = Cell { ..empty, syllable: @owners[at] }
  cell.coverage.fill = @fills[at]
  if has_outline { cell.coverage.outline = outline_coverage(@ranks[at]) }

  // The shadow is cast by the outline, or by the ink if there's none.
  from_x = x - style.shadow_right
  from_y = y - style.shadow_down
  from = from_x * @area.height + from_y
  if from != at and 0 <= from_x < @area.width and 0 <= from_y < @area.height {
    cell.coverage.shadow = if has_outline { outline_coverage(@ranks[from]) } else { @fills[from] }
    if @ranks[at] == 0 { cell.syllable = @owners[from] }
  }

  cell
}

fn add_run(edit runs: List<Run>, cell: Cell, x: Int, y: Int, height: Int, style: Style) {
  coverage = cell.coverage
  run = Run {
    x: u16(x),
    y: u16(y),
    height: u16(height),
    layer: if coverage.fill > 0 {
      :fill
    } else if coverage.outline > 0 {
      :outline
    } else {
      :shadow
    },
    unsung: style.unsung.blend(coverage),
    sung: style.sung.blend(coverage),
  }

  // Cells that differ only in a hidden layer look the same.
  if edit runs.last() is some(last)
      and run == (Run { ..last, y: last.y + last.height, height: run.height }) {
    last.height += run.height
  } else {
    runs.push(run)
  }
}
