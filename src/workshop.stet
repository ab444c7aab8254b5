// Makes a song's pieces, once for each different pattern.
import parallel
import ./canvas { pieces_of }
import ./font { Font, Placed }
import ./layout { Row }
import ./runs { Piece }
import ./stamp { Brush, Stamp }
import ./style { Style }

// The patterns that a song needs, each with its number.
pub type Patterns { pub readonly numbers: Map<Row, Size> }

pub fn Patterns.new() -> Patterns { Patterns { numbers: Map() } }

// Returns a pattern's number, and adds it if it's new.
pub fn Patterns.number_of(edit self, pattern: Row) -> Size {
  if @numbers.get(pattern) is some(number) { return number }

  number = @numbers.size
  @numbers[pattern] = number
  number
}

// Pattern n has the pieces `starts[n]..starts[n + 1]`.
pub data Pieces { all: List<Piece>, starts: List<Size> }

pub fn Patterns.prepare(self, font: Font, style: Style) -> Pieces {
  var patterns = List<read Row>(), shapes = Map<Size, Placed>()
  for pattern, _ in @numbers {
    patterns.push(pattern)
    for glyph in pattern.glyphs { shapes[glyph.placed.shape] = glyph.placed }
  }

  brush = Brush(style.outline)
  stamps = Map.of_pairs(
    parallel.map(shapes.values(), placed => (placed.shape, Stamp(font.shape(placed), brush)))
  )

  var pieces = Pieces { all: [], starts: [0] }
  for made in take parallel.map(patterns, pattern => pieces_of(pattern, stamps, style)) {
    pieces.all.append(made)
    pieces.starts.push(pieces.all.size)
  }

  pieces
}
