// Makes a song's pieces, once for each different pattern.
import parallel
import ./canvas { drawings_of }
import ./font { Font, Placed }
import ./grid { Row }
import ./pieces { Pieces }
import ./stamp { Brush, Stamp }
import ./style { Style }

// The patterns that a song needs, each with its number.
pub type Patterns { pub readonly numbers: Map<Row, Size> }

pub fn Patterns.new() -> Patterns { Patterns { numbers: Map() } }

// Returns a pattern's number, and adds it if it's new.
pub fn Patterns.number_of(edit self, pattern: Row) -> Size {
  if @numbers.get(pattern) is some(number) { return number }

  number = @numbers.size
  @numbers[pattern] = number
  number
}

// Returns all of the pieces, and where each pattern's start. The last start is where they end.
pub fn Patterns.prepare(self, font: Font, style: Style) -> (Pieces, List<Size>) {
  var patterns = List<read Row>(), shapes = Map<Size, Placed>()
  for pattern, _ in @numbers {
    patterns.push(pattern)
    for glyph in pattern.glyphs { shapes[glyph.placed.shape] = glyph.placed }
  }

  brush = Brush(style.outline)
  stamps = Map.of_pairs(
    parallel.map(shapes.values(), placed => (placed.shape, Stamp(font.shape(placed), brush)))
  )

  source: ProofOnly<Font> = proof_only(font)
  drawings = parallel.map(patterns, pattern => drawings_of(pattern, source, stamps, style))
  var starts: List<Size> = [0]
  for made in drawings { starts.push(starts[starts.size - 1] + made.size) }
  (Pieces(drawings), starts)
}
