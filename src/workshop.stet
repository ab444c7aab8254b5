// Makes a song's pieces, once for each different pattern.
import ./canvas { pieces_of }
import ./font { Font }
import ./layout { Row }
import ./runs { Piece }
import ./stamp { Brush, Stamp }
import ./style { Style }

// What has been made so far, for one font and one style.
pub type Workshop {
  brush: Brush,
  pub readonly pieces: List<Piece> = [],
  by_pattern: Map<Row, (Size, Size)> = Map(),
  stamps: Map<Size, Stamp> = Map(),
}

pub fn Workshop.new(style: Style) -> Workshop { Workshop { brush: Brush.new(style.outline) } }

// Returns where a pattern's pieces start and end, and makes them if it's new.
pub fn Workshop.prepare(edit self, pattern: Row, font: Font, style: Style) -> (Size, Size) {
  if @by_pattern.get(pattern) is some(found) { return found }

  for glyph in pattern.glyphs {
    placed = glyph.placed
    if not @stamps.has(placed.shape) {
      @stamps[placed.shape] = Stamp.new(font.shape(placed), @brush)
    }
  }

  first = @pieces.size
  @pieces.append(pieces_of(pattern, @stamps, style))
  @by_pattern[pattern] = (first, @pieces.size)
  (first, @pieces.size)
}
