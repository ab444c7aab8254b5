// A whole song, prepared ahead of time so that a jump to any part of it has only painting to do.
import ./font { Font }
import ./frame { Frame }
import ./layout { lay_out }
import ./page { Page }
import ./runs { Piece, Workshop }
import ./sheet { BadSong, Line }
import ./style { Style }

pub type Song {
  width: u16,
  height: u16,
  pages: List<Page>,
  pieces: List<Piece>,
  pub readonly line_starts: List<Duration>,

  // When the last syllable ends.
  pub readonly length: Duration,
} where not pages.is_empty() and not line_starts.is_empty()

pub fn Song.new(lines: [Line], font: Font, style: Style = Style {}) -> Song fails BadSong {
  var workshop = Workshop.new()
  pages = lay_out(lines, font, style).map(layout => Page.new(layout, font, style, edit workshop))
  line_starts = lines.map(line => line[0].start)
  last_line = lines[lines.size - 1]
  length = last_line[last_line.size - 1].end
  Song {
    width: style.width,
    height: style.height,
    pages,
    pieces: workshop.pieces,
    line_starts,
    length,
  }
}

// Renders one moment of the song from nothing.
pub fn Song.render(self, at: Duration) -> Frame {
  var frame = Frame.blank(@width, @height)
  page = @pages[@page_at(at)]
  page.draw(page.highlight(at), @pieces, edit frame)
  frame
}

internal fn Song.all_pieces(self) -> [Piece] { @pieces }

internal fn Song.page(self, number: Size) -> read Page { @pages[number] }

// The first page is also up before the song starts, and the last stays up after it ends.
internal fn Song.page_at(self, at: Duration) -> Size {
  @pages[1..].partition_point(page => page.shows_from <= at)
}
