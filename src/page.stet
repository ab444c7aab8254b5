// One screenful of lyrics, ready to paint.
import ./cut { Strip }
import ./frame { Rect }
import ./layout { PageLayout }
import ./runs { Piece }
import ./search { place_near }
import ./sweep { Highlight, Sweep }

// Some columns of one of the song's pieces, tagged with the syllable that they light with. They
// start `skipped` columns into the piece, and go on the screen at (x, y).
pub data Slice { piece: u32, syllable: u32, skipped: u16, x: u16, y: u16, width: u16, height: u16 }

// `first..end` of a page's slices.
data Span { first: u32, end: u32 }

pub type Page {
  pub readonly shows_from: Duration,
  pub readonly sweeps: List<Sweep>,

  // One for each row. The page draws nothing outside them.
  pub readonly areas: List<Rect>,

  // Row by row, and from left to right. No two draw the same pixel.
  pub readonly slices: List<Slice>,
  rows: List<Span>,

  // For each sweep, a span that has all of its slices. It may have a neighbor's too.
  spans: List<Span>,
}
  where sweeps.all(sweep => sweep.is_playable())
    and every n in 1..sweeps.size { sweeps[n - 1].end <= sweeps[n].start }

// `strips` has those of each of the layout's rows, and `starts` each pattern's first piece.
pub fn Page.new(
  layout: PageLayout,
  strips: [List<Strip>],
  pieces: [Piece],
  starts: [Size],
) -> Page {
  var slices = List<Slice>(), rows = List<Span>()
  for row_number, row in layout.rows {
    row_start = u32(slices.size)
    for strip in strips[row_number] {
      for number in starts[strip.pattern]..starts[strip.pattern + 1] {
        piece = pieces[number]
        left = strip.left + piece.x
        x = max(left, strip.from)
        slices.push(Slice {
          piece: u32(number),
          syllable: u32(strip.first_syllable + piece.syllable),
          skipped: u16(x - left),
          x: u16(x),
          y: u16(row.area.y + piece.y),
          width: u16(min(left + piece.width, strip.to) - x),
          height: piece.height,
        })
      }
    }

    rows.push(Span { first: row_start, end: u32(slices.size) })
  }

  var spans = List.filled(layout.sweeps.size, Span { first: 0, end: 0 })
  for number, slice in slices {
    edit span = spans[slice.syllable]
    if span.end == 0 { span.first = u32(number) }
    span.end = u32(number + 1)
  }

  slices.shrink_to_fit()
  areas = layout.rows.map(row => row.area)
  Page { shows_from: layout.shows_from, sweeps: layout.sweeps, areas, slices, rows, spans }
}

// A highlight is on one of the page's syllables, or just past the last.
pub spec fn Page.has_highlight(self, lit: Highlight) -> Bool {
  lit.syllable < @sweeps.size or (lit.syllable == @sweeps.size and lit.x == 0)
}

// Each syllable is lit as far as its own times say, whatever its neighbors' are.
pub spec fn Page.is_highlight_at(self, lit: Highlight, at: Duration) -> Bool {
  @has_highlight(lit) and every syllable, sweep in @sweeps {
    every x: u16 { lit.lights(syllable, x) == sweep.has_lit(x, at) }
  }
}

proof fn sweeps_are_in_order(page: Page) {
  claim every later in 0..page.sweeps.size {
    every earlier in 0..later { page.sweeps[earlier].end <= page.sweeps[later].start }
  }
}

// Returns where the highlight is at this moment in the song.
pub inline fn Page.highlight(self, at: Duration, near: Highlight = Highlight {}) -> Highlight {
  claim never panics
  claim @is_highlight_at(result, at)

  proof sweeps_are_in_order(self)
  syllable = place_near(@sweeps, near.syllable, sweep => sweep.end <= at)
  Highlight { syllable, x: if @sweeps.get(syllable) is some(sweep) { sweep.edge(at) } else { 0 } }
}

// Visits what the highlight crosses on its way between two places, in either direction.
pub inline fn Page.each_crossed(self, one: Highlight, other: Highlight, visit: fn(Slice)) {
  (from, to) = if one < other { (one, other) } else { (other, one) }
  for syllable in from.syllable..to.syllable + Int(to.x > 0) {
    span = @spans[syllable]
    for slice in @slices[span.first..span.end] {
      var left = slice.x, right = slice.x + slice.width
      if syllable == from.syllable { left = max(left, from.x) }
      if syllable == to.syllable { right = min(right, to.x) }
      if slice.syllable == syllable and left < right {
        visit(Slice {
          ..slice,
          skipped: slice.skipped + (left - slice.x),
          x: left,
          width: right - left,
        })
      }
    }
  }
}

pub fn Page.row(self, number: Size) -> [Slice] { @slices[@rows[number].first..@rows[number].end] }

// Returns the row whose area starts this far down the screen, if there is one.
pub fn Page.row_at(self, y: Int) -> [Slice]? {
  number = @areas.partition_point(area => area.y < y)
  if @areas.get(number)?.y == y { @row(number) } else { none }
}
