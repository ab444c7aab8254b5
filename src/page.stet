// One screenful of lyrics, ready to paint.
import ./cut { Strip }
import ./frame { Rect }
import ./layout { PageLayout }
import ./runs { Piece }
import ./search { place_near }
import ./sweep { Highlight, Sweep }

// Some columns of one of the song's pieces, tagged with the syllable that they light with. They
// start `skipped` columns into the piece, and go on the screen at (x, y).
pub data Slice { piece: u32, syllable: u32, skipped: u16, x: u16, y: u16, width: u16, height: u16 }

// It's some of a piece's columns, from top to bottom.
pub fn Slice.is_cut_from(self, pieces: [Piece]) -> Bool {
  pieces.get(@piece) is some(piece)
    and 0 < @width <= Int(piece.width) - @skipped
    and 0 < @height
    and @height == piece.height
}

pub fn Slice.is_inside(self, area: Rect) -> Bool {
  0 <= area.x <= @x
    and 0 <= area.y <= @y
    and @x - area.x + @width <= area.width
    and @y - area.y + @height <= area.height
}

// `first..end` of a page's slices.
pub data Span { first: u32, end: u32 }

// Painting relies on all of these rules. Those after `where` are checked as a song is prepared, so
// that a mistake in the layout shows up then, and not during a service.
pub type Page {
  pub readonly shows_from: Duration,
  pub readonly sweeps: List<Sweep>,

  // One for each row. The page draws nothing outside them.
  pub readonly areas: List<Rect>,

  // Row by row, and from left to right. No two draw the same pixel.
  pub readonly slices: List<Slice>,
  pub readonly rows: List<Span>,

  // For each sweep, a span that has all of its slices. It may have a neighbor's too.
  pub readonly spans: List<Span>,
}
  where are_in_turn(sweeps)
    and (every n in 1..areas.size { areas[n - 1].y + areas[n - 1].height <= areas[n].y })
    and rows.size == areas.size
    and every n, row in rows {
      row.first <= row.end <= slices.size and is_row(slices[row.first..row.end], areas[n])
    }
  // The rows share out the slices.
  claim (@rows.last()?.end else 0) == @slices.size
  claim every n, row in @rows {
    row.first == if n == 0 { 0 } else { @rows[n - 1].end }
  }

  // No slice is missing from its syllable's span.
  claim @spans.size == @sweeps.size and are_spans_of(@spans, @slices)

fn are_in_turn(sweeps: [Sweep]) -> Bool {
  sweeps.all(sweep => sweep.is_playable())
    and every n in 1..sweeps.size { sweeps[n - 1].end <= sweeps[n].start }
}

pub fn is_row(slices: [Slice], area: Rect) -> Bool {
  slices.all(slice => slice.is_inside(area)) and slices.is_sorted_by(slice => slice.x)
}

// Whether the page is all on the screen, and made of these pieces.
pub fn Page.fits(self, width: u16, height: u16, pieces: [Piece]) -> Bool {
  @areas.all(area => area.is_on_screen(width, height))
    and @slices.all(slice => slice.is_cut_from(pieces))
}

// `strips` has those of each of the layout's rows, and `starts` each pattern's first piece.
pub fn Page.new(
  layout: PageLayout,
  strips: [List<Strip>],
  pieces: [Piece],
  starts: [Size],
) -> Page {
  var slices = List<Slice>(), rows = List<Span>()
  for row_number, row in layout.rows {
    row_start = u32(slices.size)
    for strip in strips[row_number] {
      for number in starts[strip.pattern]..starts[strip.pattern + 1] {
        piece = pieces[number]
        left = strip.left + piece.x
        x = max(left, strip.from)
        slices.push(Slice {
          piece: u32(number),
          syllable: u32(strip.first_syllable + piece.syllable),
          skipped: u16(x - left),
          x: u16(x),
          y: u16(row.area.y + piece.y),
          width: u16(min(left + piece.width, strip.to) - x),
          height: piece.height,
        })
      }
    }

    rows.push(Span { first: row_start, end: u32(slices.size) })
  }

  spans = spans_of(slices, layout.sweeps.size)
  slices.shrink_to_fit()
  areas = layout.rows.map(row => row.area)
  Page { shows_from: layout.shows_from, sweeps: layout.sweeps, areas, slices, rows, spans }
}

fn spans_of(slices: [Slice], syllable_count: Size) -> List<Span> {
  claim result.size == syllable_count and are_spans_of(result, slices)

  var spans = List.filled(syllable_count, Span { first: 0, end: 0 })
  for number, slice in slices {
    invariant are_spans_of(spans, slices[..number])

    edit span = spans[slice.syllable]
    if span.end == 0 { span.first = u32(number) }
    span.end = u32(number + 1)
  }

  spans
}

spec fn are_spans_of(spans: [Span], slices: [Slice]) -> Bool {
  (every span in spans { span.first <= span.end <= slices.size }) and every n, slice in slices {
    spans.get(slice.syllable) is some(span) and span.first <= n < span.end
  }
}

// A highlight is on one of the page's syllables, or just past the last.
pub spec fn Page.has_highlight(self, lit: Highlight) -> Bool {
  lit.syllable < @sweeps.size or (lit.syllable == @sweeps.size and lit.x == 0)
}

// Each syllable is lit as far as its own times say, whatever its neighbors' are.
pub spec fn Page.is_highlight_at(self, lit: Highlight, at: Duration) -> Bool {
  @has_highlight(lit) and every syllable, sweep in @sweeps {
    every x: u16 { lit.lights(syllable, x) == sweep.has_lit(x, at) }
  }
}

proof fn sweeps_are_in_order(page: Page) {
  claim every later in 0..page.sweeps.size {
    every earlier in 0..later { page.sweeps[earlier].end <= page.sweeps[later].start }
  }
}

// Returns where the highlight is at this moment in the song.
pub inline fn Page.highlight(self, at: Duration, near: Highlight = Highlight {}) -> Highlight {
  claim never panics
  claim @is_highlight_at(result, at)

  proof sweeps_are_in_order(self)
  syllable = place_near(@sweeps, near.syllable, sweep => sweep.end <= at)
  Highlight { syllable, x: if @sweeps.get(syllable) is some(sweep) { sweep.edge(at) } else { 0 } }
}

// Visits what the highlight crosses on its way between two places, in either direction.
pub inline fn Page.each_crossed(self, one: Highlight, other: Highlight, visit: fn(Slice)) {
  (from, to) = if one < other { (one, other) } else { (other, one) }
  for syllable in from.syllable..to.syllable + Int(to.x > 0) {
    span = @spans[syllable]
    for slice in @slices[span.first..span.end] {
      var left = slice.x, right = slice.x + slice.width
      if syllable == from.syllable { left = max(left, from.x) }
      if syllable == to.syllable { right = min(right, to.x) }
      if slice.syllable == syllable and left < right {
        visit(Slice {
          ..slice,
          skipped: slice.skipped + (left - slice.x),
          x: left,
          width: right - left,
        })
      }
    }
  }
}

pub fn Page.row(self, number: Size) -> [Slice] { @slices[@rows[number].first..@rows[number].end] }

// Returns the row that takes up the same rows of the screen as this area, if there is one.
pub fn Page.row_at(self, other: Rect) -> [Slice]? {
  number = @areas.partition_point(area => area.bottom() <= other.y)
  area = try @areas.get(number)
  if area.y == other.y and area.height == other.height { @row(number) } else { none }
}
