// One screenful of lyrics, ready to paint.
import ./cut { Strip }
import ./frame { Rect, longest_side }
import ./layout { PageLayout }
import ./pieces { Piece }
import ./search { place_near }
import ./sweep { Highlight, Sweep }

// Some columns of one of the song's pieces, tagged with the syllable that they light with. They
// start `skipped` columns into the piece, and go on the screen at (x, y).
pub data Slice { piece: u32, syllable: u32, skipped: u16, x: u16, y: u16, width: u16, height: u16 }

// It's some of a piece's columns, from top to bottom.
pub spec fn Slice.is_cut_from(self, pieces: [Piece]) -> Bool {
  pieces.get(@piece) is some(piece)
    and @skipped < @skipped + @width <= piece.width
    and 0 < @height
    and @height == piece.height
}

// The run-time twin of `is_cut_from`. That has to stay a spec, since a `proved require` uses it
// (NOTES.md, "Importers").
fn Slice.check_is_cut_from(self, pieces: [Piece]) -> Bool {
  claim result == @is_cut_from(pieces)

  pieces.get(@piece) is some(piece)
    and 0 < @width <= Int(piece.width) - @skipped
    and 0 < @height
    and @height == piece.height
}

pub fn Slice.is_inside(self, area: Rect) -> Bool {
  0 <= area.x <= @x
    and 0 <= area.y <= @y
    and @x - area.x + @width <= area.width
    and @y - area.y + @height <= area.height
}

// Returns the columns of a slice that the highlight crosses on its way from one place to a later
// one.
pub inline fn Slice.crossed(self, from: Highlight, to: Highlight) -> Slice? {
  proved require from.syllable <= @syllable <= to.syllable
  proved require @x + @width <= longest_side, @skipped + @width <= longest_side

  claim if result is some(part) { part.is_part_of(self) }
  claim every x in @x..@x + @width {
    (result is some(part) and part.has(x, @y))
      == (@height > 0 and to.lights(@syllable, x) and not from.lights(@syllable, x))
  }

  var left = @x, right = @x + @width
  if @syllable == from.syllable { left = max(left, from.x) }
  if @syllable == to.syllable { right = min(right, to.x) }
  if left >= right { return none }
  Slice { ..self, skipped: @skipped + (left - @x), x: left, width: right - left }
}

pub spec fn Slice.has(self, x: Int, y: Int) -> Bool {
  @x <= x < @x + @width and @y <= y < @y + @height
}

// It's some of the other's columns, in the same place on the screen.
pub spec fn Slice.is_part_of(self, other: Slice) -> Bool {
  (@piece, @syllable, @y, @height) == (other.piece, other.syllable, other.y, other.height)
    and other.x <= @x < @x + @width <= other.x + other.width
    and @skipped - other.skipped == @x - other.x
}

pub spec fn Slice.is_on_screen(self, width: Int, height: Int) -> Bool {
  0 < @width and @x + @width <= width and @y + @height <= height
}

// `first..end` of a page's slices.
pub data Span { first: u32, end: u32 }

// Painting relies on all of these rules. Those after `where` are checked as a song is prepared, so
// that a mistake in the layout shows up then, and not during a service.
pub type Page {
  pub readonly first_line: ProofOnly<Size>,
  pub readonly shows_from: Duration,
  pub readonly sweeps: List<Sweep>,

  // One for each row. The page draws nothing outside them.
  pub readonly areas: List<Rect>,

  // Row by row, and from left to right.
  pub readonly slices: List<Slice>,
  pub readonly rows: List<Span>,

  // For each sweep, a span that has all of its slices. It may have a neighbor's too.
  pub readonly spans: List<Span>,
}
  where are_in_turn(sweeps)
    and (every n in 1..areas.size { areas[n - 1].y + areas[n - 1].height <= areas[n].y })
    and areas.all(area => area.height >= 0)
    and rows.size == areas.size
    and every n, row in rows {
      row.first <= row.end <= slices.size and is_row(slices[row.first..row.end], areas[n])
    }
  // The rows share out the slices.
  claim (@rows.last()?.end else 0) == @slices.size
  claim every n, row in @rows {
    row.first == if n == 0 { 0 } else { @rows[n - 1].end }
  }

  // No slice is missing from its syllable's span.
  claim @spans.size == @sweeps.size and are_spans_of(@spans, @slices)

fn are_in_turn(sweeps: [Sweep]) -> Bool {
  sweeps.all(sweep => sweep.check_is_playable())
    and every n in 1..sweeps.size { sweeps[n - 1].end <= sweeps[n].start }
}

pub fn is_row(slices: [Slice], area: Rect) -> Bool {
  slices.all(slice => slice.is_inside(area)) and slices.is_sorted_by(slice => slice.x)
}

// The page is all on the screen, and made of these pieces.
pub spec fn Page.is_drawable(self, width: Int, height: Int, pieces: [Piece]) -> Bool {
  (every area in @areas { area.is_on_screen(width, height) })
    and every slice in @slices { slice.is_cut_from(pieces) }
}

// The run-time twin of `is_drawable`. That has to stay a spec, since a `proved require` uses it
// (NOTES.md, "Importers").
pub fn Page.check_is_drawable(self, width: u16, height: u16, pieces: [Piece]) -> Bool {
  claim result == @is_drawable(width, height, pieces)

  @areas.all(area => area.check_is_on_screen(width, height))
    and @slices.all(slice => slice.check_is_cut_from(pieces))
}

// Whether slices only share columns if they're different pieces of one pattern, put in one place.
// Those have no pixel in common.
pub fn Page.keeps_apart(self, pieces: [Piece]) -> Bool {
  claim if result {
    every row in @rows { are_apart(@slices[row.first..row.end], pieces) }
  }

  @rows.all(row => row_keeps_apart(@slices[row.first..row.end], pieces))
}

fn row_keeps_apart(slices: [Slice], pieces: [Piece]) -> Bool {
  claim if result and slices.is_sorted_by(slice => slice.x) { are_apart(slices, pieces) }

  for number, slice in slices {
    invariant if slices.is_sorted_by(each => each.x) {
      every earlier in 0..number {
        every later in earlier + 1..slices.size {
          slices[earlier].is_apart_from(slices[later], pieces)
        }
      }
    }

    for next in slices[number + 1..] {
      if Int(slice.x) + slice.width <= next.x { break }
      if not slice.is_apart_from(next, pieces) { return false }
    }
  }

  true
}

fn Slice.is_apart_from(self, later: Slice, pieces: [Piece]) -> Bool {
  if Int(@x) + @width <= later.x { return true }
  one = pieces.get(@piece) else return false
  other = pieces.get(later.piece) else return false
  @piece != later.piece and one.pattern == other.pattern and @corner(one) == later.corner(other)
}

// Where the top left corner of the piece's pattern is on the screen.
pub fn Slice.corner(self, piece: Piece) -> (Int, Int) {
  (Int(@x) - @skipped - piece.x, Int(@y) - piece.y)
}

pub spec fn are_apart(slices: [Slice], pieces: [Piece]) -> Bool {
  every later in 0..slices.size {
    every earlier in 0..later { slices[earlier].is_apart_from(slices[later], pieces) }
  }
}

// Each slice is in a row, and so on the screen.
pub proof fn slices_are_on_screen(page: Page, width: u16, height: u16, pieces: [Piece]) {
  require page.is_drawable(width, height, pieces)

  claim every slice in page.slices { slice.is_on_screen(width, height) }

  prove every at, slice in page.slices { slice.is_on_screen(width, height) } by {
    slice_is_in_its_row(page, at)
  }
}

pub spec fn Page.row_of(self, at: Int) -> Int { @rows.find_where(row => at < row.end) else 0 }

pub proof fn slice_is_in_its_row(page: Page, at: Int) {
  spec number = page.row_of(at)

  require 0 <= at < page.slices.size

  claim 0 <= number < page.rows.size and page.rows[number].first <= at < page.rows[number].end
  claim page.slices[at].is_inside(page.areas[number])
}

// `strips` has those of each of the layout's rows, and `starts` each pattern's first piece.
pub fn Page.new(
  layout: PageLayout,
  strips: [List<Strip>],
  pieces: [Piece],
  starts: [Size],
) -> Page {
  var slices = List<Slice>(), rows = List<Span>()
  for row_number, row in layout.rows {
    row_start = u32(slices.size)
    for strip in strips[row_number] {
      for number in starts[strip.pattern]..starts[strip.pattern + 1] {
        piece = pieces[number]
        left = strip.left + piece.x
        x = max(left, strip.from)
        slices.push(Slice {
          piece: u32(number),
          syllable: u32(strip.first_syllable + piece.syllable),
          skipped: u16(x - left),
          x: u16(x),
          y: u16(row.area.y + piece.y),
          width: u16(min(left + piece.width, strip.to) - x),
          height: piece.height,
        })
      }
    }

    rows.push(Span { first: row_start, end: u32(slices.size) })
  }

  spans = spans_of(slices, layout.sweeps.size)
  slices.shrink_to_fit()
  areas = layout.rows.map(row => row.area)
  (first_line, shows_from) = (layout.first_line, layout.shows_from)
  Page { first_line, shows_from, sweeps: layout.sweeps, areas, slices, rows, spans }
}

fn spans_of(slices: [Slice], syllable_count: Size) -> List<Span> {
  claim result.size == syllable_count and are_spans_of(result, slices)

  var spans = List.filled(syllable_count, Span { first: 0, end: 0 })
  for number, slice in slices {
    edit span = spans[slice.syllable]
    if span.end == 0 { span.first = u32(number) }
    span.end = u32(number + 1)
  }

  spans
}

spec fn are_spans_of(spans: [Span], slices: [Slice]) -> Bool {
  (every span in spans { span.first <= span.end <= slices.size }) and every n, slice in slices {
    spans.get(slice.syllable) is some(span) and span.first <= n < span.end
  }
}

// A highlight is on one of the page's syllables, or just past the last.
pub spec fn Page.has_highlight(self, lit: Highlight) -> Bool {
  lit.syllable < @sweeps.size or (lit.syllable == @sweeps.size and lit.x == 0)
}

// Each syllable is lit as far as its own times say, whatever its neighbors' are.
pub spec fn Page.is_highlight_at(self, lit: Highlight, at: Duration) -> Bool {
  @has_highlight(lit) and every syllable, sweep in @sweeps {
    every x: u16 { lit.lights(syllable, x) == sweep.has_lit(x, at) }
  }
}

// Returns where the highlight is at this moment in the song.
pub inline fn Page.highlight(self, at: Duration, near: Highlight = Highlight {}) -> Highlight {
  claim never panics
  claim @is_highlight_at(result, at)

  syllable = place_near(@sweeps, near.syllable, sweep => sweep.end <= at)
  Highlight { syllable, x: if @sweeps.get(syllable) is some(sweep) { sweep.edge(at) } else { 0 } }
}

pub proof fn guess_makes_no_difference(page: Page, at: Duration, near: Highlight) {
  claim page.highlight(at, near) == page.highlight(at)

  unfold Page.highlight
}

// Returns all of a syllable's slices, and perhaps some of its neighbors'.
pub inline fn Page.slices_around(self, syllable: Size) -> [Slice] {
  proved require syllable < @sweeps.size

  @slices[@spans[syllable].first..@spans[syllable].end]
}

pub fn Page.row(self, number: Size) -> [Slice] {
  proved require number < @areas.size

  claim never panics
  claim is_row(result, @areas[number])

  @slices[@rows[number].first..@rows[number].end]
}

// Returns the row that takes up the same rows of the screen as this area, if there is one.
pub fn Page.row_at(self, other: Rect) -> [Slice]? {
  proved require every area in @areas { area.is_on_screen(longest_side, longest_side) }

  claim never panics
  claim if result is some(slices) {
    @row_around(other.y) is some(number)
      and @areas[number].is_level_with(other)
      and slices == @row(number)
  }

  claim if @row_around(other.y) is some(number) and @areas[number].is_level_with(other) {
    result is not none
  }

  number = @areas.partition_point(area => area.bottom() <= other.y)
  area = try @areas.get(number)
  if area.is_level_with(other) { @row(number) } else { none }
}

// Which of the page's rows has this row of the screen.
pub spec fn Page.row_around(self, y: Int) -> Int? {
  opaque

  claim if result is some(number) {
    @areas.get(number) is some(area) and area.y <= y < area.y + area.height
  }

  @areas.find_where(area => area.y <= y < area.y + area.height)
}

pub spec fn Page.slices_at(self, y: Int) -> [Slice] {
  if @row_around(y) is some(number) { @slices[@rows[number].first..@rows[number].end] } else { [] }
}

pub proof fn rows_are_apart(page: Page, number: Int) {
  spec area = page.areas[number]

  require 0 <= number < page.areas.size

  claim every y in area.y..area.y + area.height { page.row_around(y) == number }
}
