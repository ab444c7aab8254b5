// Breaks a song's words into rows, and places a page's rows on the screen.
import ./frame { Rect }
import ./sheet { BadSong }
import ./style { Style }
import ./sweep { Sweep }
import ./words { Tagged, Word }
import ./wrap { wrap }

// The area holds all that the glyphs draw, outline and shadow too, and no two rows' areas overlap.
pub data Row { area: Rect, glyphs: List<Tagged> }

// How far the outline and the shadow reach past the ink.
data Padding { left: Size, right: Size, top: Size, bottom: Size }

fn Padding.new(style: Style) -> Padding {
  reach = style.reach(Rect { x: 0, y: 0, width: 0, height: 0 })
  Padding { left: -reach.x, right: reach.right(), top: -reach.y, bottom: reach.bottom() }
}

// How wide a row's ink can be, with its outline and its shadow between the margins.
pub fn room_across(style: Style) -> Int {
  padding = Padding(style)
  Int(style.width) - 2 * Int(style.margin) - padding.left - padding.right
}

// What all of a song's rows have in common. `baseline` is measured from a row's top.
pub type Grid { style: Style, padding: Padding, word_gap: Size, baseline: Int, row_height: Int }

// Every row is tall enough for the song's highest mark and lowest underdot, so that none is cut off
// and the baselines stay put from page to page.
pub fn Grid.new(style: Style, word_gap: Size, lines: [List<Word>]) -> Grid {
  var ink = Rect { x: 0, y: 0, width: 0, height: 0 }
  for words in lines {
    for word in words { ink = ink.joined(word.box) }
  }

  padding = Padding(style)
  row_height = padding.top + ink.height + padding.bottom
  Grid { style, padding, word_gap, baseline: padding.top - ink.y, row_height }
}

// Breaks a line into rows, or refuses it if it wouldn't fit on a page by itself.
pub fn Grid.wrap(self, words: [Word], line_number: Size) -> List<[Word]> fails BadSong {
  room = room_across(@style)
  if words.first_where(word => word.box.width > room) is some(word) {
    fail :word_too_wide(word.first)
  }

  var rows = List<[Word]>(), start = 0
  if not words.is_empty() {
    for end in wrap(words.map(word => Size(word.box.width)), @word_gap, room) {
      rows.push(words[start..end])
      start = end
    }
  }

  if @spare_height(rows.size) < 0 { fail :line_too_tall(line_number) }
  rows
}

// The height between the margins that's left over by this many rows.
fn Grid.spare_height(self, row_count: Size) -> Int {
  used = row_count * @row_height + max(0, row_count - 1) * Int(@style.row_gap)
  Int(@style.height) - 2 * Int(@style.margin) - used
}

// Whether one page can have this many lines, which take this many rows.
pub fn Grid.has_room_for(self, line_count: Int, row_count: Size) -> Bool {
  line_count <= @style.lines_per_page and @spare_height(row_count) >= 0
}

// Places one page's rows, and returns them with their syllables' sweeps.
pub fn Grid.place(self, rows: [[Word]]) -> (List<Row>, List<Sweep>) {
  var placed = List<Row>(), sweeps = List<Sweep>()
  var y = Int(@style.margin) + match @style.anchor {
    :top => 0
    :middle => @spare_height(rows.size) / 2
    :bottom => @spare_height(rows.size)
  }

  for words in rows {
    placed.push(@place_row(words, y, edit sweeps))
    y += @row_height + @style.row_gap
  }

  (placed, sweeps)
}

fn Grid.place_row(self, words: [Word], y: Int, edit sweeps: List<Sweep>) -> Row {
  text_width = words.sum(word => word.box.width) + @word_gap * (words.size - 1)
  width = @padding.left + text_width + @padding.right
  area = Rect { x: (Int(@style.width) - width) / 2, y, width, height: @row_height }

  var glyphs = List<Tagged>(), x = area.x + @padding.left
  for word in words {
    pen = x - word.box.x
    for glyph in word.glyphs {
      placed = glyph.placed.moved(pen, y + @baseline)
      glyphs.push(Tagged { placed, syllable: sweeps.size + glyph.syllable })
    }

    for sweep in word.sweeps { sweeps.push(Sweep { ..sweep, left: pen + sweep.left }) }
    x += word.box.width + @word_gap
  }

  Row { area, glyphs }
}
