// Cuts a row into strips that come up again and again, so that each is only prepared once.
//
// A column that only one letter reaches looks the same wherever that letter is. The columns that
// several reach make a seam, which looks the same wherever the same glyphs meet.
import ./frame { Rect }
import ./grid { Row }
import ./style { Style }
import ./words { Tagged }
import ./workshop { Patterns }

// Columns `from..to` of the screen look like a pattern with its left edge at `left`. A pattern is a
// row whose area starts at (0, 0), and whose syllables are counted from `first_syllable`.
pub data Strip { pattern: Size, left: Int, first_syllable: Size, from: Int, to: Int }

// A letter and its marks are `first..end` of a row's glyphs, and draw in columns `left..right`.
data Letter { first: Size, end: Size, left: Int, right: Int }

// Returns a row's strips from left to right, and adds their patterns. No two share a column.
pub fn cut(row: Row, style: Style, edit patterns: Patterns) -> List<Strip> {
  claim terminates

  letters = letters_of(row.glyphs, style)
  var strips = List<Strip>(), meeting = List<Letter>(), pattern = Row { area: row.area, glyphs: [] }

  // Of the letters before `next`, only `open` reaches past column `done`.
  var open = letters.first() else return strips
  var done = open.left, next = 1
  loop {
    alone_until = min(open.right, letters.get(next)?.left else open.right)
    if done < alone_until {
      whole = strip_of([open], open.left, open.right, row, style, edit pattern, edit patterns)
      strips.push(Strip { ..whole, from: done, to: alone_until })
    }

    if next == letters.size { return strips }
    start = letters[next].left
    done = start
    if start >= open.right {
      open = letters[next]
      next += 1
      continue
    }

    meeting.clear()
    meeting.push(open)
    while letters.get(next) is some(letter) and letter.left <= done and letter.left < open.right {
      meeting.push(letter)
      done = max(done, min(letter.right, open.right))
      if letter.right > open.right { open = letter }
      next += 1
    }

    // A pixel that two syllables claim equally goes to the first, so they're put back in order.
    meeting.sort_by(letter => letter.first)
    strips.push(strip_of(meeting, start, done, row, style, edit pattern, edit patterns))
  }
}

// Returns the letters in the order of their left edges. Any grouping of a syllable's glyphs would
// draw the same, but a letter that's kept with its marks makes fewer strips.
fn letters_of(glyphs: [Tagged], style: Style) -> List<Letter> {
  var letters = List<Letter>()
  for number, glyph in glyphs {
    reach = style.reach(glyph.placed.box)
    if edit letters.last() is some(letter) and is_centered_on(glyphs[letter.first], glyph) {
      letter.end = number + 1
      letter.left = min(letter.left, reach.x)
      letter.right = max(letter.right, reach.right())
    } else {
      letters.push(Letter { first: number, end: number + 1, left: reach.x, right: reach.right() })
    }
  }

  letters.sort_by(letter => letter.left)
  letters
}

fn is_centered_on(base: Tagged, mark: Tagged) -> Bool {
  (below, above) = (base.placed.box, mark.placed.box)
  mark.syllable == base.syllable and (below.x + below.right() - above.x - above.right()).abs() <= 1
}

// Returns the strip in columns `left..right`, from those of the letters' glyphs that reach it. Most
// patterns aren't new, so `pattern` is scratch space.
fn strip_of(
  letters: [Letter],
  left: Int,
  right: Int,
  row: Row,
  style: Style,
  edit pattern: Row,
  edit patterns: Patterns,
) -> Strip {
  first_syllable = row.glyphs[letters[0].first].syllable
  pattern.area = Rect { x: 0, y: 0, width: right - left, height: row.area.height }
  pattern.glyphs.clear()
  for letter in letters {
    for glyph in row.glyphs[letter.first..letter.end] {
      reach = style.reach(glyph.placed.box)
      if reach.right() <= left or right <= reach.x { continue }
      placed = glyph.placed.moved(-left, -row.area.y)
      pattern.glyphs.push(Tagged { placed, syllable: glyph.syllable - first_syllable })
    }
  }

  Strip { pattern: patterns.number_of(pattern), left, first_syllable, from: left, to: right }
}
