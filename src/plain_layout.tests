// A slow, plain layout, written from the rules in README.md and NOTES.md. It works on single pixels
// of ink, from the caller's own bitmaps, and shares no code with the real one.
import unicode
import ./font { Glyph }
import ./samples { Typeface, underdot, white_space }
import ./sheet { Line, Section, Syllable }
import ./style { Style }

// `syllable` counts through the whole song once its phrases are parted, blank ones included.
pub data Ink { x: Int, y: Int, amount: Int, is_mark: Bool, syllable: Int }

pub data PlainPage { first_line: Int, inks: List<Ink> }

data Bounds { left: Int, right: Int, top: Int, bottom: Int }

// Its ink is measured from where its pen started, and its bounds take in the pen's path.
data Word {
  inks: List<Ink> = [],
  pen: Int = 0,
  bounds: Bounds = point(0, 0),
  syllables: List<Int> = [],
}

// Returns none if a word is too wide for the screen, or a line too tall.
pub fn plain_pages(
  lines: [Line],
  typeface: Typeface,
  style: Style,
  sections: [Section] = [],
) -> List<PlainPage>? {
  var words_by_line = List<List<Word>>(), sung = 0
  for line in with_phrases_parted(lines, typeface, style) {
    words_by_line.push(words_of(line, sung, typeface))
    sung += line.size
  }

  var all = point(0, 0)
  for word in words_by_line.flat_map(words => words) { all = all.joined(word.bounds) }

  (outline, right, down) = (Int(style.outline), Int(style.shadow_right), Int(style.shadow_down))
  (extra_width, gap) = (2 * outline + right.abs(), Int(typeface.space_width))
  pitch = all.bottom - all.top + 2 * outline + down.abs() + style.row_gap
  height = Int(style.height) - 2 * Int(style.margin)

  var pages = List<(Int, List<List<Word>>)>()
  for number, words in words_by_line {
    rows = try even_rows(words, gap, room_across(style))
    if max(0, rows.size * pitch - style.row_gap) > height { return none }
    if edit pages.last() is some(page)
        and not sections.any(section => section.first_line == number)
        and number - page.0 < style.lines_per_page
        and (page.1.size + rows.size) * pitch - style.row_gap <= height {
      page.1.append(rows)
    } else {
      pages.push((number, rows))
    }
  }

  pages.map(((first_line, rows)) => {
    spare = height - (rows.size * pitch - style.row_gap)
    top = style.margin + [0, spare / 2, spare][Int(style.anchor)]
    var inks = List<Ink>()
    for number, row in rows {
      baseline = top + number * pitch + outline + max(0, -down) - all.top
      var x = (style.width - width_of(row, gap) - extra_width) / 2 + outline + max(0, -right)
      for word in row {
        inks.append(moved(word.inks, x - word.bounds.left, baseline))
        x += width_of([word], gap) + gap
      }
    }

    PlainPage { first_line, inks }
  })
}

fn room_across(style: Style) -> Int {
  Int(style.width) - 2 * Int(style.margin) - 2 * Int(style.outline) - Int(style.shadow_right).abs()
}

// Returns the song with each syllable of a word that's too wide replaced by its parts.
pub fn with_phrases_parted(lines: [Line], typeface: Typeface, style: Style) -> List<Line> {
  lines.map(line => {
    in_wide_words = words_of(line, 0, typeface)
      .filter(word => width_of([word], 0) > room_across(style))
      .flat_map(word => word.syllables)

    var parted = List<Syllable>()
    for number, syllable in line {
      if in_wide_words.has(number) {
        parted.append(parts_of(syllable))
      } else {
        parted.push(syllable)
      }
    }

    parted
  })
}

fn parts_of(syllable: Syllable) -> List<Syllable> {
  text = plainly_spaced(syllable.text)
  words = text.words().list()
  letters = words.map(word => Int(unicode.grapheme_count(word)))
  time = (syllable.end - syllable.start).micros()
  List.filled_by(words.size, n => Syllable {
    text: (if n == 0 and text.starts_with(" ") { " " } else { "" })
      + words[n]
      + if n < words.size - 1 or text.ends_with(" ") { " " } else { "" },
    start: syllable.start + 1us * (time * letters[..n].sum() / letters.sum()),
    end: syllable.start + 1us * (time * letters[..n + 1].sum() / letters.sum()),
  })
}

fn plainly_spaced(typed: Str) -> Text {
  var text = copy typed
  for space in white_space { text = text.replace("{space}", " ") }
  text
}

// Tries every width in turn, and keeps the narrowest that takes no more rows than the whole room.
fn even_rows(words: [Word], gap: Int, room: Int) -> List<List<Word>>? {
  fewest = (try full_rows(words, gap, room)).size
  for limit in 0..room {
    if full_rows(words, gap, limit) is some(rows) and rows.size == fewest { return rows }
  }

  full_rows(words, gap, room)
}

fn full_rows(words: [Word], gap: Int, room: Int) -> List<List<Word>>? {
  if words.any(word => word.bounds.right - word.bounds.left > room) { return none }
  var rows = List<List<Word>>()
  for word in words {
    if edit rows.last() is some(row) and width_of(row, gap) + gap + width_of([word], gap) <= room {
      row.push(word)
    } else {
      rows.push([word])
    }
  }

  rows
}

fn width_of(words: [Word], gap: Int) -> Int {
  words.sum(word => word.bounds.right - word.bounds.left + gap) - gap
}

fn words_of(line: [Syllable], first_syllable: Int, typeface: Typeface) -> List<Word> {
  var words = List<Word>(), is_after_space = true
  for number, syllable in line {
    text = plainly_spaced(syllable.text)
    letters = text.trim()
    if not letters.is_empty() {
      if is_after_space or text.starts_with(" ") { words.push(Word {}) }
      words[words.size - 1].write(letters, first_syllable + number, typeface)
    }

    if not text.is_empty() { is_after_space = text.ends_with(" ") }
  }

  words
}

fn Word.write(edit self, text: Str, syllable: Int, typeface: Typeface) {
  @syllables.push(syllable)
  for letter in unicode.graphemes(unicode.nfd(text)) {
    if letter == " " {
      @pen += typeface.space_width
      continue
    }

    (base, marks) = spelled(letter, typeface)
    glyph = typeface.glyphs[base]
    @inks.append(moved(with_own_marks(inks_of(glyph, false, syllable), base), @pen, 0))

    var taken = bounds_of(glyph)
    for mark in marks {
      own = bounds_of(mark)
      clearance = max(1, (own.bottom - own.top) / 4)
      right = (taken.left + taken.right - own.left - own.right).floor_div(2)
      down = if is_above(mark) {
        min(0, taken.top - clearance - own.bottom)
      } else {
        max(0, taken.bottom + clearance - own.top)
      }

      @inks.append(moved(inks_of(mark, true, syllable), @pen + right, down))
      (taken.top, taken.bottom) =
        (min(taken.top, own.top + down), max(taken.bottom, own.bottom + down))
    }

    @pen += glyph.advance
  }

  @bounds = @bounds.joined(point(@pen, 0))
  for ink in @inks { @bounds = @bounds.joined(pixel(ink)) }
}

// Returns the most of a letter that has a glyph, and the glyphs of the rest of its marks.
fn spelled(letter: Str, typeface: Typeface) -> (Text, List<Glyph>) {
  var base = copy letter, marks = List<Glyph>()
  while not typeface.glyphs.has(base) {
    marks.insert(0, typeface.glyphs["{base.pop() else panic("the font has the letter")}"])
  }

  is_dotless = letter.starts_with("i") and not marks.is_empty() and typeface.glyphs.has("ı")
  if is_dotless {
    all_marks = letter[1..].char_list().map(mark => typeface.glyphs["{mark}"])
    if all_marks.any(is_above) { return ("ı", all_marks) }
  }

  (base, marks)
}

// In a glyph that comes with its marks, ink is the letter's only if there's a gap above it for each
// tone mark, and one below it for each underdot.
fn with_own_marks(inks: [Ink], letter: Str) -> List<Ink> {
  marks = letter.char_list()[1..].map(mark => "{mark}")
  dots = marks.count(mark => mark == underdot)
  if marks.is_empty() { return copy inks }

  rows = Set.of(inks.map(ink => ink.y))
  inks.map(ink => {
    gaps_above = rows.count(y => y < ink.y and not rows.has(y + 1))
    gaps_below = rows.count(y => y > ink.y and not rows.has(y - 1))
    Ink { ..ink, is_mark: gaps_above < marks.size - dots or gaps_below < dots }
  })
}

fn is_above(mark: Glyph) -> Bool { bounds_of(mark).top + bounds_of(mark).bottom < 0 }

fn inks_of(glyph: Glyph, is_mark: Bool, syllable: Int) -> List<Ink> {
  var inks = List<Ink>()
  for at, amount in glyph.coverage {
    (x, y) = (at % glyph.width + glyph.left, at / glyph.width - glyph.top)
    if amount > 0 { inks.push(Ink { x, y, amount, is_mark, syllable }) }
  }

  inks
}

// A blank glyph is a point at its bitmap's corner.
fn bounds_of(glyph: Glyph) -> Bounds {
  inks = inks_of(glyph, false, 0)
  var bounds = pixel(inks.first() else return point(glyph.left, -glyph.top))
  for ink in inks { bounds = bounds.joined(pixel(ink)) }
  bounds
}

fn moved(inks: [Ink], right: Int, down: Int) -> List<Ink> {
  inks.map(ink => Ink { ..ink, x: ink.x + right, y: ink.y + down })
}

fn point(x: Int, y: Int) -> Bounds { Bounds { left: x, right: x, top: y, bottom: y } }

fn pixel(ink: Ink) -> Bounds {
  Bounds { left: ink.x, right: ink.x + 1, top: ink.y, bottom: ink.y + 1 }
}

fn Bounds.joined(self, other: Bounds) -> Bounds {
  Bounds {
    left: min(@left, other.left),
    right: max(@right, other.right),
    top: min(@top, other.top),
    bottom: max(@bottom, other.bottom),
  }
}
