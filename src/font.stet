// Glyph bitmaps, and how a syllable's letters and marks are put together from them.
import unicode
import ./frame { Rect }

// A bitmap with its measurements, which mean what they do in FreeType, but are all in whole pixels.
pub data Glyph {
  width: u16,
  height: u16,

  // From the pen to the bitmap's left edge, and from the baseline up to its top edge.
  left: i16,
  top: i16,

  // How far the pen moves on. A combining mark never moves it.
  advance: u16,

  // How much ink each pixel has, from 0 to 255, row by row from the top left.
  coverage: List<u8>,
}

// Each case has the letter that's at fault.
pub type BadGlyph = not_one_letter(Text) | wrong_size(Text)

BadGlyph is Shown {
  fn text(self) -> Text {
    match self {
      :not_one_letter(letter) => "\"{letter}\" isn't one letter or one mark"
      :wrong_size(letter) => "the bitmap for \"{letter}\" doesn't have width times height bytes"
    }
  }
}

pub type BadText = missing_glyph(Text) | mark_without_letter

// A glyph without its blank edges. Its box is measured from the pen, with y going down. The ink in
// the rows `letter` is the letter's, and any other is a mark's.
pub data Shape { box: Rect, advance: Int, coverage: List<u8>, letter: Rows }

// Rows `top..bottom` of a shape.
pub data Rows { top: Size = 0, bottom: Size = 0 }

// One of a font's shapes, and where its box has been put.
pub data Placed { shape: Size, box: Rect }

pub fn Placed.moved(self, right: Int, down: Int) -> Placed {
  Placed { ..self, box: Rect { ..@box, x: @box.x + right, y: @box.y + down } }
}

// Glyphs along a baseline, which is at y = 0. The pen starts at x = 0 and ends at `advance`.
pub data Shaped { glyphs: List<Placed> = [], advance: Int = 0 }

pub type Font {
  space_width: u16,
  shapes: List<Shape>,
  by_letter: Map<Text, Size>,
  longest_spelling: Size = 0,
}
  // So there's no need to look up anything longer.
  claim every spelling, _ in @by_letter { spelling.size <= @longest_spelling }

const dotless_i = "ı"

pub fn Font.new(space_width: u16) -> Font { Font { space_width, shapes: [], by_letter: Map() } }

// Adds or replaces the glyph for a letter, a combining mark, or a letter with its marks.
pub fn Font.add(edit self, letter: Str, glyph: Glyph) fails BadGlyph {
  if unicode.grapheme_count(letter) != 1 { fail :not_one_letter(letter) }
  if glyph.coverage.size != Int(glyph.width) * Int(glyph.height) { fail :wrong_size(letter) }

  spelling = unicode.nfd(letter)
  @longest_spelling = max(@longest_spelling, spelling.size)
  @by_letter[spelling] = @shapes.size
  @shapes.push(trimmed(glyph, spelling))
}

internal fn Font.shape(self, placed: Placed) -> read Shape { @shapes[placed.shape] }

internal spec fn Font.shape_numbered(self, number: Size) -> Shape? { @shapes.get(number) }

internal fn Font.word_gap(self) -> Size { @space_width }

// Sets a syllable's text. It makes no difference whether its letters were typed composed.
internal fn Font.set(self, text: Str) -> Shaped fails BadText {
  var shaped = Shaped {}
  for letter in unicode.graphemes(unicode.nfd(text)) {
    if letter == " " {
      shaped.advance += @space_width
      continue
    }

    // Such a mark was split from its letter, and would light with the wrong syllable.
    if starts_with_mark(letter.trim_start()) { fail :mark_without_letter }

    (base, marks) = @spell(letter) else fail :missing_glyph(unicode.nfc(letter))
    @set_letter(base, marks, edit shaped)
  }

  shaped
}

// Returns the shape for the longest start of this letter, and those of the marks that follow it.
fn Font.spell(self, letter: Str) -> (Size, List<Size>)? {
  if @by_letter.get(letter) is some(whole) { return (whole, []) }

  // A tone mark takes the place of an i's dot.
  if letter.strip_prefix("i") is some(rest)
      and @by_letter.get(dotless_i) is some(stem)
      and @marks(rest) is some(marks)
      and marks.any(mark => is_above(@shapes[mark].box)) {
    return (stem, marks)
  }

  starts = unicode.char_indices(letter).map(((at, _)) => at)
  for at in reverse starts {
    if at > @longest_spelling { continue }
    if @by_letter.get(letter[..at]) is some(base) and @marks(letter[at..]) is some(marks) {
      return (base, marks)
    }
  }

  none
}

fn Font.marks(self, text: Str) -> List<Size>? {
  var marks = List<Size>()
  for mark in text.chars {
    if not is_mark(mark) { return none }
    marks.push(try @by_letter.get("{mark}"))
  }

  marks
}

// Centers each mark on its letter. It stays at the height that the font gave it, unless it has to
// move to clear a tall letter, a tail or an earlier mark.
fn Font.set_letter(self, base: Size, marks: [Size], edit shaped: Shaped) {
  shape = @shapes[base]
  letter = Rect { ..shape.box, x: shaped.advance + shape.box.x }
  shaped.advance += shape.advance
  shaped.place(base, letter)

  var top = letter.y, bottom = letter.y + letter.height
  for mark in marks {
    box = @shapes[mark].box
    gap = max(1, box.height / 4)
    y = if is_above(box) { min(box.y, top - gap - box.height) } else { max(box.y, bottom + gap) }
    shaped.place(mark, Rect { ..box, x: letter.x + (letter.width - box.width).floor_div(2), y })
    top = min(top, y)
    bottom = max(bottom, y + box.height)
  }
}

fn Shaped.place(edit self, shape: Size, box: Rect) {
  if box.width > 0 { @glyphs.push(Placed { shape, box }) }
}

fn is_mark(c: Char) -> Bool { unicode.category(c) is :nonspacing_mark }

fn starts_with_mark(text: Str) -> Bool {
  text.decode_char(0) is some((first, _)) and is_mark(first)
}

fn is_above(box: Rect) -> Bool { 2 * box.y + box.height < 0 }

// Blank edges would put marks off center, and make the highlight pause.
fn trimmed(glyph: Glyph, spelling: Str) -> Shape {
  width = Int(glyph.width)
  var ink: Rect? = none
  for at, amount in glyph.coverage {
    if amount == 0 { continue }
    pixel = Rect { x: at % width, y: at / width, width: 1, height: 1 }
    ink = (ink else pixel).joined(pixel)
  }

  kept = ink else Rect { x: 0, y: 0, width: 0, height: 0 }
  var coverage = List<u8>(), bands = List<Rows>()
  for y in 0..kept.height {
    row = glyph.coverage[(kept.y + y) * width + kept.x..][..kept.width]
    coverage.extend(row)
    if row.all(amount => amount == 0) { continue }
    if edit bands.last() is some(band) and band.bottom == y {
      band.bottom = y + 1
    } else {
      bands.push(Rows { top: y, bottom: y + 1 })
    }
  }

  box = Rect { ..kept, x: kept.x + glyph.left, y: kept.y - glyph.top }
  Shape { box, advance: glyph.advance, coverage, letter: letter_rows(spelling, bands) }
}

// Blank rows divide a glyph's ink into bands. Each of its marks takes one, from the top or the
// bottom, and the letter has what's left. So a mark that touches its letter takes that with it, and
// never counts as a letter itself.
fn letter_rows(spelling: Str, bands: [Rows]) -> Rows {
  if starts_with_mark(spelling) { return Rows {} }

  var first = 0, end = bands.size
  for c in spelling.chars {
    match c {
      '\u{300}'..='\u{30f}' => first += 1       // The tone marks, and other accents.
      '\u{323}'..='\u{332}' => end -= 1         // The underdot, and others that go below.
      else => if is_mark(c) { return Rows {} }  // It might be anywhere.
    }
  }

  if first < end {
    Rows { top: bands[first].top, bottom: bands[end - 1].bottom }
  } else {
    Rows {}
  }
}
