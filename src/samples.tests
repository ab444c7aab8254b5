// A tiny font, and small songs and screens, that the tests share.
import unicode
import ./font { Font, Glyph }
import ./sheet { Line, Section, Syllable }
import ./style { Style }

pub const acute = "\u{301}"
pub const grave = "\u{300}"
pub const underdot = "\u{323}"

// All that Unicode calls white space.
pub const white_space: List<Char> = [
  '\t', '\n', '\u{b}', '\u{c}', '\r', ' ', '\u{85}', '\u{a0}', '\u{1680}', '\u{2000}', '\u{2001}',
  '\u{2002}', '\u{2003}', '\u{2004}', '\u{2005}', '\u{2006}', '\u{2007}', '\u{2008}', '\u{2009}',
  '\u{200a}', '\u{2028}', '\u{2029}', '\u{202f}', '\u{205f}', '\u{3000}',
]

// Makes a glyph from a picture, in which # is solid, + is half and - is faint.
pub fn drawn(left: i16, top: i16, advance: u16, rows: [Str]) -> Glyph {
  coverage = rows.flat_map(row => row.bytes.map(c => match c {
    '#' => u8(255)
    '+' => 128
    '-' => 30
    else => 0
  }))

  Glyph { width: u16(rows[0].size), height: u16(rows.size), left, top, advance, coverage }
}

// The bitmaps that a font is made from, by their decomposed letters.
pub data Typeface { space_width: u16, glyphs: Map<Text, Glyph> = Map() }

pub fn Typeface.add(edit self, letter: Str, glyph: Glyph) { @glyphs[unicode.nfd(letter)] = glyph }

pub fn Typeface.font(self) -> Font {
  var font = Font.new(@space_width)
  for letter, glyph in @glyphs { font.add(unicode.nfc(letter), glyph) }
  font
}

pub fn tiny_font() -> Font { tiny_typeface().font() }

// Its marks are wider than its i, so they hang over the letters on either side. The f leans into
// the next letter, and the j hooks under the one before.
pub fn tiny_typeface() -> Typeface {
  var font = Typeface { space_width: 2 }
  font.add("o", drawn(0, 3, 4, ["+#+", "#.#", "+#-"]))
  font.add("l", drawn(0, 6, 2, ["#", "#", "#", "#", "#", "#"]))
  font.add("i", drawn(0, 5, 2, ["#", ".", "#", "#", "#"]))
  font.add("ı", drawn(0, 3, 2, ["#", "#", "#"]))
  font.add("f", drawn(0, 5, 2, ["+##+", "#...", "###.", "#...", "#..."]))
  font.add("j", drawn(-2, 3, 2, ["..#", "..#", "..#", "-#+"]))
  font.add(acute, drawn(-5, 6, 0, ["..+##", "##+.."]))
  font.add(grave, drawn(-5, 6, 0, ["##+..", "..+##"]))
  font.add(underdot, drawn(-5, -1, 0, ["+###+"]))
  font
}

// Makes a song from lines such as "o|lo |fi". Each syllable takes a second, and so does the rest
// after each line.
pub fn song_of(lines: [Str]) -> List<Line> {
  var song = List<Line>(), start = 0s
  for line in lines {
    var syllables = List<Syllable>()
    for text in line.split('|') {
      syllables.push(Syllable { text, start, end: start + 1s })
      start += 1s
    }

    song.push(syllables)
    start += 1s
  }

  song
}

pub fn sections_at(first_lines: [Int]) -> List<Section> {
  first_lines.map(first_line => Section { name: "Chorus", first_line })
}

// A screen with no margin, outline or shadow.
pub fn bare_style(width: u16, height: u16) -> Style {
  Style {
    width,
    height,
    margin: 0,
    anchor: :top,
    row_gap: 1,
    outline: 0,
    shadow_right: 0,
    shadow_down: 0,
  }
}
