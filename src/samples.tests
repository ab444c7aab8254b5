// A tiny font that the tests share.
import ./font { Font, Glyph }

pub const acute = "\u{301}"
pub const grave = "\u{300}"
pub const underdot = "\u{323}"

// Makes a glyph from a picture, in which # is solid, + is half and - is faint.
pub fn drawn(left: i16, top: i16, advance: u16, rows: [Str]) -> Glyph {
  coverage = rows.flat_map(row => row.bytes.map(c => match c {
    '#' => u8(255)
    '+' => 128
    '-' => 30
    else => 0
  }))

  Glyph { width: u16(rows[0].size), height: u16(rows.size), left, top, advance, coverage }
}

// Its marks are wider than its i, so they hang over the letters on either side. The f leans into
// the next letter, and the j hooks under the one before.
pub fn tiny_font() -> Font {
  var font = Font.new(2)
  font.add("o", drawn(0, 3, 4, ["+#+", "#.#", "+#-"]))
  font.add("l", drawn(0, 6, 2, ["#", "#", "#", "#", "#", "#"]))
  font.add("i", drawn(0, 5, 2, ["#", ".", "#", "#", "#"]))
  font.add("ı", drawn(0, 3, 2, ["#", "#", "#"]))
  font.add("f", drawn(0, 5, 2, ["+##+", "#...", "###.", "#...", "#..."]))
  font.add("j", drawn(-2, 3, 2, ["..#", "..#", "..#", "-#+"]))
  font.add(acute, drawn(-5, 6, 0, ["..+##", "##+.."]))
  font.add(grave, drawn(-5, 6, 0, ["##+..", "..+##"]))
  font.add(underdot, drawn(-5, -1, 0, ["+###+"]))
  font
}
