// Which of a font's glyphs a letter is drawn with.
import lyrics { Font, Glyph, Song, Style }
import ../demo/sample
import ../src/samples { acute, song_of, underdot }

fn block(width: u16, height: u16, top: i16) -> Glyph {
  coverage = List.filled(Int(width) * Int(height), u8(255))
  Glyph { width, height, left: 0, top, advance: width, coverage }
}

// How many pixels a letter covers, with no outline or shadow.
fn pixels_of(letter: Str, font: Font) -> Int {
  style = Style { outline: 0, shadow_right: 0, shadow_down: 0 }
  Song(song_of([letter]), font, style).render(0s).key.count(byte => byte != 0)
}

test "an i with an underdot only loses its dot to a tone mark if the underdot is separate" {
  var font = Font.new(1)
  font.add("i", block(1, 9, 9))
  font.add("ı", block(2, 6, 6))
  font.add("ị", block(5, 12, 9))
  font.add(acute, block(3, 2, 10))
  expect pixels_of("ị́", font) == 66 and pixels_of("ị", font) == 60

  font.add(underdot, block(1, 1, -1))
  expect pixels_of("ị́", font) == 19 and pixels_of("ị", font) == 60
}

test "a glyph that's refused leaves the font as it was" {
  var font = sample.font(), message = ""
  font.add("O", Glyph { ..block(2, 2, 2), coverage: [255, 255, 255] }) catch problem {
    message = "{problem}"
  }

  expect message == `the bitmap for "O" doesn't have width times height bytes`
  lines = song_of(["Ope"])
  expect Song(lines, font).render(500ms) == Song(lines, sample.font()).render(500ms)
}

test "a glyph replaces an earlier one for its letter, however each is typed" {
  var font = Font.new(1)
  font.add("\u{f3}", block(2, 2, 2))
  font.add("o{acute}", block(3, 3, 3))
  expect pixels_of(each("\u{f3}", "o{acute}"), font) == 9
}
