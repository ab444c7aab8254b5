import ./samples { acute, drawn, grave, tiny_font, underdot }

fn boxes(font: Font, text: Str) -> List<[Int; 4]> {
  font.set(text).glyphs.map(glyph => [glyph.box.x, glyph.box.y, glyph.box.width, glyph.box.height])
}

test "letters follow the pen, and so does a space" {
  expect boxes(tiny_font(), "ol j") == [[0, -3, 3, 3], [4, -6, 1, 6], [6, -3, 3, 4]]
  expect tiny_font().set("ol j").advance == 10
}

test "a tone mark and an underdot are centered on their letter, however it's typed" {
  text = each("o{underdot}{acute}", "o{acute}{underdot}", "\u{1ecd}{acute}", "\u{f3}{underdot}")
  expect boxes(tiny_font(), text) == [[0, -3, 3, 3], [-1, 1, 5, 1], [-1, -6, 5, 2]]
  expect tiny_font().set(text).advance == 4
}

test "a mark clears a tall letter, a tail and another mark" {
  expect boxes(tiny_font(), "l{acute}")[1] == [-2, -9, 5, 2]
  expect boxes(tiny_font(), "j{underdot}")[1] == [-3, 2, 5, 1]
  expect boxes(tiny_font(), "o{acute}{grave}")[2] == [-1, -9, 5, 2]
}

test "an i loses its dot to a tone mark, but not to an underdot" {
  expect boxes(tiny_font(), "í") == [[0, -3, 1, 3], [-2, -6, 5, 2]]
  expect boxes(tiny_font(), "ị") == [[0, -5, 1, 5], [-2, 1, 5, 1]]
}

test "a glyph that already has marks is preferred" {
  var font = tiny_font()
  font.add("\u{1ecd}", drawn(0, 2, 3, ["##", "##", "..", "#."]))
  expect boxes(font, "o{underdot}") == [[0, -2, 2, 4]]
  expect boxes(font, "o{acute}{underdot}") == [[0, -2, 2, 4], [-2, -6, 5, 2]]
}

test "blank edges are trimmed, and a blank glyph only moves the pen" {
  var font = Font.new(1)
  font.add("a", drawn(1, 3, 5, ["....", ".#+.", "..#.", "...."]))
  font.add("_", drawn(0, 1, 3, [".."]))
  expect boxes(font, "_a") == [[5, -2, 2, 2]]
  expect font.shapes[0].coverage == [255, 128, 0, 255]
}

// Which rows are the letter's, in a glyph that's one column wide.
fn letter_in(letter: Str, column: Str) -> (Int, Int) {
  var font = Font.new(1)
  font.add(letter, drawn(0, 0, 1, List.filled_by(column.size, y => column[y..y + 1])))
  (font.shapes[0].letter.top, font.shapes[0].letter.bottom)
}

test letter_in {
  "i", "#.###"        => (0, 5)
  "ó", ".#..###"      => (3, 6)
  "ị", "#.###.#"      => (0, 5)
  "ọ́", "#.###.#"      => (2, 5)
  "\u{301}", "#.#"    => (0, 0)
  "ó", "#-###"        => (0, 0)  // The marks of these three touch their letters.
  "ọ́", "#.###-#"      => (0, 0)
  "ị", "#.###-#"      => (0, 1)
  "o\u{35c}", "###.#" => (0, 0)
}

test "text that can't be drawn is refused" {
  expect tiny_font().set("ox") fails :missing_glyph("x")
  expect tiny_font().set("ō") fails :missing_glyph("ō")
  expect tiny_font().set(each("{acute}o", "o {acute}")) fails :mark_without_letter
}

test "a font with no separate tone mark can't put one over a letter with an underdot" {
  var font = Font.new(1)
  for letter in ["o", "ó", underdot] { font.add(letter, drawn(0, 1, 1, ["#"])) }
  expect font.set("óọ") succeeds
  expect font.set("ọ́") fails :missing_glyph("\u{1ecd}\u{301}")
}

test "a bad glyph is refused" {
  var font = Font.new(1)
  dot = drawn(0, 1, 1, ["#"])
  expect font.add(each("", "gb"), dot) fails :not_one_letter(_)
  expect font.add("a", Glyph { ..dot, width: 2 }) fails :wrong_size("a")
}

test "a letter with half a million marks is set in good time" {
  expect tiny_font().set("o" + acute.repeat(500_000)).glyphs.size == 500_001
}
