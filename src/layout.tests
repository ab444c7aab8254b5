import ./font { Placed }
import ./frame { Rect }
import ./plain_layout { with_phrases_parted }
import ./samples { bare_style, drawn, sections_at, song_of, tiny_font, white_space }
import ./scenes { phrased_scene_from, scene_from }
import ./sheet { Place }
import ./style { Anchor }

fn pages_of(lines: [Str], style: Style) -> List<PageLayout> {
  lay_out(song_of(lines), tiny_font(), style)
}

// How many glyphs each row of each page has.
fn glyph_counts(lines: [Str], style: Style) -> List<List<Int>> {
  pages_of(lines, style).map(page => page.rows.map(row => Int(row.glyphs.size)))
}

test "a line wraps between words, and never between syllables" {
  line = each("o |o|o|o |o", "o| o|o|o| o", "o| |o||o|o  | o")
  expect glyph_counts([line], bare_style(24, 40)) == [[5]]
  expect glyph_counts([line], bare_style(23, 40)) == [[4, 1]]
  expect glyph_counts([line], bare_style(17, 40)) == [[1, 3, 1]]
  expect pages_of([line], bare_style(11, 40)) fails :word_too_wide(_)
}

test "each syllable of a word that's too wide is parted, and no other is" {
  // The first word is "o o", and the second is "o oo oo o", which takes in a blank syllable.
  page = pages_of(["o o |o o||o o|o o"], bare_style(12, 40))[0]
  expect page.sweeps.map(sweep => (sweep.start.ms(), sweep.end.ms())) == [
    (0, 1000),
    (1000, 1500),
    (1500, 2000),
    (3000, 3500),
    (3500, 4000),
    (4000, 4500),
    (4500, 5000),
  ]

  expect page.rows.map(row => Int(row.glyphs.size)) == [2, 1, 2, 2, 1]
}

test "a syllable of nothing but spaces ends a word, whatever kind they are" {
  between = each("\u{a0}", "\u{a0} ", "\u{200b} ", "\u{3000}")
  expect glyph_counts(["o|{between}|o"], bare_style(9, 40)) == [[1, 1]]
}

// The font can draw only the letters on either side, which just fit in one row if they're one word.
test "a blank syllable parts two words just if it has a space, and no other is left out" {
  var font = Font.new(2)
  font.add("o", drawn(0, 1, 1, ["#"]))
  for code in u32(0)..0x10000 {
    c = Char.of(code) else continue
    if c == 'o' or c == '|' { continue }
    for between in ["{c}", "{c} ", " {c}", "{c} {c}"] {
      pages = lay_out(song_of(["o|{between}|o"]), font, bare_style(2, 9)) catch _ {
        expect not between.is_blank()
        continue
      }

      expect between.is_blank()
      expect (between, pages[0].rows.size)
        == (between, if between.char_list().any(each => each.is_space()) { 2 } else { 1 })
    }
  }
}

test "beside a letter, a character that the font lacks is accepted just if it's white space" {
  var font = Font.new(2)
  font.add("o", drawn(0, 1, 1, ["#"]))
  for code in u32(0)..0x10000 {
    c = Char.of(code) else continue
    if c == 'o' or c == '|' { continue }
    for text in ["{c}o", "o{c}o", "o{c}"] {
      is_accepted = lay_out(song_of([text]), font, bare_style(9, 9)) succeeds
      expect (text, is_accepted) == (text, white_space.has(c))
    }
  }
}

test "a word that's too wide with its marks, outline and shadow is refused" {
  style = Style { ..bare_style(11, 40), margin: 1, outline: 1, shadow_right: -2 }
  expect pages_of(["l |í"], style) succeeds
  expect pages_of(["l |í"], Style { ..style, width: 10 }) fails :word_too_wide(Place {
    line: 0,
    syllable: 1,
  })
}

test "a page takes as many lines as it's allowed, if they fit" {
  lines = ["o", "oo", "ooo |oo", "o", "oo"]
  expect glyph_counts(lines, bare_style(12, 40)) == [[1, 2], [3, 2, 1], [2]]
  expect glyph_counts(lines, bare_style(12, 7)) == [[1, 2], [3, 2], [1, 2]]
  expect pages_of(lines, bare_style(12, 6)) fails :line_too_tall(2)
}

test "a section starts a new page, which takes as many lines as any other" {
  lines = song_of(["o", " ", "o", "o", "o", "o"])
  pages = lay_out(lines, tiny_font(), bare_style(12, 40), sections_at([0, 1, 2, 5]))
  expect pages.map(page => Int(page.rows.size)) == [1, 0, 2, 1, 1]
  expect pages.map(page => page.shows_from) == [0s, 1500ms, 3500ms, 7500ms, 9500ms]
}

test "sections are checked after the timings, and before the text" {
  var lines = song_of(["x", "o"])
  (font, style, sections) = (tiny_font(), bare_style(12, 40), sections_at([1]))
  expect lay_out(lines, font, style, sections) fails :misplaced_section(0)

  lines[1][0].end = 0s
  expect lay_out(lines, font, style, sections) fails :out_of_order(_)
}

test "a mark in one line can make another too tall" {
  expect pages_of(["o |o", "o"], bare_style(5, 7)) succeeds
  expect pages_of(["o |o", "ó"], bare_style(5, 7)) fails :line_too_tall(0)
}

test "a page turns halfway through the rest before it" {
  pages = pages_of(["o|o", "o", "o"], Style { ..bare_style(20, 20), lines_per_page: 1 })
  expect pages.map(page => page.shows_from) == [0s, 2500ms, 4500ms]
}

test "rows are centered, and all have room for the song's highest and lowest marks" {
  (anchor, y) = each((Anchor.top, 2), (Anchor.middle, 8), (Anchor.bottom, 15))
  page = pages_of(["oo", "o", "ĺọ"], Style { ..bare_style(20, 40), margin: 2, anchor })[0]
  expect page.rows[0].area == Rect { x: 6, y, width: 8, height: 11 }
  expect page.rows[1].area == Rect { x: 8, y: y + 12, width: 4, height: 11 }
  expect page.rows[0].glyphs[1].placed.box == Rect { x: 10, y: y + 6, width: 3, height: 3 }
}

test "a syllable's sweep takes in its marks, and they carry its tag" {
  page = pages_of(["o|í|o"], bare_style(10, 10))[0]
  expect page.sweeps.map(sweep => (sweep.left, Int(sweep.width))) == [(0, 3), (2, 5), (6, 3)]
  expect page.rows[0].glyphs.map(glyph => Int(glyph.syllable)) == [0, 1, 1, 2]
}

test "a blank line has no rows" {
  expect glyph_counts([" ", "", "o"], bare_style(10, 10)) == [[], [1]]
}

test "a refusal names the syllable" {
  style = bare_style(40, 40)
  expect pages_of(["o", "o|x"], style) fails :missing_glyph(Place { line: 1, syllable: 1 }, "x")
  expect pages_of(["o|\u{301}l"], style) fails :mark_without_letter(Place { line: 0, syllable: 1 })
}

// Returns the syllable that starts the first word to be too wide by itself. Here a word is just
// what's between two spaces, wherever the syllables start and end.
fn first_wide_word(lines: [Line], font: Font, style: Style) -> Place? {
  for line, syllables in lines {
    var words = List<(Place, Text)>(), is_after_space = true
    for syllable, timed in syllables {
      for c in timed.text.chars {
        if c != ' ' and is_after_space { words.push((Place { line, syllable }, "")) }
        if c != ' ' { words[words.size - 1].1.push_char(c) }
        is_after_space = c == ' '
      }
    }

    for (place, word) in words {
      _ = lay_out(song_of([word]), font, style) catch _ { return place }
    }
  }

  none
}

test "a song is only too wide if one word is by itself, and the refusal says where that is" (
  seed: u32,
) {
  scene = phrased_scene_from(seed)
  (font, style) = (scene.typeface.font(), Style { ..scene.style, height: 1000 })
  expected = first_wide_word(scene.lines, font, style)
  _ = lay_out(scene.lines, font, style) catch problem {
    expect problem is :word_too_wide(place) and place == expected
    return
  }

  expect expected is none
}

test "every syllable is placed whole and in order, and no word is split" (seed: u32) {
  scene = scene_from(seed)
  font = scene.typeface.font()
  var placed = List<(Int, Sweep, List<Placed>)>(), row_number = 0
  for page in lay_out(scene.lines, font, scene.style) {
    var free_from = 0
    for row in page.rows {
      expect row.area.y >= free_from
      free_from = row.area.y + row.area.height
      for glyphs in row.glyphs.chunks_by(glyph => glyph.syllable) {
        placed.push(
          (row_number, page.sweeps[glyphs[0].syllable], glyphs.map(glyph => glyph.placed))
        )
      }

      row_number += 1
    }
  }

  var next = 0
  for line in with_phrases_parted(scene.lines, scene.typeface, scene.style) {
    var row_of_word: Int? = none
    for syllable in line {
      if syllable.text.starts_with(" ") { row_of_word = none }
      expected = font.set(syllable.text.trim()).glyphs
      if not expected.is_empty() {
        (row, sweep, glyphs) = placed[next]
        next += 1
        (right, down) = (glyphs[0].box.x - expected[0].box.x, glyphs[0].box.y - expected[0].box.y)
        expect glyphs == expected.map(glyph => glyph.moved(right, down))
        expect sweep.start == syllable.start and sweep.end == syllable.end
        expect row == (row_of_word else row)
        row_of_word = row
      }

      if syllable.text.ends_with(" ") { row_of_word = none }
    }
  }

  expect next == placed.size
}
