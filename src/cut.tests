import ./layout { lay_out }
import ./samples { bare_style, song_of, tiny_font }
import ./scenes { scene_from }

test "a letter is the same pattern wherever it is, and so is a seam" {
  style = Style { ..bare_style(14, 5), outline: 1 }
  var patterns = Patterns()
  strips = cut(lay_out(song_of(["o|o|o"]), tiny_font(), style)[0].rows[0], style, edit patterns)
  expect strips.map(strip => (strip.from, strip.to)) == [(0, 4), (4, 5), (5, 8), (8, 9), (9, 13)]
  expect strips[0].pattern == strips[2].pattern and strips[0].pattern == strips[4].pattern
  expect strips[1].pattern == strips[3].pattern
}

test "each column is in one strip, which has every glyph that reaches it" (seed: u32) {
  scene = scene_from(seed)
  for row in lay_out(scene.lines, scene.typeface.font(), scene.style).flat_map(page => page.rows) {
    var patterns = Patterns()
    strips = cut(row, scene.style, edit patterns)
    by_number = patterns.numbers.keys()
    expect strips.is_sorted_by(strip => strip.from)
    for x in row.area.x..row.area.right() {
      here = strips.filter(strip => strip.from <= x < strip.to)
      expect here.size <= 1
      shown = here.flat_map(strip => by_number[strip.pattern].glyphs.map(glyph => Tagged {
        placed: glyph.placed.moved(strip.left, row.area.y),
        syllable: strip.first_syllable + glyph.syllable,
      }))

      expect reaching(shown, x, scene.style) == reaching(row.glyphs, x, scene.style)
    }
  }
}

fn reaching(glyphs: [Tagged], x: Int, style: Style) -> List<Tagged> {
  glyphs.filter(
    glyph => style.reach(glyph.placed.box).x <= x < style.reach(glyph.placed.box).right()
  )
}
