// Spaces of every kind, and other characters that can't be seen.
import lyrics { Font, Frame, Song }
import ../demo/sample
import ../src/samples { drawn, song_of }
import ./helpers { refusal, sung }

fn halfway_through_mi(line: Str, font: Font) -> Frame { Song(song_of([line]), font).render(1500ms) }

test "a pasted space at either end of a syllable ends the word, as an ordinary one does" {
  space = each("\u{a0}", "\u{202f}", "\u{3000}", "\u{2028}")
  line = each("wa{space}|mi", "wa|{space}mi")
  expect halfway_through_mi(line, sample.font()) == halfway_through_mi("wa |mi", sample.font())
}

test "a font's glyph for a space is never used" {
  var font = sample.font()
  font.add("\u{a0}", drawn(0, 2, 9, ["###", "###"]))
  line = each("wa\u{a0}|mi", "wa|\u{a0}mi")
  expect halfway_through_mi(line, font) == halfway_through_mi("wa |mi", sample.font())
}

test "a tab between a syllable's letters is drawn as a space" {
  with_tab = Song([[sung("wa\tmi", 0s, 2s)]], sample.font())
  with_space = Song([[sung("wa mi", 0s, 2s)]], sample.font())
  expect with_tab.render(1500ms) == with_space.render(1500ms)
}

test "the message for a letter that can't be seen says which it is" {
  expect refusal(song_of(["\u{feff}wa|mi"]))
    == "line 1, syllable 1: the font can't draw \"\u{feff}\" (U+FEFF)"
}
