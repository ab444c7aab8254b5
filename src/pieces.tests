import ./grid { Row }
import ./layout { lay_out }
import ./runs { decoded }
import ./samples { bare_style, song_of, tiny_font }
import ./style { Style }
import ./workshop { Patterns }

fn drawings_for(line: Str, style: Style) -> List<Drawing> {
  font = tiny_font()
  row = lay_out(song_of([line]), font, style)[0].rows[0]
  pattern = Row { ..row, area: Rect { x: 0, y: 0, width: style.width, height: style.height } }
  var patterns = Patterns()
  _ = patterns.number_of(pattern)
  (pieces, _) = patterns.prepare(font, style)
  List.filled_by(pieces.all.size, number => {
    piece = pieces.all[number]
    box = Rect { x: piece.x, y: piece.y, width: piece.width, height: piece.height }
    Drawing { syllable: piece.syllable, box, runs: pieces.runs_of(number) }
  })
}

// Draws a character for each pixel of each run.
fn picture(line: Str, style: Style, label: fn(u16, Size) -> u8) -> List<Text> {
  var rows = List.filled(Int(style.height), List.filled(Int(style.width), u8('.')))
  for drawing in drawings_for(line, style) {
    box = drawing.box
    for at, (paint, _) in decoded(drawing.runs) {
      if paint == 0 { continue }
      edit spot = rows[box.y + at / box.width][box.x + at % box.width]
      expect spot == '.'
      spot = label(paint, drawing.syllable)
    }
  }

  rows.map(row => row.utf8_lossy())
}

fn syllable_digit(_paint: u16, syllable: Size) -> u8 { u8(syllable) + '0' }

fn layer_letter(paint: u16, _syllable: Size) -> u8 { "sof"[(paint >> 8) & 3] }

test "the fill is inside the outline, and the shadow is behind both" {
  style = Style { ..bare_style(5, 6), outline: 1, shadow_right: 1, shadow_down: 1 }
  expect picture("ı", style, layer_letter) == [
    "ooo..",
    "ofos.",
    "ofos.",
    "ofos.",
    "ooos.",
    ".sss.",
  ]
}

test "a stem's row is one run of fill between two of outline" {
  style = Style { ..bare_style(9, 11), outline: 2, shadow_right: 3 }
  runs = drawings_for("l", style)[0].runs.map(run => (layer_letter(run >> 4, 0), (run & 15) + 1))
  stem: List<(u8, u16)> = [('o', 2), ('f', 1), ('o', 2), ('s', 3)]
  expect List.filled_by(runs.size, at => runs[at..].starts_with(stem)).count(found => found) == 6
}

test "marks keep their syllable over and under their neighbors, and where they touch them" {
  expect picture("l|ị̀|o", bare_style(8, 8), syllable_digit) == [
    "111.....",
    "0.111...",
    "0.......",
    "0.1.222.",
    "0.1.2.2.",
    "0.1.222.",
    "........",
    "11111...",
  ]
}

test "a shadow goes with the syllable that casts it" {
  style = Style { ..bare_style(7, 6), shadow_right: 3 }
  expect picture("l|ı", style, syllable_digit)[5] == "0.10.1."
}
