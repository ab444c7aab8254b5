import ./layout { lay_out }
import ./samples { bare_style, song_of, tiny_font }

// Returns a row's runs with their syllables, where they are on the screen.
fn runs_of(line: Str, style: Style) -> List<(Run, Size)> {
  font = tiny_font()
  row = lay_out(song_of([line]), font, style)[0].rows[0]
  pattern = Row { ..row, area: Rect { x: 0, y: 0, width: style.width, height: style.height } }
  var workshop = Workshop.new()
  _ = workshop.prepare(pattern, font, style)
  workshop.pieces.flat_map(piece => piece.runs.map(run => {
    (Run { ..run, x: u16(piece.box.x + run.x), y: u16(piece.box.y + run.y) }, piece.syllable)
  }))
}

// Draws a character for each pixel of each run.
fn picture(line: Str, style: Style, label: fn(Run, Size) -> u8) -> List<Text> {
  var rows = List.filled(Int(style.height), List.filled(Int(style.width), u8('.')))
  for (run, syllable) in runs_of(line, style) {
    for y in run.y..run.y + run.height {
      expect rows[y][run.x] == '.'
      rows[y][run.x] = label(run, syllable)
    }
  }

  rows.map(row => row.utf8_lossy())
}

fn syllable_digit(_run: Run, syllable: Size) -> u8 { u8(syllable) + '0' }

fn layer_letter(run: Run, _syllable: Size) -> u8 { run.layer.name[0] }

test "the fill is inside the outline, and the shadow is behind both" {
  style = Style { ..bare_style(5, 6), outline: 1, shadow_right: 1, shadow_down: 1 }
  expect picture("ı", style, layer_letter) == [
    "ooo..",
    "ofos.",
    "ofos.",
    "ofos.",
    "ooos.",
    ".sss.",
  ]
}

test "a stem is one run of fill between two of outline" {
  style = Style { ..bare_style(5, 11), outline: 1, shadow_down: 3 }
  column = runs_of("l", style).map(((run, _)) => run).filter(run => run.x == 1)
  expect column.map(run => (run.layer, Int(run.height)))
    == [(:outline, 1), (:fill, 6), (:outline, 1), (:shadow, 3)]
}

test "marks keep their syllable over and under their neighbors, and where they touch them" {
  expect picture("l|ị̀|o", bare_style(8, 8), syllable_digit) == [
    "111.....",
    "0.111...",
    "0.......",
    "0.1.222.",
    "0.1.2.2.",
    "0.1.222.",
    "........",
    "11111...",
  ]
}

test "a shadow goes with the syllable that casts it" {
  style = Style { ..bare_style(7, 6), shadow_right: 3 }
  expect picture("l|ı", style, syllable_digit)[5] == "0.10.1."
}
