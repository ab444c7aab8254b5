// Songs, fonts and styles for generated tests. They're drawn from a seed, so that nearly every one
// is crowded with overlaps, and still fits its screen.
import random
import unicode
import ./color { Color, Look }
import ./font { Glyph }
import ./frame { Frame }
import ./plain { plain_render }
import ./plain_layout { plain_pages }
import ./samples { Typeface, acute, grave, sections_at, tiny_typeface, underdot, white_space }
import ./sheet { Line, Section, Syllable }
import ./song { Song }
import ./style { Anchor, Style }

pub data Scene { lines: List<Line>, typeface: Typeface, style: Style, sections: List<Section> = [] }

pub fn Scene.song(self) -> Song { Song(@lines, @typeface.font(), @style, @sections) }

// Expects both pictures to be what the plain renderer gives for this moment.
pub fn Scene.expect_plain(self, frame: Frame, at: Duration) {
  expected = plain_render(@lines, @typeface, @style, at, @sections)
  expect frame.key == expected.key
  expect frame.color == expected.color
}

// Whether the plain layout finds room for the song.
pub fn Scene.has_room(self) -> Bool {
  plain_pages(@lines, @typeface, @style, @sections) is not none
}

pub fn Scene.length(self) -> Duration { @lines.last()?.last()?.end else panic("it has a syllable") }

// A moment from the start of the song to a little past its end.
pub fn Scene.moment(self, position: u8) -> Duration { @length() * position / 240 }

pub fn scene_from(seed: u32) -> Scene {
  var rng = random.new(seed)
  var typeface = tiny_typeface()
  typeface.add("x", blot(edit rng))
  if rng.below(2) == 0 { typeface.add(grave, blot(edit rng)) }

  // These come with their marks, or with one of them.
  if rng.below(2) == 0 { typeface.add("ọ", blot(edit rng)) }
  if rng.below(2) == 0 { typeface.add("í", blot(edit rng)) }

  var lines = List<Line>(), time = 0s
  for _ in 0..1 + rng.below(5) {
    var line = List<Syllable>()
    for number in 0..1 + rng.below(7) {
      start = time + 1ms * pick(edit rng, [0, 0, 0, 1, 400])
      time = start + 1ms * pick(edit rng, [0, 70, 300, 300, 1000])
      line.push(Syllable { text: any_text(number % 3 == 2, edit rng), start, end: time })
    }

    // A line has to take some time.
    if time == line[0].start {
      time += 1us
      line[line.size - 1].end = time
    }

    lines.push(line)
  }

  unsung = Look {
    fill: any_color(edit rng),
    outline: any_color(edit rng),
    shadow: any_color(edit rng),
  }

  style = Style {
    width: u16(34 + rng.below(6)),
    height: u16(72 + rng.below(2)),
    margin: u16(rng.below(2)),
    anchor: pick(edit rng, Anchor.all),
    lines_per_page: 1 + rng.below(3),
    row_gap: u16(rng.below(2)),
    outline: u8(rng.below(3)),
    shadow_right: i8(rng.below(5) - 2),
    shadow_down: i8(rng.below(5) - 2),
    unsung,
    sung: Look {
      fill: any_color(edit rng),
      outline: if rng.below(2) == 0 { unsung.outline } else { any_color(edit rng) },
      shadow: if rng.below(2) == 0 { unsung.shadow } else { any_color(edit rng) },
    },
  }

  Scene { lines, typeface, style }.with_room()
}

// The same song with a few wide glyphs, a thick outline and a long shadow. Its letters are wider
// than a vector, and on half of the screens the rows start at a multiple of 64 bytes.
pub fn wide_scene_from(seed: u32) -> Scene {
  var scene = scene_from(seed), rng = random.new(seed)
  scene.typeface.add("x", stripes(edit rng))
  scene.typeface.add("o", stripes(edit rng))
  scene.style = Style {
    ..scene.style,
    width: u16(256 + rng.below(2) * rng.below(64)),
    height: 100,
    outline: u8(rng.below(7)),
    shadow_right: i8(rng.below(41) - 20),
    shadow_down: i8(rng.below(7) - 3),
  }

  scene.with_room()
}

// The same song, timed by the phrase. Most syllables are run together with the one before, and the
// screen is so narrow that few phrases fit in a row, and some words don't.
pub fn phrased_scene_from(seed: u32) -> Scene {
  var scene = scene_from(seed), rng = random.new(seed)
  for edit line in scene.lines {
    var phrases = List<Syllable>()
    for syllable in line {
      if rng.below(4) > 0 and edit phrases.last() is some(phrase) {
        phrase.text.add(syllable.text)
        phrase.end = syllable.end
      } else {
        phrases.push(syllable)
      }
    }

    line = phrases
  }

  scene.style.width = u16(14 + rng.below(20))
  scene.style.height = 120
  scene
}

// Its syllables and rests take a microsecond or no time, so that there are ties everywhere.
pub fn hurried_scene_from(seed: u32) -> Scene {
  var scene = scene_from(seed), rng = random.new(seed)
  var time = 0s
  for edit line in scene.lines {
    for edit syllable in line {
      syllable.start = time + if rng.below(8) == 0 { 1us } else { 0s }
      syllable.end = syllable.start + if rng.below(3) == 0 { 1us } else { 0s }
      time = syllable.end
    }
  }

  scene
}

// Its syllables and rests take a few microseconds, so that cues and frames often land just as a
// plan is due, and one frame can hold several laps of a loop.
pub fn brisk_scene_from(seed: u32) -> Scene {
  var scene = hurried_scene_from(seed), rng = random.new(seed)
  var delay = 0s
  for edit line in scene.lines {
    delay += 1us * [0, 0, 1, 2, 3, 8][rng.below(6)]
    for edit syllable in line {
      syllable.start += delay
      syllable.end += delay
    }

    delay += 1us
    line[line.size - 1].end += 1us
  }

  scene
}

// Each of the bits says whether one of the lines starts a section.
pub fn Scene.with_sections(self, bits: u8) -> Scene {
  var first_lines = List<Int>()
  for line in 0..@lines.size {
    if line == 0 or ((bits >> (line % 8)) & 1) == 1 { first_lines.push(line) }
  }

  Scene { ..self, sections: sections_at(first_lines) }
}

// Types each ordinary space as one of any kind.
pub fn Scene.with_any_spaces(take self, seed: u32) -> Scene {
  var scene = self, rng = random.new(seed)
  for edit line in scene.lines {
    for edit syllable in line {
      var text = ""
      for c in syllable.text.chars {
        text.push_char(if c == ' ' { white_space[rng.below(white_space.size)] } else { c })
      }

      syllable.text = text
    }
  }

  scene
}

// A few songs need a larger screen.
fn Scene.with_room(take self) -> Scene {
  var scene = self
  while not scene.has_room() {
    scene.style.width += 5
    scene.style.height += 5
  }

  scene
}

// One syllable in eight is blank, and as many have a space before them or inside.
fn any_text(ends_word: Bool, edit rng: random.Rng) -> Text {
  if rng.below(8) == 0 {
    return if ends_word { " " } else { pick(edit rng, ["", " ", "  "]) }
  }

  before = if rng.below(8) == 0 { pick(edit rng, [" ", "  "]) } else { "" }
  inside = if rng.below(8) == 0 { pick(edit rng, ["l ", "x  "]) } else { "" }
  letter = pick(edit rng, ["o", "l", "i", "f", "j", "x", "if"])
  marks = pick(edit rng, ["", "", acute, grave, underdot, "{underdot}{acute}", "{acute}{grave}"])
  after = if ends_word or rng.below(4) == 0 { " " } else { "" }
  text = "{before}{inside}{letter}{marks}{after}"
  if rng.below(2) == 0 { unicode.nfc(text) } else { text }
}

fn pick<T: Copy>(edit rng: random.Rng, choices: [T]) -> T { choices[rng.below(choices.size)] }

fn blot(edit rng: random.Rng) -> Glyph {
  (width, height) = (1 + rng.below(5), 1 + rng.below(3))
  Glyph {
    width: u16(width),
    height: u16(height),
    left: i16(rng.below(4) - 2),
    top: i16(rng.below(6)),
    advance: u16(rng.below(4)),
    coverage: List.filled_by(width * height, _ => u8(pick(edit rng, [0, 1, 128, 254, 255, 255]))),
  }
}

fn stripes(edit rng: random.Rng) -> Glyph {
  (width, height) = (10 + rng.below(60), 1 + rng.below(2))
  var amount = u8(255)
  coverage = List.filled_by(width * height, _ => {
    if rng.below(12) == 0 { amount = u8(pick(edit rng, [0, 0, 77, 255, 255])) }
    amount
  })

  advance = u16(width - rng.below(8))
  Glyph { width: u16(width), height: u16(height), left: 0, top: 2, advance, coverage }
}

fn any_color(edit rng: random.Rng) -> Color {
  Color {
    red: u8(rng.below(256)),
    green: u8(rng.below(256)),
    blue: u8(rng.below(256)),
    alpha: u8(pick(edit rng, [0, 90, 200, 255, 255, 255])),
  }
}
