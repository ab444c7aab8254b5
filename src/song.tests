import unicode
import ./font { Glyph }
import ./plain_layout { plain_pages, with_phrases_parted }
import ./samples { acute, bare_style, drawn, song_of, tiny_font, white_space }
import ./scenes { phrased_scene_from, scene_from }

// Shows the default style's gold fill as #, and its white fill as a dash.
fn picture(frame: Frame) -> List<Text> {
  pixels = List.filled_by(frame.key.size, at => {
    if frame.key[at] == 0 {
      u8('.')
    } else if frame.color[3 * at + 2] < frame.color[3 * at] {
      '#'
    } else {
      '-'
    }
  })

  pixels.chunks(frame.width).map(row => row.utf8_lossy())
}

test "marks that hang over both neighbors light with their own syllable" {
  song = Song(song_of(["o|ị́|o"]), tiny_font(), bare_style(10, 8))
  expect picture(song.render(1s)) == [
    "....---...",
    "..---.....",
    "..........",
    "###.-.---.",
    "#.#.-.-.-.",
    "###.-.---.",
    "..........",
    "..-----...",
  ]

  expect picture(song.render(2s)) == [
    "....###...",
    "..###.....",
    "..........",
    "###.#.---.",
    "#.#.#.-.-.",
    "###.#.---.",
    "..........",
    "..#####...",
  ]
}

test "a mark keeps its pixels from a neighbor whose glyph comes with an underdot" {
  var font = tiny_font()
  font.add("ḷ", drawn(0, 6, 2, ["#", "#", "#", "#", "#", "#", ".", "#"]))
  expect picture(Song(song_of(["ḷ|í"]), font, bare_style(5, 8)).render(1s)) == [
    "#.---",
    "---..",
    "#....",
    "#.-..",
    "#.-..",
    "#.-..",
    ".....",
    "#....",
  ]
}

// A solid glyph that's as wide as its advance, and may have one blank row.
fn slab(width: Size, height: Size, top: i16, blank_row: Int? = none) -> Glyph {
  (solid, blank) = ("#".repeat(width), ".".repeat(width))
  drawn(
    0,
    top,
    u16(width),
    List.filled_by(height, y => if y == blank_row { blank[..] } else { solid[..] }),
  )
}

fn before_a_tone_mark(letter: Str, glyph: Glyph) -> List<Text> {
  var font = Font.new(1)
  font.add(letter, glyph)
  font.add("a", slab(2, 4, 4))
  font.add(acute, slab(6, 2, 7))
  picture(Song(song_of(["{letter}|á"]), font, bare_style(8, 10)).render(1s))
}

test "a mark keeps its pixels from a neighbor whose glyph comes with a macron" {
  expect before_a_tone_mark("Ō", slab(4, 10, 10, blank_row: 1)) == [
    "####....",
    "........",
    "####....",
    "##------",
    "##------",
    "####....",
    "####--..",
    "####--..",
    "####--..",
    "####--..",
  ]
}

test "a mark keeps its pixels from a neighbor whose glyph comes with a vertical line below" {
  expect before_a_tone_mark("O\u{329}", slab(4, 10, 8, blank_row: 8)) == [
    "####....",
    "##------",
    "##------",
    "####....",
    "####--..",
    "####--..",
    "####--..",
    "####--..",
    "........",
    "####....",
  ]
}

// Returns one glyph with all that the font draws for a letter and its marks.
fn in_one_glyph(font: Font, letter: Str) -> Glyph {
  shaped = font.set(letter)
  var box = shaped.glyphs[0].box
  for placed in shaped.glyphs { box = box.joined(placed.box) }

  var coverage = List.filled(box.width * box.height, u8(0))
  for placed in shaped.glyphs {
    own = placed.moved(-box.x, -box.y).box
    for at, amount in font.shape(placed).coverage {
      coverage[(own.y + at / own.width) * box.width + own.x + at % own.width] = amount
    }
  }

  Glyph {
    width: u16(box.width),
    height: u16(box.height),
    left: i16(box.x),
    top: i16(-box.y),
    advance: u16(shaped.advance),
    coverage,
  }
}

test "pixels light the same whether or not the font's letters come with their marks" (seed: u32) {
  scene = scene_from(seed)
  var apart = tiny_font()
  apart.add("x", scene.typeface.glyphs["x"])
  var together = copy apart
  syllables = scene.lines.flat_map(line => line)
  for syllable in syllables {
    for letter in unicode.graphemes(unicode.nfd(syllable.text)) {
      if letter.char_count() > 1 { together.add(letter, in_one_glyph(apart, letter)) }
    }
  }

  style = Style { ..scene.style, width: 80, height: 80 }
  (one, other) = (Song(scene.lines, apart, style), Song(scene.lines, together, style))
  for syllable in syllables {
    expect one.render(syllable.end) == other.render(syllable.end)
  }
}

// Returns each of these marks, and no mark at all.
fn marks_or_none(first: Char, last: Char) -> List<Text> {
  var marks: List<Text> = [""]
  for code in Int(first)..=Int(last) {
    marks.push("{Char.of(u32(code)) else panic("it's a mark")}")
  }

  marks
}

// The l's marks hang over the tall letter before it, and the tone mark after it hangs over the l.
test "each mark above or below lights the same whether or not it comes with its letter" {
  for above in marks_or_none('\u{300}', '\u{30f}') {
    for below in marks_or_none('\u{323}', '\u{332}') {
      var apart = tiny_font()
      apart.add("t", slab(1, 11, 9))
      if above != "" { apart.add(above, slab(5, 2, 6)) }
      if below != "" { apart.add(below, slab(5, 1, -1)) }

      letter = "l{below}{above}"
      var together = copy apart
      together.add(letter, in_one_glyph(apart, letter))

      (lines, style) = (song_of(["t|{letter}|í"]), bare_style(7, 11))
      (one, other) = (Song(lines, apart, style), Song(lines, together, style))
      for at in [1s, 2s] {
        expect (letter, picture(other.render(at))) == (letter, picture(one.render(at)))
      }
    }
  }
}

fn with_glyphs_for_spaces(take font: Font) -> Font {
  var added = font
  for space in white_space { added.add("{space}", drawn(0, 2, 3, ["##", "##"])) }
  added
}

test "a song with any kinds of space matches the plain renderer" (seed: u32, position: u8) {
  scene = scene_from(seed).with_any_spaces(seed)
  var font = scene.typeface.font()
  if seed % 2 == 0 { font = with_glyphs_for_spaces(font) }

  at = scene.moment(position)
  scene.expect_plain(Song(scene.lines, font, scene.style).render(at), at)
}

type Outcome = drawn(Frame) | refused(BadSong)

fn outcome(lines: [Line], font: Font) -> Outcome {
  song = Song(lines, font, bare_style(12, 20)) catch problem { return :refused(problem) }
  :drawn(song.render(1500ms))
}

// Each goes between two letters, and "|" starts a syllable. Among them are a mark, characters that
// have no width, and ones that join up with a space before or after them.
const odd_parts: List<Text> = [
  "",
  " ",
  "o",
  "|",
  "x",
  "\u{301}",
  "\u{200b}",
  "\u{200d}",
  "\u{feff}",
  "\u{600}",
]

test "the kind of space never changes the pictures, or why a song is refused" {
  font = if each(false, true) { with_glyphs_for_spaces(tiny_font()) } else { tiny_font() }
  for before in odd_parts {
    for after in odd_parts {
      for spaces in white_space.map(space => "{space}") + ["\r\n"] {
        typed = "o{before}{spaces}{after}o"
        ordinary = "o{before}{" ".repeat(spaces.char_count())}{after}o"
        expect (typed, outcome(song_of([typed]), font))
          == (typed, outcome(song_of([ordinary]), tiny_font()))
      }
    }
  }
}

test "the highlight goes on from one row to the next" {
  song = Song(song_of(["o |o"]), tiny_font(), bare_style(4, 7))
  expect picture(song.render(1400ms)) == ["###.", "#.#.", "###.", "....", "#--.", "#.-.", "#--."]
}

test "the first page is up before the song, and the last stays after it" {
  song = Song(song_of(["o", "ı"]), tiny_font(), bare_style(4, 3))
  expect picture(song.render(-1s))[0] == "---."
  expect picture(song.render(1499ms))[0] == "###."
  expect picture(song.render(1500ms))[0] == ".-.."
  expect picture(song.render(24h))[0] == ".#.."
}

test "a rendering matches the plain renderer's" (seed: u32, position: u8) {
  scene = scene_from(seed)
  at = scene.moment(position)
  scene.expect_plain(scene.song().render(at), at)
}

test "a song with sections matches the plain renderer" (seed: u32, bits: u8, position: u8) {
  scene = scene_from(seed).with_sections(bits)
  at = scene.moment(position)
  scene.expect_plain(scene.song().render(at), at)
}

test "nothing is drawn in the margin, and no color goes beyond the key" (seed: u32, position: u8) {
  scene = scene_from(seed)
  frame = scene.song().render(scene.moment(position))
  margin = Int(scene.style.margin)
  for at, key in frame.key {
    (x, y) = (at % frame.width, at / frame.width)
    expect key == 0 or (margin <= x < frame.width - margin and margin <= y < frame.height - margin)
    expect frame.color[3 * at..3 * at + 3].all(value => value <= key)
  }
}

test "on a small screen, a song is only refused if it doesn't fit" (
  seed: u32,
  width: u8,
  height: u8,
  position: u8,
) {
  var scene = scene_from(seed)
  scene.style = Style { ..scene.style, width: 12 + width % 24, height: 12 + height % 48 }
  song = scene.song() catch problem {
    expect not scene.has_room() and problem is :word_too_wide(_) | :line_too_tall(_)
    return
  }

  expect scene.has_room()
  at = scene.moment(position)
  scene.expect_plain(song.render(at), at)
}

test "a song that's timed by the phrase matches the plain renderer, if each word fits" (
  seed: u32,
  choice: u8,
) {
  scene = phrased_scene_from(seed).with_any_spaces(seed)
  song = scene.song() catch _ {
    expect not scene.has_room()
    return
  }

  expect scene.has_room()
  parts = with_phrases_parted(scene.lines, scene.typeface, scene.style).flat_map(line => line)
  part = parts[choice % parts.size]
  for at in [(part.start + part.end) / 2, part.end - 1us, part.end] {
    scene.expect_plain(song.render(at), at)
  }
}

// A moment that's drawn at random seldom lands on a page turn, or on a syllable's start or end.
test "it matches the plain renderer on both sides of a moment when something changes" (
  seed: u32,
  choice: u8,
) {
  scene = scene_from(seed)
  song = scene.song()
  syllables = scene.lines.flat_map(line => line)
  (syllable, page) = (syllables[choice % syllables.size], song.pages[choice % song.pages.size])
  moment = [page.shows_from, syllable.start, syllable.end][seed % 3]
  for at in [moment - 1us, moment] { scene.expect_plain(song.render(at), at) }
}

test "each syllable's page is up for as long as it's being sung" (seed: u32) {
  scene = scene_from(seed)
  song = scene.song()
  for number, page in song.pages {
    for sweep in page.sweeps.filter(sweep => sweep.start < sweep.end) {
      expect song.page_at(sweep.start) == number and song.page_at(sweep.end - 1us) == number
    }
  }
}

fn short_song() -> Song {
  Song(song_of(["o"]), tiny_font(), bare_style(4, 3)) catch _ { panic("it fits") }
}

// A constant can't hold a Frozen, so this would stop compiling if a song shared its pages that way.
const built_in = short_song()

test "a song can be prepared as the program is built" {
  expect picture(built_in.render(1s))[0] == "###."
}

// If the work grew with the square of any of these, the test would run out of steps.
test "a song is prepared or refused in good time, whichever part of it is long" {
  var font = tiny_font()
  font.add("z", drawn(0, 1, 0, ["#"]))  // These pile up in one place.
  font.add("\u{304}", drawn(0, 0, 0, ["."]))
  (part, count, fits) = each(
    ("\u{301}", 500_000, false),
    ("\u{304}", 500_000, true),
    (" ", 500_000, true),
    ("o", 200_000, false),
    ("|o", 200_000, false),
    (" |o", 200_000, false),
    (" o", 200_000, false),
    (" o o o |o", 50_000, false),
    ("z", 200_000, true),
    ("|z", 200_000, true),
    ("\no", 200_000, true),
  )

  text = "o" + part.repeat(count)
  song = Song(song_of(text.lines()), font, bare_style(10, 10)) catch _ {
    expect not fits
    return
  }

  expect fits and song.render(0s).key.has(255)
}
