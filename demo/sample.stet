// A font and a short Yoruba praise song, for the demo and the benchmark.
import lyrics { Font, Glyph, Line, Section, Syllable }

// font/make_glyphs.c describes this file.
const glyph_file: [u8] = embed "font/glyphs.bin"

pub fn font() -> Font { font_of(24, glyph => glyph) }

// The same letters at 128 pixels.
pub fn large_font() -> Font { font_of(48, glyph => doubled(glyph)) }

fn font_of(space_width: u16, resized: fn(Glyph) -> Glyph) -> Font {
  var font = Font.new(space_width)
  for (letter, glyph) in glyphs() { font.add(letter, resized(glyph)) }
  font
}

pub fn glyphs() -> List<(Text, Glyph)> {
  var found = List<(Text, Glyph)>(), rest = glyph_file
  while not rest.is_empty() {
    letter = Char.of(rest.load_le16(0)) else panic("glyphs.bin has only characters")
    size = Int(rest[2]) * Int(rest[3])
    found.push(
      (
        "{letter}",
        Glyph {
          width: rest[2],
          height: rest[3],
          left: i8.wrap(rest[4]),
          top: i8.wrap(rest[5]),
          advance: rest[6],
          coverage: copy rest[7..7 + size],
        },
      )
    )

    rest = rest[7 + size..]
  }

  found
}

// Interpolates, and then sharpens, so that an edge is as soft as a rasterizer would have made it.
fn doubled(glyph: Glyph) -> Glyph {
  (width, height) = (2 * Int(glyph.width), 2 * Int(glyph.height))
  var coverage = List<u8>()
  for y in 0..height {
    for x in 0..width {
      (near_x, near_y) = (x / 2, y / 2)
      (far_x, far_y) = (near_x + 2 * (x % 2) - 1, near_y + 2 * (y % 2) - 1)
      sixteenths = 9 * ink(glyph, near_x, near_y)
        + 3 * ink(glyph, far_x, near_y)
        + 3 * ink(glyph, near_x, far_y)
        + ink(glyph, far_x, far_y)
      coverage.push(u8((sixteenths / 8 - 127).clamp(0, 255)))
    }
  }

  Glyph {
    width: u16(width),
    height: u16(height),
    left: 2 * glyph.left,
    top: 2 * glyph.top,
    advance: 2 * glyph.advance,
    coverage,
  }
}

inline fn ink(glyph: Glyph, x: Int, y: Int) -> Int {
  is_inside = 0 <= x < glyph.width and 0 <= y < glyph.height
  if is_inside { glyph.coverage[y * Int(glyph.width) + x] } else { 0 }
}

pub const verse: List<Text> = [
  "Ẹ |jẹ́ |ká |kọ|rin |sí |O|lú|wa",
  "Ọ|lọ́|run |wa |tó|bi |pú|pọ̀",
  "Ì|fẹ́ |Rẹ̀ |dú|ró |tí|tí |lá|é",
  "À|wa |yó|ò |má|a |yìn |Ọ́ |ní |ò|wú|rọ̀ |à|ti |ní |a|lẹ́, |lá|ti |ì|ran |dé |ì|ran",
]

pub const sections: List<Section> = [
  Section { name: "Verse", first_line: 0 },
  Section { name: "Chorus", first_line: 2 },
]

const beat = 400ms

// Gives each syllable a beat and the last of each line three, with a rest of two before each line.
pub fn timed(lines: [Text]) -> List<Line> {
  var song = List<Line>(), time = 0s
  for line in lines {
    time += beat * 2
    texts = line.split('|').list()
    var syllables = List<Syllable>()
    for number, text in texts {
      end = time + if number == texts.size - 1 { beat * 3 } else { beat }
      syllables.push(Syllable { text, start: time, end })
      time = end
    }

    song.push(syllables)
  }

  song
}
