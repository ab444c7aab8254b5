// A font and a short Yoruba praise song, for the demo and the benchmark.
import lyrics { Font, Glyph, Line, Syllable }

// font/make_glyphs.c describes this file.
const glyphs: [u8] = embed "font/glyphs.bin"

pub fn font() -> Font {
  var font = Font.new(space_width: 24), rest = glyphs
  while not rest.is_empty() {
    letter = Char.of(rest.load_le16(0)) else panic("glyphs.bin has only characters")
    size = Int(rest[2]) * Int(rest[3])
    font.add("{letter}", Glyph {
      width: rest[2],
      height: rest[3],
      left: i8.wrap(rest[4]),
      top: i8.wrap(rest[5]),
      advance: rest[6],
      coverage: copy rest[7..7 + size],
    })

    rest = rest[7 + size..]
  }

  font
}

pub const verse: List<Text> = [
  "Ẹ |jẹ́ |ká |kọ|rin |sí |O|lú|wa",
  "Ọ|lọ́|run |wa |tó|bi |pú|pọ̀",
  "Ì|fẹ́ |Rẹ̀ |dú|ró |tí|tí |lá|é",
  "À|wa |yó|ò |má|a |yìn |Ọ́ |ní |ò|wú|rọ̀ |à|ti |ní |a|lẹ́, |lá|ti |ì|ran |dé |ì|ran",
]

const beat = 400ms

// Gives each syllable a beat and the last of each line three, with a rest of two before each line.
pub fn timed(lines: [Text]) -> List<Line> {
  var song = List<Line>(), time = 0s
  for line in lines {
    time += beat * 2
    texts = line.split('|').list()
    var syllables = List<Syllable>()
    for number, text in texts {
      end = time + if number == texts.size - 1 { beat * 3 } else { beat }
      syllables.push(Syllable { text, start: time, end })
      time = end
    }

    song.push(syllables)
  }

  song
}
