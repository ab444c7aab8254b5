// Sets a line's syllables into words, each measured by itself.
import ./font { Font, Placed }
import ./frame { Rect }
import ./phrase { parts_of, with_ordinary_spaces }
import ./sheet { BadSong, Line, Place, Syllable }
import ./sweep { Sweep }

// `syllable` is a position in the sweeps of its word, or of its page once it's on one.
pub data Tagged { placed: Placed, syllable: Size }

// A word's glyphs and sweeps are measured from where its pen started. `box` holds all of its ink,
// and the pen's path along the baseline. Its syllables are numbered as the caller gave them.
pub data Word {
  first: Place,
  last_syllable: Size = 0,
  box: Rect,
  glyphs: List<Tagged> = [],
  sweeps: List<Sweep> = [],
}

// The words that have been set so far, and where the pen is in the last of them.
data Setting { words: List<Word> = [], is_in_word: Bool = false, pen: Int = 0 }

// A word that's too wide for the room is set again, from the parts of its syllables.
pub fn set_words(line: Line, line_number: Size, font: Font, room: Int) -> List<Word> fails BadSong {
  var whole = Setting {}
  for number, syllable in line {
    whole.add(syllable, Place { line: line_number, syllable: number }, font)
  }

  if whole.words.all(word => word.box.width <= room) { return whole.words }

  var words = List<Word>()
  for word in take whole.words {
    if word.box.width <= room { words.push(word) } else { words.append(word.parted(line, font)) }
  }

  words
}

// Returns the words that this one becomes once its phrases are parted at their spaces.
fn Word.parted(self, line: Line, font: Font) -> List<Word> fails BadSong {
  var setting = Setting {}
  for number in @first.syllable..=@last_syllable {
    place = Place { ..@first, syllable: number }
    for part in parts_of(line[number]) { setting.add(part, place, font) }
  }

  setting.words
}

fn Setting.add(edit self, syllable: Syllable, place: Place, font: Font) fails BadSong {
  text = with_ordinary_spaces(syllable.text)

  // It may have spaces, or only characters that have no width.
  if text.is_blank() {
    if text.has(' ') { @is_in_word = false }
    return
  }

  if text.trim_start() != text { @is_in_word = false }
  shaped = font.set(text.trim()) catch e {
    match e {
      :missing_glyph(letter) => fail BadSong.missing_glyph(place, letter)
      :mark_without_letter => fail BadSong.mark_without_letter(place)
    }
  }

  if not @is_in_word {
    @words.push(Word { first: place, box: Rect { x: 0, y: 0, width: 0, height: 0 } })
    @pen = 0
  }

  edit word = @words[@words.size - 1]
  word.add_syllable(shaped.glyphs.map(glyph => glyph.moved(@pen, 0)), syllable.start, syllable.end)
  word.last_syllable = place.syllable
  @pen += shaped.advance
  word.box = word.box.joined(Rect { x: @pen, y: 0, width: 0, height: 0 })
  @is_in_word = text.trim_end() == text
}

fn Word.add_syllable(edit self, glyphs: [Placed], start: Duration, end: Duration) {
  var ink = glyphs.first()?.box else return
  for placed in glyphs {
    ink = ink.joined(placed.box)
    @glyphs.push(Tagged { placed, syllable: @sweeps.size })
  }

  @sweeps.push(Sweep { start, end, left: ink.x, width: ink.width })
  @box = @box.joined(ink)
}
