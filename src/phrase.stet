// The spaces in a syllable, and how one that's a whole phrase is parted at them.
import unicode
import ./sheet { Syllable }

// Replaces each white space character with an ordinary space. Text goes through this before it's
// set or parted, so it can't matter which kind was typed.
pub fn with_ordinary_spaces(typed: Str) -> Text {
  var text = ""
  for c in typed.chars {
    text.push_char(if c.is_space() { ' ' } else { c })
  }

  text
}

// Parts a syllable wherever it has spaces between its letters, which stay with the part before
// them. The parts share its time by how many letters they have.
pub fn parts_of(phrase: Syllable) -> List<Syllable> {
  spec is_timed = 0s <= phrase.start <= phrase.end

  // The parts take just the phrase's time, in turn.
  claim result.first()?.start == phrase.start and result.last()?.end == phrase.end
  claim every n in 1..result.size { result[n - 1].end == result[n].start }
  claim if is_timed {
    every part in result { part.start <= part.end }
  }

  text = unicode.nfd(with_ordinary_spaces(phrase.text))
  letters = unicode.graphemes(text).list()
  count = letters.count(letter => letter != " ")

  var parts = List<Syllable>(), part = Syllable { ..phrase, text: "" }, sung = 0
  for at, letter in letters {
    // More letters take longer, so the part that's open can't end before it starts.
    invariant if is_timed {
      part.start <= phrase.end
        and part.start.micros() <= phrase.start.micros() + share(sung, count, phrase)
        and every done in parts { done.start <= done.end }
    }

    if letter != " " {
      if sung > 0 and letters[at - 1] == " " {
        turn = time_after(sung, count, phrase)
        parts.push(Syllable { ..part, end: turn })
        part = Syllable { text: "", start: turn, end: phrase.end }
      }

      sung += 1
    }

    part.text.add(letter)
  }

  parts.push(part)
  parts
}

// Returns when this many of a phrase's letters have been sung, rounded down to a microsecond.
fn time_after(sung: Size, count: Size, phrase: Syllable) -> Duration {
  require sung < count

  claim if 0s <= phrase.start <= phrase.end {
    result <= phrase.end and result.micros() == phrase.start.micros() + share(sung, count, phrase)
  }

  micros = (phrase.end - phrase.start).micros().mul_div(sung, count, :floor)
  phrase.start + 1us * (micros else panic("it's less than the whole"))
}

// How many whole microseconds this many of a phrase's letters take.
spec fn share(sung: Int, count: Int, phrase: Syllable) -> Int {
  opaque
  (phrase.end.micros() - phrase.start.micros()) * sung / max(count, 1)
}
