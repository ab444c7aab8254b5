// Syllables that are whole phrases, and how they're parted if they're too wide.
import lyrics { Line, Player, Rect, Song, Style, Syllable }
import ../demo/sample
import ./helpers { refusal, sung }

const phrase = "Awa yoo maa yin O ni owuro ati ni ale, lati iran de iran"

const narrow = Style { width: 500 }

// A syllable for each word, all of which light at this moment.
fn at_once(words: Str, at: Duration) -> Line { words.words().map(word => sung("{word} ", at, at)) }

test "a phrase that's too wide is drawn and lit as its words would be, timed by their letters" {
  var words = List<Syllable>(), start = 1s
  for word in phrase.words() {
    words.push(sung("{word} ", start, start + 200ms * word.size))
    start += 200ms * word.size
  }

  expect words.size == 14 and start == 9.6s
  var whole = Player(Song([[sung(phrase, 1s, 9.6s)]], sample.font()))
  var by_word = Player(Song([words], sample.font()))
  for word in words {
    for at in [word.start, word.start + 130ms, word.end - 1us, word.end] {
      whole.cue(:jump(at))
      by_word.cue(:jump(at))
      expect whole.frame == by_word.frame
    }
  }
}

test "that phrase's second row starts with ati, and at 6 s it's lit up to ale" {
  rows: List<Line> = [
    [sung("Awa ", 0s, 1s)] + at_once("yoo maa yin O ni owuro", 1s),
    at_once("ati ni", 1s) + at_once("ale, lati iran de iran", 1h),
  ]

  expect Song([[sung(phrase, 1s, 9.6s)]], sample.font()).render(6s)
    == Song(rows, sample.font()).render(6s)
}

test "a letter with its marks counts as one, and spaces don't count, however they're typed" {
  word = each("Ọlọ́run", "O\u{323}lo\u{323}\u{301}run")
  space = each(" ", "\u{a0}", "  ")
  whole = Song([[sung("{word}{space}mi", 0s, 8s)]], sample.font(), narrow)
  two_rows = Song([[sung("Ọlọ́run ", 0s, 6s)], [sung("mi", 6s, 8s)]], sample.font(), narrow)
  for at in [0s, 3s, 6s - 1us, 6s, 7s, 8s] { expect whole.render(at) == two_rows.render(at) }
}

test "a phrase that fits is never parted" {
  // The highlight crosses all of its ink at one pace, so it's halfway at 4 s.
  song = Song([[sung("Ọlọ́run mi", 0s, 8s)]], sample.font())
  var player = Player(song)
  _ = player.take_changed()
  player.advance(4s)
  expect player.take_changed() == Rect { x: 778, y: 921, width: 178, height: 74 }

  parted = Song([[sung("Ọlọ́run ", 0s, 6s), sung("mi", 6s, 8s)]], sample.font())
  expect song.render(4s) != parted.render(4s)
}

test "a word that's still too wide is refused, by the number of the syllable that was given" {
  expect refusal([[sung("Ọlọ́run mi ", 0s, 1s), sung("ni Olodumare", 1s, 2s)]], narrow)
    == "line 1, syllable 2: its word is too wide for the screen"
}

test "a phrase that's parted can still be too tall" {
  lines: List<Line> = [[sung(phrase, 1s, 9.6s)]]
  expect refusal(lines, narrow) is none
  expect refusal(lines, Style { ..narrow, height: 400 }) == "line 1 is too tall for the screen"
}
