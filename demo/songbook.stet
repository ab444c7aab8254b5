// Makes up songs from Yoruba syllables, for the benchmark. The words mean nothing.
import lyrics { Line, Syllable }
import random

const consonants: List<Text> = [
  "", "", "", "", "b", "d", "f", "g", "gb", "h", "j", "k", "l", "m", "n", "p", "r", "s", "ṣ", "t",
  "w", "y",
]

// Each is on a low, a middle and a high tone.
const vowels: List<Text> = [
  "à", "a", "á", "è", "e", "é", "ẹ̀", "ẹ", "ẹ́", "ì", "i", "í", "ò", "o", "ó", "ọ̀", "ọ", "ọ́", "ù",
  "u", "ú",
]

pub fn songs(count: Size) -> List<List<Line>> {
  var rng = random.new(2027)
  List.filled_by(count, _ => song(edit rng))
}

// Forty lines, of which twelve are a chorus of four that comes three times.
fn song(edit rng: random.Rng) -> List<Line> {
  chorus = List.filled_by(4, _ => line(edit rng))
  var lines = List<Line>(), time = 0s
  for number in 0..40 {
    texts = if number % 14 >= 8 and number % 14 < 12 {
      chorus[number % 14 - 8]
    } else {
      line(edit rng)
    }

    time += 800ms
    var syllables = List<Syllable>()
    for text in texts {
      end = time + 1ms * (300 + rng.below(201))
      syllables.push(Syllable { text, start: time, end })
      time = end
    }

    lines.push(syllables)
  }

  lines
}

// Six to 26 syllables, in words of one to four.
fn line(edit rng: random.Rng) -> List<Text> {
  var texts = List<Text>(), left_in_word = 0
  for number in 0..6 + rng.below(21) {
    if left_in_word == 0 { left_in_word = 1 + rng.below(2) + rng.below(3) }
    left_in_word -= 1

    var text = copy consonants[rng.below(consonants.size)]
    if number == 0 {
      text = text.first_bytes(1).upper_ascii() + text[text.first_bytes(1).size..]
    }

    text.add(vowels[rng.below(vowels.size)])
    if rng.below(10) == 0 { text.add("n") }
    if left_in_word == 0 { text.add(" ") }
    texts.push(text)
  }

  texts
}
