fn timed(start: Duration, end: Duration) -> Syllable { Syllable { text: "o", start, end } }

test "syllables may touch, leave a rest, or take no time" {
  expect check_timings([[timed(0s, 1s), timed(1s, 1s)], [timed(5s, 6s)]]) succeeds
}

test "times that go backward or overlap are refused" {
  expect check_timings([[timed(-1s, 1s)]]) fails :out_of_order(Place { line: 0, syllable: 0 })
  expect check_timings([[timed(2s, 1s)]]) fails :out_of_order(_)
  expect check_timings([[timed(0s, 2s), timed(1s, 3s)]]) fails :out_of_order(Place {
    syllable: 1,
    ..,
  })

  expect check_timings([[timed(0s, 2s)], [timed(1s, 3s)]]) fails :out_of_order(Place {
    line: 1,
    ..,
  })
}

test "a song and its lines can't be empty" {
  expect check_timings([]) fails :no_lines
  expect check_timings([[timed(0s, 1s)], []]) fails :empty_line(1)
}

test "a message counts from 1" {
  problem = BadSong.missing_glyph(Place { line: 2, syllable: 0 }, "ṣ")
  expect "{problem}" == "line 3, syllable 1: the font can't draw \"ṣ\" (U+1E63)"
}

test "each of a letter's code points has at least four digits" {
  expect code_points("x\u{301}\u{1d165}") == "U+0078 U+0301 U+1D165"
}

test "the letter that the font can't draw can be told from its code points alone" (letter: Text) {
  if letter.is_empty() { return }
  (_, listed) = message(:missing_glyph(place, letter)).cut_last('(')
  codes = (listed else "").trim_suffix(")")
    .words()
    .filter_map(word => { (try word.strip_prefix("U+")).parse_digits(16) })

  expect codes.map(code => Int(code)) == letter.char_list().map(c => Int(c))
}

const place = Place { line: 0, syllable: 1 }

fn message(problem: BadSong) -> Text { "{problem}" }

test message {
  :no_lines                   => "the song has no lines"
  :empty_line(0)              => "line 1 has no syllables"
  :out_of_order(place)        => "line 1, syllable 2: its times go backward, or overlap the syllable before"
  :line_takes_no_time(1)      => "line 2 takes no time: it ends when it starts"
  :misplaced_section(0)       => "section 1 has to start at the song's first line"
  :misplaced_section(2)       => "section 3 has to start at a later line of the song than section 2"
  :section_after_last_line(1) => "section 2 starts after the song's last line"
  :mark_without_letter(place) => "line 1, syllable 2: a mark has no letter before it"
  :word_too_wide(place)       => "line 1, syllable 2: its word is too wide for the screen"
  :line_too_tall(4)           => "line 5 is too tall for the screen"
}
