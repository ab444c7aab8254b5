// What a caller sees, in the demo's font and the default style.
import ./demo/sample
import ./src/samples { drawn, sections_at, song_of }

fn sung(text: Str, start: Duration, end: Duration) -> Syllable { Syllable { text, start, end } }

fn halfway_through_mi(line: Str, font: Font) -> Frame { Song(song_of([line]), font).render(1500ms) }

test "a pasted space at either end of a syllable ends the word, as an ordinary one does" {
  space = each("\u{a0}", "\u{202f}", "\u{3000}", "\u{2028}")
  line = each("wa{space}|mi", "wa|{space}mi")
  expect halfway_through_mi(line, sample.font()) == halfway_through_mi("wa |mi", sample.font())
}

test "a font's glyph for a space is never used" {
  var font = sample.font()
  font.add("\u{a0}", drawn(0, 2, 9, ["###", "###"]))
  line = each("wa\u{a0}|mi", "wa|\u{a0}mi")
  expect halfway_through_mi(line, font) == halfway_through_mi("wa |mi", sample.font())
}

test "a tab between a syllable's letters is drawn as a space" {
  with_tab = Song([[sung("wa\tmi", 0s, 2s)]], sample.font())
  with_space = Song([[sung("wa mi", 0s, 2s)]], sample.font())
  expect with_tab.render(1500ms) == with_space.render(1500ms)
}

fn refusal(lines: [Line], style: Style = Style {}) -> Text? {
  _ = Song(lines, sample.font(), style) catch problem { return "{problem}" }
  none
}

test "the message for a letter that can't be seen says which it is" {
  expect refusal(song_of(["\u{feff}wa|mi"]))
    == "line 1, syllable 1: the font can't draw \"\u{feff}\" (U+FEFF)"
}

const phrase = "Awa yoo maa yin O ni owuro ati ni ale, lati iran de iran"

test "a phrase that's too wide is drawn and lit as its words would be, timed by their letters" {
  var words = List<Syllable>(), start = 1s
  for word in phrase.words() {
    words.push(sung("{word} ", start, start + 200ms * word.size))
    start += 200ms * word.size
  }

  expect words.size == 14 and start == 9.6s
  var whole = Player(Song([[sung(phrase, 1s, 9.6s)]], sample.font()))
  var by_word = Player(Song([words], sample.font()))
  for word in words {
    for at in [word.start, word.start + 130ms, word.end - 1us, word.end] {
      whole.cue(:jump(at))
      by_word.cue(:jump(at))
      expect whole.frame == by_word.frame
    }
  }
}

test "that phrase's second row starts with ati, and at 6 s it's lit up to ale" {
  rows: List<Line> = [
    [sung("Awa ", 0s, 1s)] + at_once("yoo maa yin O ni owuro", 1s),
    at_once("ati ni", 1s) + at_once("ale, lati iran de iran", 1h),
  ]

  expect Song([[sung(phrase, 1s, 9.6s)]], sample.font()).render(6s)
    == Song(rows, sample.font()).render(6s)
}

// A syllable for each word, all of which light at this moment.
fn at_once(words: Str, at: Duration) -> Line { words.words().map(word => sung("{word} ", at, at)) }

const narrow = Style { width: 500 }

test "a letter with its marks counts as one, and spaces don't count, however they're typed" {
  word = each("Ọlọ́run", "O\u{323}lo\u{323}\u{301}run")
  space = each(" ", "\u{a0}", "  ")
  whole = Song([[sung("{word}{space}mi", 0s, 8s)]], sample.font(), narrow)
  two_rows = Song([[sung("Ọlọ́run ", 0s, 6s)], [sung("mi", 6s, 8s)]], sample.font(), narrow)
  for at in [0s, 3s, 6s - 1us, 6s, 7s, 8s] { expect whole.render(at) == two_rows.render(at) }
}

test "a phrase that fits is never parted" {
  // The highlight crosses all of its ink at one pace, so it's halfway at 4 s.
  song = Song([[sung("Ọlọ́run mi", 0s, 8s)]], sample.font())
  var player = Player(song)
  _ = player.take_changed()
  player.advance(4s)
  expect player.take_changed() == Rect { x: 778, y: 921, width: 178, height: 74 }

  parted = Song([[sung("Ọlọ́run ", 0s, 6s), sung("mi", 6s, 8s)]], sample.font())
  expect song.render(4s) != parted.render(4s)
}

test "a word that's still too wide is refused, by the number of the syllable that was given" {
  expect refusal([[sung("Ọlọ́run mi ", 0s, 1s), sung("ni Olodumare", 1s, 2s)]], narrow)
    == "line 1, syllable 2: its word is too wide for the screen"
}

const line_by_line = Style { lines_per_page: 1 }

test "a line that takes no time is refused, even if it's blank or a rest follows" {
  (text, next_start) = (each("Amin", " ", ""), each(1s, 2s))
  lines: List<Line> = [[sung("Ope", 0s, 1s)], [sung(text, 1s, 1s)], [sung("Oluwa", next_start, 3s)]]
  expect refusal(lines, line_by_line) == "line 2 takes no time: it ends when it starts"
}

test "a song whose timings were all left at 0 is refused at its first line" {
  line = List.filled(each(1, 2), sung("Amin", 0s, 0s))
  expect refusal(List.filled(5, line)) == "line 1 takes no time: it ends when it starts"
}

test "a line that takes a microsecond is shown after a jump to it" {
  lines: List<Line> = [
    [sung("Ope", 0s, 1s)],
    [sung("A", 1s, 1s), sung("min", 1s, 1s + 1us)],
    [sung("Oluwa", 1s + 1us, 3s)],
  ]

  var player = Player(Song(lines, sample.font(), line_by_line))
  player.cue(:jump_to_line(1))
  expect player.position() == 1s and player.line() == 1

  // In this one, "A" ends and "min" starts at 3 s.
  unhurried = Song(song_of(["Ope", "A|min", "Oluwa"]), sample.font(), line_by_line)
  expect player.frame == unhurried.render(3s)
  expect player.frame != unhurried.render(2s) and player.frame != unhurried.render(4s)
}

test "a clock that steps back counts as no time, and later frames count in full" {
  var player = Player(Song(song_of(["wa"]), sample.font()))
  player.advance(500ms)
  _ = player.take_changed()
  player.advance(-1ms)
  expect player.position() == 500ms and player.take_changed() is none
  expect player.frame == player.song.render(500ms)

  player.advance(20ms)
  expect player.position() == 520ms

  player.cue(:hold)
  player.advance(Duration.from_ms(Int.min_value()))
  expect player.is_held() and player.position() == 520ms
}

const praise: List<Line> = [
  [sung("Ope", 1s, 3s)],
  [sung("Iyin", 4s, 6s)],
  [sung("Ogo", 8s, 10s)],
  [sung("Oluwa", 10s, 12s)],
  [sung("Amin", 13s, 16s)],
]

const verse_and_chorus: List<Section> = [
  Section { name: "Verse", first_line: 0 },
  Section { name: "Chorus", first_line: 3 },
]

fn praise_song() -> Song { Song(praise, sample.font(), sections: verse_and_chorus) }

// What the screen shows if it has just these lines. Its rows are as tall as the whole song's, since
// a last page has all of the song's letters.
fn screen_of(lines: [Line], at: Duration) -> Frame {
  others: List<Line> = [[sung("Ope Iyin Ogo Oluwa Amin", 1h, 2h)]]
  Song(lines + others, sample.font(), Style { lines_per_page: lines.size }).render(at)
}

test "a section starts a new page" {
  expect praise_song().render(9s) == screen_of(praise[2..3], 9s)
  expect praise_song().render(10s) == screen_of(praise[3..5], 10s)
  expect Song(praise, sample.font()).render(9s) == screen_of(praise[2..4], 9s)
}

test "a song has the sections that it was given, or else one with no name" {
  expect praise_song().sections == verse_and_chorus
  expect Song(praise, sample.font()).sections == [Section { name: "", first_line: 0 }]
}

fn section_at_fault(first_lines: List<Int>) -> Int? {
  _ = Song(praise, sample.font(), sections: sections_at(first_lines)) catch problem {
    if problem is :misplaced_section(section) | :section_after_last_line(section) { return section }
    panic("only the sections are wrong")
  }

  none
}

test section_at_fault {
  [1]             => 0
  [0, 3, 3]       => 2
  [0, 5]          => 1
  [-1, 0]         => 0
  [0, 3, 2, 9]    => 2
  [0, 1, 2, 3, 4] => none
}

fn refusal_of_sections(first_lines: List<Int>) -> Text? {
  _ = Song(praise, sample.font(), sections: sections_at(first_lines)) catch problem {
    return "{problem}"
  }

  none
}

test refusal_of_sections {
  [0, 5]    => "section 2 starts after the song's last line"
  [0, 3, 9] => "section 3 starts after the song's last line"
  [0, 4]    => none
  [0, 3, 3] => "section 3 has to start at a later line of the song than section 2"
  [0, -1]   => "section 2 has to start at a later line of the song than section 1"
  [5]       => "section 1 has to start at the song's first line"
}

fn player_at(position: Duration) -> Player {
  var player = Player(praise_song())
  player.cue(:jump(position))
  player
}

test "a jump to a section lands on its first line" {
  var player = player_at(9s)
  expect player.section() == 0 and player.frame == screen_of(praise[2..3], 9s)

  player.cue(:jump_to_section(1))
  expect player.position() == 10s and player.section() == 1
  expect player.frame == screen_of(praise[3..5], 10s)
}

test "the current section is the one that has the current line" {
  (position, section) = each((-1h, 0), (10s - 1us, 0), (10s, 1), (1h, 1))
  expect player_at(position).section() == section
}

// The position, and what's left of the wait.
fn place(player: Player) -> (Duration, Duration) { (player.position(), player.wait()) }

test "a line that's planned again comes in on the beat, and the next page never comes up" {
  var player = player_at(5s)
  player.cue(:plan(:line, :again))
  player.advance(1.999999s)
  expect place(player) == (6.999999s, 0s) and player.plan() == Plan { follows: 1, goes_to: 1 }
  expect player.frame == screen_of(praise[..2], 6s)

  player.advance(1us)
  expect place(player) == (4s, 1s) and player.plan() is none
  expect player.frame == screen_of(praise[..2], 4s)

  player.advance(1.5s)
  expect place(player) == (4.5s, 0s)
  player.advance(4s)
  expect place(player) == (8.5s, 0s)
}

test "a late plan takes effect at once, and a hold stops its wait" {
  var player = player_at(7.6s)
  player.cue(:plan(:line, :again))
  expect place(player) == (4s, 400ms) and player.frame == screen_of(praise[..2], 4s)

  player.cue(:hold)
  player.advance(5s)
  expect place(player) == (4s, 400ms)

  player.cue(:resume)
  player.advance(1s)
  expect place(player) == (4.6s, 0s)
}

test "a plan is late from the halfway moment on, even in a hold, which it doesn't end" {
  (position, expected) = each((7s - 1us, (7s - 1us, 0s)), (7s, (4s, 1s)), (20s, (13s, 0s)))
  is_held = each(false, true)
  var player = player_at(position)
  if is_held { player.cue(:hold) }
  player.cue(:plan(:line, :again))
  expect place(player) == expected and player.is_held() == is_held
}

test "a section can be planned again, once" {
  var player = player_at(2s)
  player.cue(:plan(:section, :again))
  expect player.plan() == Plan { follows: 2, goes_to: 0 }
  player.advance(8s)
  expect place(player) == (1s, 0s) and player.plan() is none
  player.advance(9s)
  expect player.section() == 1
}

test "cancelling or replacing a plan keeps the wait, and any jump drops both" {
  var player = player_at(7.6s)
  player.cue(:plan(:line, :again))
  player.cue(:plan(:line, :again))
  player.cue(:plan(:section, :section(1)))
  expect place(player) == (4s, 400ms) and player.plan() == Plan { follows: 2, goes_to: 3 }

  (cue, expected) = each(
    (Cue.cancel_plan, (4s, 400ms)),
    (Cue.jump(4s), (4s, 0s)),
    (Cue.jump_to_line(2), (8s, 0s)),
    (Cue.jump_to_section(0), (1s, 0s)),
    (Cue.repeat_line, (4s, 0s)),
  )

  player.cue(cue)
  expect place(player) == expected and player.plan() is none
}

test "a line with no rest after it loops until that's cancelled" {
  var player = player_at(9s)
  player.cue(:plan(:line, :over_and_over))
  player.advance(1s)
  expect place(player) == (8s, 0s) and player.line() == 2
  player.advance(4.5s)
  expect place(player) == (8.5s, 0s)

  player.cue(:cancel_plan)
  player.advance(2s)
  expect place(player) == (10.5s, 0s)
}

test "the last section loops the same in one step, in many frames, or for years" {
  (frames, frame_time) = each((1, 5.75s), (575, 10ms), (1, 700_000_005.75s))
  var player = player_at(11s)
  player.cue(:plan(:section, :over_and_over))
  for _ in 0..frames { player.advance(frame_time) }
  expect place(player) == (10s, 250ms)
  expect player.plan() == Plan { follows: 4, goes_to: 3, loops: true }
  expect player.frame == screen_of(praise[3..], 10s)
}

test "a new plan replaces a loop" {
  var player = player_at(2s)
  player.cue(:plan(:section, :over_and_over))
  player.cue(:plan(:line, :section(1)))
  player.advance(2.25s)
  expect place(player) == (10.25s, 0s) and player.section() == 1 and player.plan() is none
}

test "during a wait, the planned line is the current one, and can be looped" {
  var player = player_at(11s)
  player.cue(:plan(:section, :section(0)))
  player.advance(5.5s)
  expect place(player) == (1s, 500ms) and player.line() == 0

  player.cue(:plan(:line, :over_and_over))
  expect place(player) == (1s, 500ms)
  player.advance(3s)
  expect place(player) == (1s, 500ms)

  player.cue(:cancel_plan)
  player.advance(4s)
  expect place(player) == (4.5s, 0s)
}

test "a cue that fails leaves a loop alone, and a jump drops it" {
  var player = player_at(5s)
  player.cue(:plan(:section, :over_and_over))
  expect player.cue(:plan(each(:line, :section), :section(2))) fails NoSuchSection { section: 2 }
  expect player.cue(:jump_to_section(-1)) fails NoSuchSection { section: -1 }
  expect player.cue(:jump_to_line(9)) fails NoSuchLine { line: 9 }
  player.advance(6s)
  expect place(player) == (2s, 0s)

  player.cue(:jump(5s))
  expect player.plan() is none
  player.advance(6s)
  expect place(player) == (11s, 0s)
}

test "a repeat keeps the chorus's loop, so the screen doesn't run on into the verse" {
  lines: List<Line> = [
    [sung("Ope", 1s, 3s)],
    [sung("Iyin", 3s, 5s)],
    [sung("Ogo", 5s, 7s)],
    [sung("Amin", 7s, 9s)],
  ]

  var player = Player(Song(lines, sample.font(), sections: sections_at([0, 2])))
  player.cue(:jump(1s))
  player.cue(:plan(:section, :over_and_over))
  player.advance(1s)
  player.cue(:repeat_line)
  expect player.position() == 1s and player.plan() == Plan { follows: 1, goes_to: 0, loops: true }

  player.advance(7s)
  expect player.position() == 4s and player.line() == 1
}

test "a repeat in a loop drops the wait, and the loop goes on until a jump" {
  chorus = Plan { follows: 4, goes_to: 3, loops: true }
  var player = player_at(11s)
  player.cue(:plan(:section, :over_and_over))
  player.advance(5.75s)
  expect place(player) == (10s, 250ms)
  player.cue(:repeat_line)
  expect place(player) == (10s, 0s) and player.plan() == chorus

  player.advance(4s)
  player.cue(:repeat_line)
  expect place(player) == (13s, 0s) and player.plan() == chorus
  player.advance(3.75s)
  expect place(player) == (10s, 250ms)

  player.cue(:jump_to_line(4))
  expect player.plan() is none
}

test "a repeat keeps a line's loop, and drops a plan that isn't a loop" {
  (sequel, kept) = each<(Sequel, Plan?)>(
    (Sequel.over_and_over, Plan { follows: 1, goes_to: 1, loops: true }),
    (Sequel.again, none),
    (Sequel.section(1), none),
  )

  var player = player_at(5s)
  player.cue(:plan(:line, sequel))
  player.cue(:repeat_line)
  expect place(player) == (4s, 0s) and player.plan() == kept
}

test "a loop that's made late takes effect at once, and stays" {
  var player = player_at(7.6s)
  player.cue(:plan(:line, :over_and_over))
  expect place(player) == (4s, 400ms)
  player.advance(3.4s)
  expect place(player) == (4s, 1s) and player.plan() == Plan { follows: 1, goes_to: 1, loops: true }
}

test "inside a looped section, a page turns when it always does" {
  var player = player_at(5s)
  player.cue(:plan(:section, :over_and_over))
  player.advance(2.5s)
  expect player.line() == 1 and player.frame == screen_of(praise[2..3], 7.5s)

  player.cue(:plan(:line, :again))
  expect place(player) == (4s, 500ms)
}

test "time counts at the pace, and setting that moves nothing" {
  var player = Player(praise_song())
  expect player.pace() == 100
  player.cue(:set_pace(150))
  player.advance(2s)
  expect player.position() == 3s

  _ = player.take_changed()
  player.cue(:set_pace(50))
  expect player.position() == 3s and player.frame == player.song.render(3s)
  expect player.pace() == 50 and player.take_changed() is none
  player.advance(3s)
  expect player.position() == 4.5s
}

test "the highlight keeps up with a leader who sings 10% faster" {
  var player = player_at(4s)
  player.cue(:set_pace(110))
  for _ in 0..50 { player.advance(20ms) }
  expect player.position() == 5.1s and player.frame == player.song.render(5.1s)
}

test "at any pace, a hold stops everything and a negative time counts as none" {
  var player = player_at(5s)
  player.cue(:hold)
  player.cue(:set_pace(200))
  player.advance(3s)
  expect player.position() == 5s and player.is_held()

  player.cue(:resume)
  player.advance(500ms)
  expect player.position() == 6s
  player.advance(-1s)
  expect player.position() == 6s
}

test "a wait goes by at the pace, and what's left of it is in the song's own time" {
  var player = player_at(5s)
  player.cue(:plan(:line, :again))
  player.cue(:set_pace(200))
  player.advance(1s)
  expect place(player) == (4s, 1s) and player.plan() is none
  player.advance(250ms)
  expect place(player) == (4s, 500ms)

  player.cue(:set_pace(50))
  expect place(player) == (4s, 500ms)
  player.advance(2s)
  expect place(player) == (4.5s, 0s)
}

test "the pace stays through a jump, a plan and the laps of a loop" {
  var player = Player(praise_song())
  player.cue(:set_pace(125))
  player.cue(:jump_to_section(1))
  player.cue(:plan(:section, :over_and_over))
  expect player.pace() == 125
  player.advance(5.4s)
  expect place(player) == (10s, 250ms)
  player.advance(5.6s)
  expect place(player) == (10s, 250ms) and player.pace() == 125
}

test "a pace that's out of range fails, and the old one stays through a repeat" {
  var player = Player(praise_song())
  player.cue(:set_pace(80))
  for pace in [49, 201, 0, -100, 256 + 100, Int.min_value(), Int.max_value()] {
    expect player.cue(:set_pace(pace)) fails PaceOutOfRange { .. }
    expect player.pace() == 80
  }

  player.cue(:jump(8s))
  player.advance(1s)
  expect player.position() == 8.8s
  player.cue(:repeat_line)
  player.advance(500ms)
  expect player.position() == 8.4s
}

test "the message for a pace that's out of range gives the range" {
  var player = Player(praise_song())
  player.cue(:set_pace(201)) catch problem {
    expect "{problem}" == "the pace has to be from 50 to 200 percent, not 201"
  }

  expect player.pace() == 100
}

test "no part of a microsecond is lost, even if the pace is set again for every frame" {
  var player = player_at(4s)
  for _ in 0..100 {
    player.cue(:set_pace(107))
    player.advance(16_667us)
  }

  expect player.position() == 4s + 1_783_369us
}

test "a jump drops a part of a microsecond, and other cues keep it" {
  (cue, expected) = each(
    (Cue.jump(4s), 4s),
    (Cue.repeat_line, 4s),
    (Cue.hold, 4s + 1us),
    (Cue.set_pace(51), 4s + 1us),
    (Cue.plan(:line, :again), 4s + 1us),
  )

  var player = player_at(4s)
  player.cue(:set_pace(50))
  player.advance(1us)
  player.cue(cue)
  player.cue(:resume)
  player.advance(1us)
  expect player.position() == expected
}
