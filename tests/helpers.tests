// What the tests in this folder share. They check what a caller sees, in the demo's font and the
// default style unless they say otherwise.
import lyrics { Frame, Line, Player, Section, Song, Style, Syllable }
import ../demo/sample

pub fn sung(text: Str, start: Duration, end: Duration) -> Syllable { Syllable { text, start, end } }

// Returns the message that a song is refused with, or none if it's accepted.
pub fn refusal(lines: [Line], style: Style = Style {}, sections: [Section] = []) -> Text? {
  _ = Song(lines, sample.font(), style, sections) catch problem { return "{problem}" }
  none
}

pub const without_rests: List<Line> = [
  [sung("Ope", 1s, 3s)],
  [sung("Iyin", 3s, 5s)],
  [sung("Ogo", 5s, 7s)],
  [sung("Amin", 7s, 9s)],
]

pub const praise: List<Line> = [
  [sung("Ope", 1s, 3s)],
  [sung("Iyin", 4s, 6s)],
  [sung("Ogo", 8s, 10s)],
  [sung("Oluwa", 10s, 12s)],
  [sung("Amin", 13s, 16s)],
]

pub const verse_and_chorus: List<Section> = [
  Section { name: "Verse", first_line: 0 },
  Section { name: "Chorus", first_line: 3 },
]

pub fn praise_song() -> Song { Song(praise, sample.font(), sections: verse_and_chorus) }

pub fn player_at(position: Duration) -> Player {
  var player = Player(praise_song())
  player.cue(:jump(position))
  player
}

// The position, and what's left of the wait.
pub fn place(player: Player) -> (Duration, Duration) { (player.position(), player.wait()) }

// What the screen shows if it has just these lines. Its rows are as tall as the whole song's, since
// a last page has all of the song's letters.
pub fn screen_of(lines: [Line], at: Duration) -> Frame {
  others: List<Line> = [[sung("Ope Iyin Ogo Oluwa Amin", 1h, 2h)]]
  Song(lines + others, sample.font(), Style { lines_per_page: lines.size }).render(at)
}
