// A song's sections: their pages, which are refused, and jumps to them.
import lyrics { Section, Song }
import ../demo/sample
import ../src/samples { sections_at }
import ./helpers { player_at, praise, praise_song, refusal, screen_of, verse_and_chorus }

test "a section starts a new page" {
  expect praise_song().render(9s) == screen_of(praise[2..3], 9s)
  expect praise_song().render(10s) == screen_of(praise[3..5], 10s)
  expect Song(praise, sample.font()).render(9s) == screen_of(praise[2..4], 9s)
}

test "a song has the sections that it was given, or else one with no name" {
  expect praise_song().sections == verse_and_chorus
  expect Song(praise, sample.font()).sections == [Section { name: "", first_line: 0 }]
}

fn refusal_of_sections(first_lines: List<Int>) -> Text? {
  refusal(praise, sections: sections_at(first_lines))
}

test refusal_of_sections {
  [0, 4]          => none
  [0, 1, 2, 3, 4] => none
  [1]             => "section 1 has to start at the song's first line"
  [5]             => "section 1 has to start at the song's first line"
  [-1, 0]         => "section 1 has to start at the song's first line"
  [0, -1]         => "section 2 has to start at a later line of the song than section 1"
  [0, 3, 3]       => "section 3 has to start at a later line of the song than section 2"
  [0, 3, 2, 9]    => "section 3 has to start at a later line of the song than section 2"
  [0, 5]          => "section 2 starts after the song's last line"
  [0, 3, 9]       => "section 3 starts after the song's last line"
}

test "a jump to a section lands on its first line" {
  var player = player_at(9s)
  expect player.section() == 0 and player.frame == screen_of(praise[2..3], 9s)

  player.cue(:jump_to_section(1))
  expect player.position() == 10s and player.section() == 1
  expect player.frame == screen_of(praise[3..5], 10s)
}

test "the current section is the one that has the current line" {
  (position, section) = each((-1h, 0), (10s - 1us, 0), (10s, 1), (1h, 1))
  expect player_at(position).section() == section
}
