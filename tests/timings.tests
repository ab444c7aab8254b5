// Lines that take no time, or hardly any.
import lyrics { Line, Player, Song, Style }
import ../demo/sample
import ../src/samples { song_of }
import ./helpers { refusal, sung }

const line_by_line = Style { lines_per_page: 1 }

test "a line that takes no time is refused, even if it's blank or a rest follows" {
  (text, next_start) = (each("Amin", " ", ""), each(1s, 2s))
  lines: List<Line> = [[sung("Ope", 0s, 1s)], [sung(text, 1s, 1s)], [sung("Oluwa", next_start, 3s)]]
  expect refusal(lines, line_by_line) == "line 2 takes no time: it ends when it starts"
}

test "a song whose timings were all left at 0 is refused at its first line" {
  line = List.filled(each(1, 2), sung("Amin", 0s, 0s))
  expect refusal(List.filled(5, line)) == "line 1 takes no time: it ends when it starts"
}

test "a line that takes a microsecond is shown after a jump to it" {
  lines: List<Line> = [
    [sung("Ope", 0s, 1s)],
    [sung("A", 1s, 1s), sung("min", 1s, 1s + 1us)],
    [sung("Oluwa", 1s + 1us, 3s)],
  ]

  var player = Player(Song(lines, sample.font(), line_by_line))
  player.cue(:jump_to_line(1))
  expect player.position() == 1s and player.line() == 1

  // In this one, "A" ends and "min" starts at 3 s.
  unhurried = Song(song_of(["Ope", "A|min", "Oluwa"]), sample.font(), line_by_line)
  expect player.frame == unhurried.render(3s)
  expect player.frame != unhurried.render(2s) and player.frame != unhurried.render(4s)
}
