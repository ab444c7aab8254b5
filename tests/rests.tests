// What cues mean in a long rest, or with none. These are the limits on timing in README.md.
import lyrics { Line, Plan, Player, Song }
import ../demo/sample
import ../src/samples { sections_at }
import ./helpers { place, sung, without_rests }

// An instrumental break of 40 s comes before the last line.
const with_break: List<Line> = [
  [sung("Ope", 1s, 3s)],
  [sung("Iyin", 4s, 6s)],
  [sung("Ogo", 46s, 48s)],
]

fn player_of(lines: [Line], first_lines: [Int], position: Duration) -> Player {
  var player = Player(Song(lines, sample.font(), sections: sections_at(first_lines)))
  player.cue(:jump(position))
  player
}

test "a loop waits out a whole break, and the last line copies one from before it" {
  var player = player_of(with_break, [0, 2], 1s)
  player.cue(:plan(:section, :over_and_over))
  player.advance(25s)
  expect place(player) == (1s, 20s)

  player.cue(:jump(46s))
  player.cue(:plan(:line, :over_and_over))
  player.advance(22s)
  expect place(player) == (46s, 20s)
}

test "a break that's a blank line, in a section of its own, holds up neither loop" {
  var lines = copy with_break
  lines.insert(2, [sung(" ", 7s, 45s)])
  var player = player_of(lines, [0, 2, 3], 20s)
  expect player.frame.color.all(byte => byte == 0) and player.frame.key.all(byte => byte == 0)

  player.cue(:jump(1s))
  player.cue(:plan(:section, :over_and_over))
  player.advance(5.5s)
  expect place(player) == (1s, 500ms)

  player.cue(:jump(46s))
  player.cue(:plan(:line, :over_and_over))
  player.advance(2.5s)
  expect place(player) == (46s, 500ms)
}

test "until the next line begins, a cue means the line last sung, though the page has turned" {
  var player = player_of(with_break, [0, 2], 45s)
  expect player.frame == player.song.render(46s) and player.line() == 1 and player.section() == 0
  player.cue(:repeat_line)
  expect player.position() == 4s

  player.cue(:jump(45s))
  player.cue(:plan(:section, :again))
  expect place(player) == (1s, 1s) and player.plan() is none
}

test "with no rest between lines, a cue that's a frame late means the next line" {
  var player = player_of(without_rests, [0, 2], 4.98s)
  player.cue(:repeat_line)
  expect player.position() == 3s

  player.cue(:jump(5.02s))
  player.cue(:repeat_line)
  expect player.position() == 5s

  player.cue(:jump(5.02s))
  player.cue(:plan(:section, :again))
  expect player.plan() == Plan { follows: 3, goes_to: 2 }
}

test "a loop can be cued up in the count-in, and planning the line again ends it" {
  var player = player_of(with_break, [0, 2], -2s)
  player.cue(:plan(:section, :over_and_over))
  player.cue(:hold)
  player.cue(:repeat_line)
  expect player.position() == 1s and player.is_held()
  expect player.plan() == Plan { follows: 1, goes_to: 0, loops: true }

  player.cue(:plan(:line, :again))
  player.cue(:resume)
  player.advance(6s)
  expect player.position() == 4s and player.plan() is none
}
