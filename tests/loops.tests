// Lines and sections that loop, and what other cues do to a loop.
import lyrics { NoSuchLine, NoSuchSection, Plan, Player, Sequel, Song }
import ../demo/sample
import ../src/samples { sections_at }
import ./helpers { place, player_at, praise, screen_of, without_rests }

test "a line with no rest after it loops until that's cancelled" {
  var player = player_at(9s)
  player.cue(:plan(:line, :over_and_over))
  player.advance(1s)
  expect place(player) == (8s, 0s) and player.line() == 2
  player.advance(4.5s)
  expect place(player) == (8.5s, 0s)

  player.cue(:cancel_plan)
  player.advance(2s)
  expect place(player) == (10.5s, 0s)
}

test "the last section loops the same in one step, in many frames, or for years" {
  (frames, frame_time) = each((1, 5.75s), (575, 10ms), (1, 700_000_005.75s))
  var player = player_at(11s)
  player.cue(:plan(:section, :over_and_over))
  for _ in 0..frames { player.advance(frame_time) }
  expect place(player) == (10s, 250ms)
  expect player.plan() == Plan { follows: 4, goes_to: 3, loops: true }
  expect player.frame == screen_of(praise[3..], 10s)
}

test "a new plan replaces a loop" {
  var player = player_at(2s)
  player.cue(:plan(:section, :over_and_over))
  player.cue(:plan(:line, :section(1)))
  player.advance(2.25s)
  expect place(player) == (10.25s, 0s) and player.section() == 1 and player.plan() is none
}

test "during a wait, the planned line is the current one, and can be looped" {
  var player = player_at(11s)
  player.cue(:plan(:section, :section(0)))
  player.advance(5.5s)
  expect place(player) == (1s, 500ms) and player.line() == 0

  player.cue(:plan(:line, :over_and_over))
  expect place(player) == (1s, 500ms)
  player.advance(3s)
  expect place(player) == (1s, 500ms)

  player.cue(:cancel_plan)
  player.advance(4s)
  expect place(player) == (4.5s, 0s)
}

test "a cue that fails leaves a loop alone, and a jump drops it" {
  var player = player_at(5s)
  player.cue(:plan(:section, :over_and_over))
  expect player.cue(:plan(each(:line, :section), :section(2))) fails NoSuchSection { section: 2 }
  expect player.cue(:jump_to_section(-1)) fails NoSuchSection { section: -1 }
  expect player.cue(:jump_to_line(9)) fails NoSuchLine { line: 9 }
  player.advance(6s)
  expect place(player) == (2s, 0s)

  player.cue(:jump(5s))
  expect player.plan() is none
  player.advance(6s)
  expect place(player) == (11s, 0s)
}

test "a repeat keeps the chorus's loop, so the screen doesn't run on into the verse" {
  var player = Player(Song(without_rests, sample.font(), sections: sections_at([0, 2])))
  player.cue(:jump(1s))
  player.cue(:plan(:section, :over_and_over))
  player.advance(1s)
  player.cue(:repeat_line)
  expect player.position() == 1s and player.plan() == Plan { follows: 1, goes_to: 0, loops: true }

  player.advance(7s)
  expect player.position() == 4s and player.line() == 1
}

test "a repeat in a loop drops the wait, and the loop goes on until a jump" {
  chorus = Plan { follows: 4, goes_to: 3, loops: true }
  var player = player_at(11s)
  player.cue(:plan(:section, :over_and_over))
  player.advance(5.75s)
  expect place(player) == (10s, 250ms)
  player.cue(:repeat_line)
  expect place(player) == (10s, 0s) and player.plan() == chorus

  player.advance(4s)
  player.cue(:repeat_line)
  expect place(player) == (13s, 0s) and player.plan() == chorus
  player.advance(3.75s)
  expect place(player) == (10s, 250ms)

  player.cue(:jump_to_line(4))
  expect player.plan() is none
}

test "a repeat keeps a line's loop, and drops a plan that isn't a loop" {
  (sequel, kept) = each<(Sequel, Plan?)>(
    (Sequel.over_and_over, Plan { follows: 1, goes_to: 1, loops: true }),
    (Sequel.again, none),
    (Sequel.section(1), none),
  )

  var player = player_at(5s)
  player.cue(:plan(:line, sequel))
  player.cue(:repeat_line)
  expect place(player) == (4s, 0s) and player.plan() == kept
}

test "a loop that's made late takes effect at once, and stays" {
  var player = player_at(7.6s)
  player.cue(:plan(:line, :over_and_over))
  expect place(player) == (4s, 400ms)
  player.advance(3.4s)
  expect place(player) == (4s, 1s) and player.plan() == Plan { follows: 1, goes_to: 1, loops: true }
}

test "inside a looped section, a page turns when it always does" {
  var player = player_at(5s)
  player.cue(:plan(:section, :over_and_over))
  player.advance(2.5s)
  expect player.line() == 1 and player.frame == screen_of(praise[2..3], 7.5s)

  player.cue(:plan(:line, :again))
  expect place(player) == (4s, 500ms)
}
