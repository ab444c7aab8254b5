// How the clock's time counts as the song's, at any pace.
import lyrics { Cue, PaceOutOfRange, Player, Song }
import ../demo/sample
import ../src/samples { song_of }
import ./helpers { place, player_at, praise_song }

test "a clock that steps back counts as no time, and later frames count in full" {
  var player = Player(Song(song_of(["wa"]), sample.font()))
  player.advance(500ms)
  _ = player.take_changed()
  player.advance(-1ms)
  expect player.position() == 500ms and player.take_changed() is none
  expect player.frame == player.song.render(500ms)

  player.advance(20ms)
  expect player.position() == 520ms

  player.cue(:hold)
  player.advance(Duration.from_ms(Int.min_value()))
  expect player.is_held() and player.position() == 520ms
}

test "time counts at the pace, and setting that moves nothing" {
  var player = Player(praise_song())
  expect player.pace() == 100
  player.cue(:set_pace(150))
  player.advance(2s)
  expect player.position() == 3s

  _ = player.take_changed()
  player.cue(:set_pace(50))
  expect player.position() == 3s and player.frame == player.song.render(3s)
  expect player.pace() == 50 and player.take_changed() is none
  player.advance(3s)
  expect player.position() == 4.5s
}

test "the highlight keeps up with a leader who sings 10% faster" {
  var player = player_at(4s)
  player.cue(:set_pace(110))
  for _ in 0..50 { player.advance(20ms) }
  expect player.position() == 5.1s and player.frame == player.song.render(5.1s)
}

test "at any pace, a hold stops everything and a negative time counts as none" {
  var player = player_at(5s)
  player.cue(:hold)
  player.cue(:set_pace(200))
  player.advance(3s)
  expect player.position() == 5s and player.is_held()

  player.cue(:resume)
  player.advance(500ms)
  expect player.position() == 6s
  player.advance(-1s)
  expect player.position() == 6s
}

test "a wait goes by at the pace, and what's left of it is in the song's own time" {
  var player = player_at(5s)
  player.cue(:plan(:line, :again))
  player.cue(:set_pace(200))
  player.advance(1s)
  expect place(player) == (4s, 1s) and player.plan() is none
  player.advance(250ms)
  expect place(player) == (4s, 500ms)

  player.cue(:set_pace(50))
  expect place(player) == (4s, 500ms)
  player.advance(2s)
  expect place(player) == (4.5s, 0s)
}

test "the pace stays through a jump, a plan and the laps of a loop" {
  var player = Player(praise_song())
  player.cue(:set_pace(125))
  player.cue(:jump_to_section(1))
  player.cue(:plan(:section, :over_and_over))
  expect player.pace() == 125
  player.advance(5.4s)
  expect place(player) == (10s, 250ms)
  player.advance(5.6s)
  expect place(player) == (10s, 250ms) and player.pace() == 125
}

test "a pace that's out of range fails, and the old one stays through a repeat" {
  var player = Player(praise_song())
  player.cue(:set_pace(80))
  for pace in [49, 201, 0, -100, 256 + 100, Int.min_value(), Int.max_value()] {
    expect player.cue(:set_pace(pace)) fails PaceOutOfRange { .. }
    expect player.pace() == 80
  }

  player.cue(:jump(8s))
  player.advance(1s)
  expect player.position() == 8.8s
  player.cue(:repeat_line)
  player.advance(500ms)
  expect player.position() == 8.4s
}

test "the message for a pace that's out of range gives the range" {
  var player = Player(praise_song())
  player.cue(:set_pace(201)) catch problem {
    expect "{problem}" == "the pace has to be from 50 to 200 percent, not 201"
  }

  expect player.pace() == 100
}

test "no part of a microsecond is lost, even if the pace is set again for every frame" {
  var player = player_at(4s)
  for _ in 0..100 {
    player.cue(:set_pace(107))
    player.advance(16_667us)
  }

  expect player.position() == 4s + 1_783_369us
}

test "a jump drops a part of a microsecond, and other cues keep it" {
  (cue, expected) = each(
    (Cue.jump(4s), 4s),
    (Cue.repeat_line, 4s),
    (Cue.hold, 4s + 1us),
    (Cue.set_pace(51), 4s + 1us),
    (Cue.plan(:line, :again), 4s + 1us),
  )

  var player = player_at(4s)
  player.cue(:set_pace(50))
  player.advance(1us)
  player.cue(cue)
  player.cue(:resume)
  player.advance(1us)
  expect player.position() == expected
}
