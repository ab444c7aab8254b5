#!/bin/sh
# A module that says `must not panic` can make every call that a service needs once it has a player,
# with any arguments. Add any new call or field of that kind to it.
set -eu
. test/importer/steps.sh
live='must not panic

import church/lyrics { Cue, Player }

pub fn follow(edit player: Player, cue: Cue, elapsed: Duration) -> Text? {
  player.cue(cue) catch problem { return "{problem}" }
  player.advance(elapsed)
  none
}

pub fn changed(edit player: Player) -> Text {
  area = player.take_changed() else return "unchanged"
  "{area.width} by {area.height} at {area.x}, {area.y}"
}

pub fn pictures(player: Player) -> Text {
  frame = player.frame
  "{frame.width} by {frame.height} in {frame.color.size} and {frame.key.size} bytes"
}

pub fn display(player: Player) -> Text {
  song = player.song
  section = song.sections[player.section()]
  place = "section \"{section.name}\" from line {section.first_line}"
  time = "{player.position()} of {song.length}, from {song.line_starts[player.line()]}"
  "{place}, {time}, {player.wait()} to wait, pace {player.pace()}, held {player.is_held()}"
}

pub fn plan(player: Player) -> Text {
  next = player.plan() else return "no plan"
  "line {next.goes_to} follows line {next.follows}, looping {next.loops}"
}'

expected="the song has no line at index 1
the song has no section at index 1
the pace has to be from 50 to 200 percent, not 201
1920 by 1080 at 0, 0
1920 by 1080 in 6220800 and 2073600 bytes
section \"\" from line 0, 550ms of 3s, from 0s, 0s to wait, pace 110, held false
line 0 follows line 0, looping true
fresh true"

program() { with_readme_song | sed '1a import ./live'; }

program <<'STET' | release_and_run church/lyrics "$expected" "$live"
  cues: List<lyrics.Cue> = [
    :hold, :jump(2s), :jump_to_line(0), :jump_to_section(0), :resume, :plan(:line, :again),
    :cancel_plan, :plan(:section, :over_and_over), :set_pace(110), :repeat_line, :jump_to_line(1),
    :plan(:line, :section(1)), :set_pace(201),
  ]

  var player = Player(song)
  for cue in cues {
    if live.follow(edit player, cue, 500ms) is some(problem) { Console.print(problem) }
  }

  Console.print(live.changed(edit player))
  Console.print(live.pictures(player))
  Console.print(live.display(player))
  Console.print(live.plan(player))
  Console.print("fresh {player.frame == song.render(player.position())}")
}
STET
