#!/bin/sh
# A program that jumps, holds and takes what has changed can be released.
set -eu
. test/importer/steps.sh
expected="0s, line 0, held true, unchanged true, fresh true"

with_readme_song <<'STET' | release_and_run church/lyrics "$expected"
  var player = Player(song)
  player.cue(:jump(2s))
  player.cue(:hold)
  player.cue(:jump_to_line(0))
  player.advance(500ms)
  _ = player.take_changed()

  place = "{player.position()}, line {player.line()}, held {player.is_held()}"
  is_unchanged = player.take_changed() is none
  Console.print("{place}, unchanged {is_unchanged}, fresh {player.frame == song.render(0s)}")
}
STET
