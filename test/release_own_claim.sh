#!/bin/sh
# A program with a claim of its own, which rests on the package's, can be released.
set -eu
. test/importer/steps.sh
with_readme_song <<'STET' | release_and_run church/lyrics "1s"
  var player = Player(song)
  player.advance(1s)
  player.cue(:hold)
  linger(edit player)
  Console.print("{player.position()}")
}

fn linger(edit player: Player) {
  require player.is_held()

  claim player.position() == (old player).position()

  player.advance(20ms)
}
STET
