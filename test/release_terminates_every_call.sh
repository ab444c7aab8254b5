#!/bin/sh
# A program that says `must terminate` can be released, whichever calls it makes. And a function can
# claim that it terminates, if it doesn't prepare a song.
set -eu
. test/importer/every_call.sh
{
  printf 'must terminate\n\n'
  every_call | sed 's/var player = Player(song)/var player = start(song, edit font)/'
  cat <<'STET'

fn start(song: Song, edit font: Font) -> Player {
  claim terminates

  font.add("e", block(30, 36, 36)) catch _ { panic("it's one letter") }
  if song.render(0s).key.is_empty() { panic("the screen has pixels") }
  Player(song)
}
STET
} | release_and_run church/lyrics "$expected"
