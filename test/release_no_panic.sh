#!/bin/sh
# README.md's example can be released if it plays the song from a module that says `must not panic`.
set -eu
. test/importer/steps.sh
live='must not panic

import church/lyrics { Player }

pub fn tick(edit player: Player) { player.advance(20ms) }'

readme_example | sed -e '1a import ./live' -e 's/player.advance(20ms)/live.tick(edit player)/' |
  release_and_run church/lyrics "1s into the song" "$live"
