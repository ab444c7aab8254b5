#!/bin/sh
# A program that only renders a moment can be released.
set -eu
. test/importer/steps.sh
with_readme_song <<'STET' | sed '/^import/s/Player, //' | release_and_run church/lyrics "6220800 2073600"
  frame = song.render(1s)
  Console.print("{frame.color.size} {frame.key.size}")
}
STET
