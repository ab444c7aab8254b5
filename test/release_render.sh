#!/bin/sh
# A program that only renders a moment can be released.
set -eu
. test/importer/steps.sh
expected="6220800 2073600"

with_readme_song <<'STET' | sed '/^import/s/Player, //' | release_and_run church/lyrics "$expected"
  frame = song.render(1s)
  Console.print("{frame.color.size} {frame.key.size}")
}
STET
