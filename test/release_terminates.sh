#!/bin/sh
# README.md's example can be released if it says `must terminate`.
set -eu
. test/importer/steps.sh
readme_example | sed '1i must terminate\n' | release_and_run church/lyrics "1s into the song"
