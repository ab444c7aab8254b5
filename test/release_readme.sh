#!/bin/sh
# README.md's example can be released, exactly as it's shown.
set -eu
. test/importer/steps.sh
readme_example | release_and_run church/lyrics "1s into the song"
