#!/bin/sh
# The package can be added under another name. That can change how the prover's search goes.
set -eu
. test/importer/steps.sh
readme_example | sed 's,church/lyrics,parish/lyrics,' |
  release_and_run parish/lyrics "1s into the song"
