#!/bin/sh
# README.md's example of looping a chorus can be released, with the font from its first example.
set -eu
. test/importer/steps.sh
{
  readme_example | sed '/song = Song(/,$d'
  readme_example 2
  echo "}"
} | release_and_run church/lyrics "Chorus again in 250ms"
