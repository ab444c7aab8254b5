#!/bin/sh
# None of the package's claims needs a long search, even one that no release_*.sh program reaches.
# It reads what `stet prove` has left, so run that first, as the gate does.
set -eu
. test/importer/steps.sh
expect_no_long_searches
