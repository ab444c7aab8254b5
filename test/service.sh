#!/bin/sh
# Plays the benchmark's whole service on both screens, in an optimized build. The digest covers each
# changed rectangle and one frame in 97, and is what the package gave before it was tuned.
set -eu
stet build demo/service.stet -o tmp/service-check
test "$(tmp/service-check check)" = "708384 frames, with the digest 8884402250786987013"
