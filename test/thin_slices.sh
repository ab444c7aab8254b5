#!/bin/sh
# Checks in an optimized build that a frame costs far less than going over the page would. A jump to
# another page takes about 300 times as long as a frame, and this asks for 20. Ten years of a loop
# in one step take about as long as such a jump, and this allows three times that. A busy machine
# can stall any one run, so it takes the best of five.
set -eu
stet build demo/bench.stet -o tmp/thin-check
for _ in 1 2 3 4 5; do
  tmp/thin-check | tee tmp/thin-check.txt
  if awk '/^playing a frame:/ { frame = $4 } /^jumping to another page:/ { jump = $5 }
      /^looping for ten years:/ { years = $5 }
      END { exit !(frame != "" && 20 * frame < jump && years != "" && years < 3 * jump) }
      ' tmp/thin-check.txt; then
    exit 0
  fi
done
exit 1
