#!/bin/sh
set -e
# Runs the built program, $PROGRAM, to check the longest key that README.md gives for each pace.
. "$(dirname "$0")/helpers.sh"

first_cards 500 > script
awk 'BEGIN {
  for (drag = 0; drag < 50000; drag++) print "drag all c" (1 + drag % 499) " after c0"
}' >> script

# Usage: longest PACE LETTERS
longest() {
  "$PROGRAM" replay script --pace "$1" > report
  tail -n 1 report
  grep -q "^Letters in the longest key: $2 at most" report
}

longest 1 12502
longest 2 275
longest 3 51
longest 4 28
longest 8 14
