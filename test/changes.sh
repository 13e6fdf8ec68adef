#!/bin/sh
set -e
# Runs the built program, $PROGRAM, on long histories in which cards come, change and go.
. "$(dirname "$0")/helpers.sh"

"$PROGRAM" generate --cards 2000 --drags 10000 --changes 10000 --crowding 100 > script
"$PROGRAM" replay script --boards --pace 1 > report
tail -n 15 report

# The first squad's board has just the cards that are left, with sorted and distinct keys.
awk '$1 == "card" { left[$2] } $1 == "create" { left[$3] } $1 == "delete" { delete left[$2] }
  END { for (card in left) print card }' script | sort > expected
board_names report | sort | cmp - expected
keys_ascend report

# Thirty cards leave room to create 5,000 more at either end.
for end in top bottom; do
  first_cards 30 > script
  awk -v end="$end" 'BEGIN {
    for (card = 0; card < 5000; card++) print "create all n" card, end
  }' >> script
  "$PROGRAM" replay < script > report
  grep -Eq '^  by new cards +5,000 +5,000$' report
  grep -Eq '^  by renumbering +[0-9,]+ +0$' report
done
