#!/bin/sh
set -e
# Runs the built program, $PROGRAM, on long histories in which deletes are undone.
. "$(dirname "$0")/helpers.sh"

# Each delete is undone up to 2,000 lines later, while crowded drags make both sides renumber.
"$PROGRAM" generate --cards 500 --squads 1 --drags 10000 --changes 10000 --crowding 90 --seed 2 |
  awk '{ printf "%s\n%s", $0, due[NR]; delete due[NR] }
    $1 == "delete" { at = NR + 1 + NR * 37 % 2000; due[at] = due[at] "restore " $2 "\n" }
    END { for (at in due) printf "%s", due[at] }' > script
"$PROGRAM" replay script --boards --pace 2 > report
tail -n 15 report
grep -Eq 'deleted: ([0-9,]+), .* restored: \1$' report
grep -Eq '^  by renumbering +[1-9][0-9,]+ +[1-9][0-9,]+$' report
keys_ascend report

# The order is the same if those cards are only hidden.
awk '$1 == "squad" || $1 == "filter" { $0 = $0 " -hidden" }
  $1 == "delete" { $0 = "label " $2 " hidden" }
  $1 == "restore" { $0 = "label " $2 " -hidden" }
  { print }' script | "$PROGRAM" replay --boards > hiding
board_names hiding > expected
board_names report | cmp - expected

# A small backlog goes through 100,000 cards, and the first of them still knows its place.
first_cards 10 > script
awk 'BEGIN {
  for (card = 10; card < 100000; card++) {
    gone = "c" (card - 10)
    print "create all c" card " top\ndelete " gone "\nrestore " gone "\ndelete " gone
  }
  print "restore c0"
}' >> script
"$PROGRAM" replay --boards < script > report
test "$(board_names report | sed -n 11p)" = c0
