#!/bin/sh
set -e
# Runs the built program, $PROGRAM, on a large backlog where every drag lands on a favorite spot.

"$PROGRAM" generate --cards 2000 --squads 3 --drags 10000 --crowding 100 > script
echo 'spread 1000000' | cat script - | "$PROGRAM" replay --boards > renumbered
"$PROGRAM" replay script --boards --pace 0 > untouched
tail -n 13 renumbered
grep -qx 'Mismatches: 0' renumbered
grep -qx 'Mismatches: 0' untouched

# Prints one column of the board that has every card: 1 for the keys, and 2 for the names.
whole_board() { sed -n '2,2001p' "$2" | awk -v column="$1" '{ print $column }'; }

# Another program finds the keys sorted and distinct too.
whole_board 1 renumbered | LC_ALL=C sort -c -u
whole_board 1 untouched | LC_ALL=C sort -c -u

# Renumbering changed no card's place, and left no key with more than 9 letters.
test "$(whole_board 2 renumbered)" = "$(whole_board 2 untouched)"
test "$(whole_board 1 renumbered | grep -Ecx '[a-z]{1,9}')" = 2000
