#!/bin/sh
set -e
# Runs the built program, $PROGRAM, on a large backlog where every drag lands on a favorite spot.
. "$(dirname "$0")/helpers.sh"

"$PROGRAM" generate --cards 2000 --squads 3 --drags 10000 --crowding 100 > script
echo 'spread 1000000' | cat script - | "$PROGRAM" replay --boards > renumbered
"$PROGRAM" replay script --boards --pace 0 > untouched
tail -n 13 renumbered
grep -qx 'Mismatches: 0' renumbered
grep -qx 'Mismatches: 0' untouched

# The first squad's board has every card.
keys_ascend renumbered
keys_ascend untouched

# Renumbering changed no card's place, and left no key with more than 9 letters.
test "$(board_names renumbered)" = "$(board_names untouched)"
test "$(board_keys renumbered | grep -Ecx '[a-z]{1,9}')" = 2000
