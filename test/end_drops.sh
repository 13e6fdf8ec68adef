#!/bin/sh
set -e
# Runs the built program, $PROGRAM, on long runs of end drops, and checks what they cost.
. "$(dirname "$0")/helpers.sh"

# Usage: send CARDS DROPS top|bottom [OPTION...]. Each drop takes the card at the other end.
send() {
  first_cards "$1" > script
  awk -v cards="$1" -v drops="$2" -v end="$3" 'BEGIN {
    for (drop = 0; drop < drops; drop++)
      print "drag all c" (end == "top" ? cards - 1 - drop % cards : drop % cards), end
  }' >> script
  shift 3
  "$PROGRAM" replay script "$@" > report
  cat report
}

# Prints the keys' figure in one row of the report.
key_writes() { grep "^  $1 " report | awk '{ print $NF }' | tr -d ,; }

send 2000 5000 bottom
test "$(key_writes 'by drags')" = 5000
test "$(key_writes 'by renumbering')" = 0

send 2000 5000 top --pace 2
test "$(key_writes 'by renumbering')" = 0
grep -q '^Letters in the longest key: [1-9] at most' report

# These go far past the promised count, and may cost no more than going halfway each time did.
send 10 100000 bottom
test "$(key_writes 'by renumbering')" -le 84601

send 10 100000 top
test "$(key_writes 'by renumbering')" -le 123511

# Ordinary work doesn't pay for it.
"$PROGRAM" generate | "$PROGRAM" replay > report
test "$(key_writes 'in all')" -lt 12500
