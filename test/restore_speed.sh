#!/bin/sh
set -e
# Times the built program, $PROGRAM, on restores from deep among 100,000 deleted cards.
. "$(dirname "$0")/helpers.sh"

# Prints the milliseconds that a script takes.
replay() {
  start=$(date +%s%N)
  "$PROGRAM" replay "$1" > report || exit 1
  echo $((($(date +%s%N) - start) / 1000000))
}

# Usage: at_most_double BASE SCRIPT. Another job may slow a run, so it gets three tries.
at_most_double() {
  for try in 1 2 3; do
    base=$(replay "$1")
    took=$(replay "$2")
    echo "$1: $base ms, $2: $took ms"
    if [ "$took" -le $((2 * base)) ]; then return; fi
  done

  return 1
}

# Of the 4,000 restores, half are of the middle card, and half are of different cards.
for place in 'after c0' top bottom; do
  first_cards 10 > pile
  awk -v place="$place" 'BEGIN {
    for (card = 0; card < 100000; card++) print "create all n" card, place "\ndelete n" card
  }' >> pile
  awk 'BEGIN {
    for (turn = 0; turn < 4000; turn++) {
      card = turn < 2000 ? 50000 : turn * 7919 % 100000
      print "restore n" card "\ndelete n" card
    }
  }' | cat pile - > restores
  at_most_double pile restores
done

# The same holds for a drawn pile, when drops come between the restores. Each card that's restored
# has another created beside it, and may be dragged away, before both are deleted.
draw() {
  first_cards 3
  awk -v restores="$1" '
    function pick(count) { return int(rand() * count) }
    function beside(card) { return (pick(2) ? "before " : "after ") card }
    function place() { return pick(2) ? beside("c" pick(3)) : pick(2) ? "top" : "bottom" }
    BEGIN {
      srand(1)
      for (card = 0; card < 100000; card++) {
        print "create all n" card, place() "\ndelete n" card
        if (!pick(10000)) print "drag all c" pick(3), place()
      }
      for (turn = 0; turn < restores; turn++) {
        card = "n" pick(100000)
        print "restore " card "\ncreate all m" turn, beside(card)
        if (pick(2)) print "drag all", card, place()
        print "delete " card "\ndelete m" turn
      }
    }'
}

draw 0 > pile
draw 4000 > restores
at_most_double pile restores
