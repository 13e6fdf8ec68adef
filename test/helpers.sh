# What the scripts in this folder share. It has no #! line, so it isn't run as a test.

# Usage: first_cards COUNT. Prints that many cards, from c0 on, and a squad that sees them all.
first_cards() {
  awk -v count="$1" 'BEGIN { for (card = 0; card < count; card++) print "card c" card }'
  echo 'squad all'
}

# Usage: first_board REPORT. Prints the rows of the first board that `replay --boards` listed.
first_board() { sed '1d; /^$/,$d' "$1"; }

board_keys() { first_board "$1" | awk '{ print $1 }'; }
board_names() { first_board "$1" | awk '{ print $2 }'; }

# Usage: keys_ascend REPORT. Has another program check that those keys are sorted and distinct.
keys_ascend() { board_keys "$1" | LC_ALL=C sort -c -u; }
