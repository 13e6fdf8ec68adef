# Cards in the Same Order

Several squads drag cards around filtered views of one backlog. The older backlog, the Go package in legacy/, orders cards by integer positions, and renumbers the whole list when a gap runs out. This command gives the cards short text keys instead, and spreads those out a few at a time while the drags continue. It plays the same drags on both, compares every squad's board after each operation, and reports the mismatches and the records rewritten.

## Running it

Building needs Go 1.23 or later and a C compiler. The program needs the folder main.foreign that's built beside it.

    stet build
    tmp/main replay examples/sprint.cards --boards
    tmp/main generate | tmp/main replay

The last one prints:

    500 cards, 4 squads, 5,000 drags
    Boards compared: 23,408
    Mismatches: 0

    Records rewritten           Positions    Keys
      to give the first keys            0     500
      by drags                      4,956   4,956
      by renumbering               40,500   6,055
      in all                       45,456  11,511
      most in one drag or turn        501       8

    Whole-list renumberings in Go: 81
    Letters in the longest key: 9 at most, 8 at the end

`replay [SCRIPT]` exits with 0 if the boards always agreed, 1 if they didn't, and 2 if it couldn't run. Each mismatch is printed with its script line, its squad and the first row that differs.

- `--pace N` is how many keys the turn of renumbering after each drag may rewrite. It's 8 by default, and with 0 only `spread` lines renumber.
- `--boards` also prints each squad's final board, with its keys.

`generate` prints a random script. It takes `--cards`, `--squads`, `--drags`, `--seed` and `--crowding`, the percentage of a squad's drags that land on its favorite spot.

## Scripts

| Line | Meaning |
|-|-|
| `card NAME LABEL...` | Adds a card at the bottom. Cards come before any drag or spread. |
| `squad NAME LABEL... -LABEL...` | A squad sees the cards that have all of its labels, and none of those with a `-`. |
| `drag SQUAD CARD PLACE` | PLACE is `top`, `bottom`, `before CARD` or `after CARD`, on that squad's board. |
| `spread COUNT` | An extra turn of renumbering, which rewrites at most COUNT keys. |
| `# ...` | A comment. |

## How the keys work

A key is lower-case letters, read as a fraction, so there's always another between two: `cn` is between `c` and `d`. A dragged card gets a key between its neighbors' in the whole backlog, hidden or not.

Many drops on one spot make long keys. Renumbering then picks the narrowest range of keys around the spot that has room, and spaces its cards evenly. It writes one card at a time, and always one that needn't pass a neighbor. All that it plans ahead is which ranges are left, so a drag can come between any two writes.

With two squads crowding 20,000 drags onto 2,000 cards, the longest key had 13 letters at the default pace, and 446 at `--pace 1`. The saving in writes grows with the backlog, and is almost gone at 20 cards. Comparing whole boards takes most of the time: 10,000 cards, 8 squads and 10,000 drags take about 50 seconds.

## What's proved

These hold for the keyed backlog, for every call that returns:

- Dragging a card leaves every other card, hidden or not, in the same order and with the same key. The dragged card isn't lost or doubled.
- No two cards share a key, and a board lists its cards in the order of their keys.
- There's always room for a key between two others, before the first and after the last.
- A turn of renumbering changes no board, whatever the filter, and whatever drags came since the last turn.
- A turn changes no more keys than it reports, and reports no more than it's allowed. It stops early only when every key is short. How many letters count as short (NOTES.md) is only tested.
- The first keys keep the order that the cards were listed in. That those keys ascend is checked on every run.
- Comparing two boards finds a difference exactly when they differ.

## What's only tested

- That a card lands where it was dropped. Every drag on every view of six cards is tried.
- That renumbering comes to an end, and keeps keys near their short size while drags continue.
- That renumbering always picks a card that's free to move. Each write is also checked against its neighbors at run time, and the program would stop before it reordered them.
- That every squad is compared after each operation.
- All of the Go code, the filters, reading and generating scripts, and the report and its counts.
