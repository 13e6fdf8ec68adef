# Cards in the Same Order

Several squads drag cards around filtered views of one backlog. The older backlog, the Go package in legacy/, orders cards by integer positions, and renumbers the whole list when a gap runs out. This command gives the cards short text keys instead, and spreads those out a few at a time while the drags continue. It plays the same drags and changes on both, compares every squad's board after each operation, and reports the mismatches and the records rewritten.

## Running it

Building needs Go 1.23 or later and a C compiler. The program needs the folder main.foreign that's built beside it.

    stet build
    tmp/main replay examples/sprint.cards --boards
    tmp/main generate | tmp/main replay

The last one prints:

    500 cards, 4 squads, 5,000 drags
    Boards compared: 23,436
    Mismatches: 0

    Records rewritten           Positions    Keys
      to give the first keys            0     500
      by drags                      4,956   4,956
      by renumbering               40,500   6,066
      in all                       45,456  11,522
      most in one drag or turn        501       8

    Whole-list renumberings in Go: 81
    Letters in the longest key: 10 at most, 8 at the end

`replay [SCRIPT]` exits with 0 if the backlogs always agreed, 1 if they didn't, and 2 if it couldn't run. Each mismatch is printed as soon as it's found, with its script line, its squad and the first row that differs. A drag or a change that Go refuses is a mismatch too, and is printed with Go's reason, which numbers the cards from 0 in the order that they were made. If Go panics, the replay stops there with 101, and has no summary.

Only the squads' boards are compared. So a difference that no squad can see isn't reported, and a script with no squads passes. To check the whole backlog, add a squad with no labels.

A script with nothing but blank lines and comments is refused as empty. But one that was cut short can still pass, so check that the summary's counts are the ones that you expect.

- `--boards` also prints each squad's final board, by its final filter and with its keys.
- `--pace N` is how many keys the turn of renumbering after each drag, `create` or `restore` may rewrite. It's 8 by default, and with 0 only `spread` lines renumber.

No pace promises a longest key, which matters if you're sizing a column for them. Among 500 cards, dragging each of the others in turn to just after the first, 50,000 times in all, gives:

| `--pace` | 1 | 2 | 3 | 4 | 8 |
|-|-|-|-|-|-|
| Letters in the longest key | 12,502 | 275 | 51 | 28 | 14 |

If a script has any change, its summary gains a second line, such as `Created: 2, deleted: 1, relabeled: 3, filters changed: 0`, and a row `by new cards`. If it has any `restore`, that line ends with their count, as in `, restored: 1`. A `create` or a `restore` is one write on each side, under `by new cards`, and counts toward `in all` and `most in one drag or turn`. If Go has to renumber first, that rewrites each card already there. The other changes count no writes. The first line and `to give the first keys` count only `card` lines.

`generate` prints a random script. It takes `--cards`, `--squads`, `--drags`, `--seed` and `--crowding`, the percentage of a squad's drags that land on its favorite spot. `--changes N` mixes N changes among the drags, and is 0 by default. Four or more include every kind but `restore`, which it never writes.

## Scripts

| Line | Meaning |
|-|-|
| `card NAME LABEL...` | Adds a card at the bottom. Cards come before any drag, spread or change. |
| `squad NAME LABEL... -LABEL...` | A squad sees the cards that have all of its labels, and none of those with a `-`. |
| `drag SQUAD CARD PLACE` | PLACE is `top`, `bottom`, `before CARD` or `after CARD`, on that squad's board. |
| `spread COUNT` | An extra turn of renumbering, which rewrites at most COUNT keys. |
| `create SQUAD NAME PLACE LABEL...` | Makes a card on that squad's board, with the labels that its filter now requires and any that are listed. |
| `delete CARD` | Removes a card. Its name stays taken. |
| `restore CARD` | Brings a deleted card back to where it was, with the labels that it had. |
| `label CARD LABEL... -LABEL...` | Adds labels, and removes those with a `-`, from left to right. It needs at least one, but needn't alter anything. |
| `filter SQUAD LABEL... -LABEL...` | Replaces that squad's filter from this line on. With no labels, the squad sees everything. |
| `# ...` | A comment. After other words on its line, the `#` has to stand alone. |

`create`, `delete`, `restore`, `label` and `filter` are the *changes*. Every squad's boards are compared after each, and only `create` and `restore` are followed by a turn of renumbering.

- A created card gets the key and position that one dragged to PLACE would. On an empty board, `top` and `bottom` both put it last in the whole backlog. In an empty backlog it gets `n` and 1,024.
- A restored card is where it would be had it only been hidden from every board since it was last deleted, so it doesn't follow a neighbor that was dragged away. It shows on each board whose filter now matches it, which may be none, and can be deleted and restored again.
- It gets its old key back, unless another card has taken that, or a drop or a renumbering has put a neighbor on the wrong side of it. Then it keeps its place, and gets the key that a card created there would. Go does the same with its position.
- A relabeled card keeps its key and position, even while no squad sees it.
- A squad that's declared late is compared from the start, by its declared filter.

A script is refused whole at its first mistake, with each line judged by the cards, labels and filters as they then stand. It's a mistake to name a card that's not yet created, to restore one that isn't deleted, to do anything else with one that is, to reuse a name, to name an undeclared squad, or to drag, drop on or create a card that the squad can't see.

These are mistakes too, since they'd change a board without anyone noticing:

- A label that begins with `#`, with or without a `-` before it, as in `squad s #everything`. A card or a squad can be called `#12`, and `c#` is a label.
- A label that begins with a dash that looks like `-`, which is U+2010 to U+2015 or U+2212, with or without a `-` before it. Those are fine in a name, and later in a label.
- An odd space anywhere outside a comment: U+00A0, U+1680, U+2000 to U+200B, U+202F, U+205F, U+2060, U+3000 or U+FEFF. A byte order mark that begins the script is fine, and so are the joiners that Persian and emoji need.

For a dash or a space, the message gives the character's code. A misspelled label isn't a mistake, but simply another label, so `squad s wbe` sees no card and passes. `--boards` shows what each squad ends up seeing.

## How the keys work

A key is lower-case letters, read as a fraction, so there's always another between two: `cn` is between `c` and `d`. A dragged card gets a key between its neighbors' in the whole backlog, hidden or not.

A card that's sent to the very top or bottom of the backlog or created there, an *end drop*, takes one small step past its neighbor: among five cards, `w` is followed by `wab`, and then `wac`. Restoring a card there is an end drop too, and takes a step if it needs a new key. These keys stay at least a letter under the short size, which leaves room for a drop between them. There are steps for at least 5,000 end drops, or 100 in a script with fewer than 30 `card` lines, so long as no other drag, `create` or `restore` has made a long key. Once they run out, the key goes halfway to the end, and is renumbered like any other.

Many drops on one spot make long keys. Renumbering then picks the narrowest range of keys around the spot that has room, and spaces its cards evenly. It writes one card at a time, and always one that needn't pass a neighbor. All that it plans ahead is which ranges are left, so a drag or a change can come between any two writes. What counts as long goes by the most cards that the backlog has held at once, so deleting never makes a key long.

A deleted card reserves no key, and renumbering never writes it. So each backlog also keeps a *lineup*, the order of all its cards with the deleted ones left in, and that's what says where a restored card belongs. Its cards carry ascending numbers, so a restore finds its place by a binary search, and never walks past the deleted cards. Those numbers are kept in memory, and don't count as records.

With two squads crowding 20,000 drags onto 2,000 cards, the longest key had 13 letters at the default pace, and 446 at `--pace 1`. The saving in writes grows with the backlog, and is almost gone at 20 cards. Comparing whole boards takes most of the time: 10,000 cards, 8 squads and 10,000 drags take about a minute.

Among 2,000 cards, 5,000 drops at either end take no renumbering, and no key has more than 8 letters. Among 10 cards, 100,000 drops take 13,992 writes of renumbering at the bottom, where Go takes none, and 12,518 at the top, where Go takes 99,990.

## What's proved

Apart from two rules on scripts, the proofs start from the script once it's been read, and take a filter's answer for a card as given. The rest of reading the script, the filters, all of the Go code and what the printed lines say are only tested. The proofs assume nothing about Go's answers, and don't cover running out of memory, or how long anything takes.

What's said below of a drag or a change holds for that step alone. The turn of renumbering that follows a drag, a `create` or a `restore` may rewrite any card's key, but never changes the order. A key is *short* if it has at most 2 + log₃(cards) letters, rounded up, going by the most cards held at once. Otherwise it's *long*.

**Scripts**
- No label in a script that's accepted is empty, or begins with `#`, `-` or one of the dashes above, on any kind of line.
- A script with no card, squad or other line to play is never replayed.

**Keys**
- No two cards share a key, no card is listed twice, and a board lists its cards in the order of their keys.
- There's always room for a key between two others, before the first and after the last.
- Any list of different cards can be given first keys, which keep its order.

**A drag, on the keyed backlog**
- It leaves every other card, hidden or not, in the same order and with the same key. The dragged card isn't lost or doubled.
- The card ends up where it was dropped on the squad's board. It stays put, with nothing rewritten, exactly when it was there already.
- A card that moves lands right beside the one that it was dropped on, with no hidden card between them. For `top` and `bottom`, that's the board's first or last card.
- If the squad can see the cards that it names, it always ends, and never stops the program.

**A change, on the keyed backlog**
- It leaves every other card, hidden or not, in the same order and with the same key. `label` and `filter` alter no key at all.
- A created card lands right beside the one that it was dropped on, or last in the whole backlog if its board is empty. There's always a key for it.
- A created card has the labels that its squad's filter requires and those listed. In a `label` line, the last mention of a label decides. No other card's labels change, and only a `filter` line changes a filter.
- A deleted card comes back only by `restore`, and deleting it makes no key long.

**A restore, on the keyed backlog**
- The card is where it would be had it only been hidden. While it's deleted, it keeps its place in the lineup, and drags and creates treat it as a hidden card.
- It has the labels that it had when it was last deleted.
- It gets its old key back if that's still strictly between its neighbors' keys, and a new one if not.
- It counts toward the most cards held at once.

**End drops, on the keyed backlog**

These cover a script's first 5,000 end drops, or its first 100 if it has fewer than 30 `card` lines. They're proved for up to a trillion `card` lines. Later end drops are covered only as any other drag or change is.
- Each gets a short key, whether it's dragged, created or restored, and no turn rewrites a key. That holds for any mix of ends, boards and other lines, but only until a card that lands between two others gets a long key.
- If there have been only end drops so far, the first card to land between two others gets a short key. The second may not.

**A turn of renumbering, whatever drags and changes came before it**
- It changes no board, whatever the filter.
- It always ends, and never stops the program: the card that it picks is always free to move.
- It reports exactly the writes that it made, each of which changed a key, and makes no more than it's allowed. A card that's written twice counts twice.
- It stops early only when every key is short.
- If every key is short and no earlier renumbering is unfinished, it rewrites nothing.

**Any replay**
- It prints a line for each mismatch before it calls Go again, so a later crash or hang in Go can't lose one.
- Between any two lines, and at the end, each keyed board has exactly the cards that exist and match its squad's filter as it then stands, even if a renumbering is unfinished.

**A replay that runs to its end**
- Whatever Go answers, the keyed backlog starts with the script's cards in the script's order, and each squad starts with just those that its filter accepts.
- Each step is played once, in order. Both backlogs get each drag, `create`, `delete`, `restore` and `label` just as it was read. Only a drag, a `create`, a `restore` or a `spread` has a turn, which gets the allowance that `--pace` or its `spread` line asked for.
- The boards are compared at the start, after each drag or change, and after each turn that rewrote a key, always before the next drag, change or turn.
- Each comparison asks Go for every squad's board, by that squad's filter as it then stands. It records a mismatch for exactly the squads whose two boards differ, and none is dropped later.
- A drag or a change that Go refuses adds a mismatch, and doesn't end the replay.
- Comparing two boards finds the first row at which they differ.
- Each mismatch's line is printed, and so is the summary. The replay gives the code 1 if there are any, and 0 if not. That the program exits with that code is only tested.
- The keys' totals of records rewritten, by drags, by new cards and by renumbering, are exactly the writes that were made. Putting them in the table is only tested.

`stet prove --list-claims` lists the claims, and most of their lemmas are in src/proofs/.

## What's checked at run time

The program would stop if a drag or a change named a card that isn't in the keyed backlog, if a `restore` named one that isn't deleted, or if a squad dragged or dropped on one that it can't see. A script that does so is refused beforehand, which is only tested. It would also stop if one of Go's counts of records rewritten went down.

## What's only tested

- All of the Go code. Its order, refusals and counts are compared with a plain table's on random drags and changes, and its gaps are run out in the middle and at the very top.
- That many small turns finish the renumbering as one large turn does, once the drags stop.
- That renumbering keeps keys near their short size while drags continue. It may not, and no pace promises a longest key: see the figures for each pace above. At `--pace 1`, drags onto one spot can make keys grow without limit.
- How many writes end drops take past their counts, and how many the default generated script takes.
- That a created card's key is the very one that a dragged card would get, and so is a restored card's new one.
- How long restores take among 100,000 deleted cards, on both sides together.
- The filters, generating scripts, and the rest of reading them. That includes refusing odd spaces, accepting every valid script, and each refusal's line and message.
- What's printed: the boards that `--boards` lists, the script line, row and cards that a mismatch names, and the summary's wording and figures.
