# Reviews

## 2027-01-07, after `restore` was added

**No bug found.**

### What I tried
- 3,000 random scripts with every kind of line, on 0 to 40 first cards, at paces 0, 1, 2 and 8, against a model of my own in which deleting only hides a card. The final boards, Go's counts and both sides' writes by drags and new cards all matched. Keys were distinct and in order, and short after a last large `spread`. On a sample of restores at pace 0, the old key came back exactly when it fitted, and no other key changed.
- Odd text: cards called `top` and `before`, emoji, Persian, unusual spaces, a byte order mark, CR LF, Latin-1, odd counts, contradictory filters and wrong restores. Also a missing file, a folder, a script cut short, a full disk, a link to the program, and the report piped back in.
- Large runs: 1,000,000 cards; 300 squads; 100,000 drops on one spot or at either end; zigzags of 20,000 creates; deleting and restoring all of 20,000 cards; and 200,000 creates and deletes with a tenth of them undone (5 s). None panicked or gave a mismatch. README.md's example and its counts of writes and letters came out as written.

### For the owner to decide
Each of these follows README.md or NOTES.md, but could hurt a user.

1. **A restored card may not get its old key, though the ticket says that it does.** Among cards `a b c d`, play `delete b`, `drag s d after a`, `restore b`. Then `d` has `b`'s old key, `k`, and `b` gets `n`. Its place is right, and the report doesn't say that its key changed. One drop into the gap is enough. This is the open question in NOTES.md.
2. **A replay that checked nothing still passes.** `generate --cards 0 | replay` ends with `Mismatches: 0` and exits with 0, although `generate` failed, since an empty script has no squads. A script that's cut short at the end of a line passes too. Only the summary's counts show it.
3. **A comment without a space becomes a label.** `squad s #everything` requires the label `#everything`, so the squad that was meant to check the whole backlog sees no card. If it never drags, there's no warning, and its empty boards count as compared.
4. **At `--pace 1`, renumbering can write on every turn and gain nothing.** Among cards `a b c d`, play `drag s c after a`, `drag s b after a` 2,500 times. It makes 4,986 writes of renumbering and ends with a key of 1,251 letters, just as long as with `--pace 0`. At pace 2, no key passes 5 letters. At the default pace, the longest key in any of my runs had 23.
5. **A restore is slow deep inside a pile of deleted cards.** Create and delete 100,000 cards after the same card, and then restore and delete the middle one 2,000 times. That takes 27 s, with at most 11 cards in the backlog. The random history above wasn't slowed.

## 2027-01-07, a second look at the same code

**No bug found.** I looked where the review above didn't.

### What I tried
- `generate`, with 2,000 mixes of options, down to one card and no drags, and with the largest and smallest seeds. Each script had the counts that were asked for, came out the same twice, and replayed without a mismatch. Options out of range were refused with 2.
- Mismatches, in a scratch copy whose Go ignores a drag, refuses a drag, `create`, `delete` or `restore`, panics, or exits with 0. The lines named the right script line, squad, row and cards, and were printed even if Go then panicked. Each of those runs ended with 1 or 101.
- Go's process killed during a replay (101), its library missing or cut short (2), two replays at once, and a script that's overwritten during a replay, or read through a link or a named pipe.
- 2,000 repeating patterns of drags at paces 2, 3, 4 and 8, some with a card deleted and restored around each drag, to make renumbering go in circles. No key passed 15 letters. Also 300 mixes of drags, creates and restores at the ends, with deletes, up to the promised 100 or 5,000, on 0 to 31 first cards. None started a renumbering.
- Large runs: up to 100 crowded spots at once; 120,000 drops on one spot among 19,683 cards (207 s); 3,000,000 cards; 20,000 squads; 100,000 labels on a card; a 50 MB label; and a `spread` of a key with 25,001 letters. None panicked or gave a mismatch. At the default pace the longest key had 32 letters, among 50,000 cards.

### For the owner to decide
1. **A pasted dash or no-break space silently changes a board.** With `card a web done` and `card b web`, the line `squad s web –done`, with an en dash, requires a label called `–done`. The board is empty, and the replay passes. Likewise, a no-break space after `card a web` is part of the label, so `squad s web` doesn't see `a`. This is the same harm as point 3 above: nothing warns that a filter names a label that no card has, or that no squad sees a card.
2. **`--pace 2` doesn't always keep keys short either.** Point 4 above found that it did among 4 cards. Among 500, drag each of the others in turn to just after the first, 50,000 times in all. A key reaches 275 letters, where 8 is short. It was no longer after 200,000 drags. README.md warns of a slow pace, but names only `--pace 1`.
