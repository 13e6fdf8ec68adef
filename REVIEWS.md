# Reviews

## 2027-01-07, after `restore` was added

**No bug found.**

### What I tried
- 3,000 random scripts with every kind of line, on 0 to 40 first cards, at paces 0, 1, 2 and 8, against a model of my own in which deleting only hides a card. The final boards, Go's counts and both sides' writes by drags and new cards all matched. Keys were distinct and in order, and short after a last large `spread`. On a sample of restores at pace 0, the old key came back exactly when it fitted, and no other key changed.
- Odd text: cards called `top` and `before`, emoji, Persian, unusual spaces, a byte order mark, CR LF, Latin-1, odd counts, contradictory filters and wrong restores. Also a missing file, a folder, a script cut short, a full disk, a link to the program, and the report piped back in.
- Large runs: 1,000,000 cards; 300 squads; 100,000 drops on one spot or at either end; zigzags of 20,000 creates; deleting and restoring all of 20,000 cards; and 200,000 creates and deletes with a tenth of them undone (5 s). None panicked or gave a mismatch. README.md's example and its counts of writes and letters came out as written.

### For the owner to decide
Each of these follows README.md or NOTES.md, but could hurt a user.

1. **A restored card may not get its old key, though the ticket says that it does.** Among cards `a b c d`, play `delete b`, `drag s d after a`, `restore b`. Then `d` has `b`'s old key, `k`, and `b` gets `n`. Its place is right, and the report doesn't say that its key changed. One drop into the gap is enough. This is the open question in NOTES.md.
2. **A replay that checked nothing still passes.** `generate --cards 0 | replay` ends with `Mismatches: 0` and exits with 0, although `generate` failed, since an empty script has no squads. A script that's cut short at the end of a line passes too. Only the summary's counts show it.
3. **A comment without a space becomes a label.** `squad s #everything` requires the label `#everything`, so the squad that was meant to check the whole backlog sees no card. If it never drags, there's no warning, and its empty boards count as compared.
4. **At `--pace 1`, renumbering can write on every turn and gain nothing.** Among cards `a b c d`, play `drag s c after a`, `drag s b after a` 2,500 times. It makes 4,986 writes of renumbering and ends with a key of 1,251 letters, just as long as with `--pace 0`. At pace 2, no key passes 5 letters. At the default pace, the longest key in any of my runs had 23.
5. **A restore is slow deep inside a pile of deleted cards.** Create and delete 100,000 cards after the same card, and then restore and delete the middle one 2,000 times. That takes 27 s, with at most 11 cards in the backlog. The random history above wasn't slowed.
