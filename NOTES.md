# Notes

## Open questions
None.

## Rules that must always hold
1. A drag or a change never alters another card's key, or the relative order of the other cards, hidden or not.
2. No two cards share a key.
3. Renumbering is invisible on every board, even when a drag or a change interrupts it.
4. A card lands where I dropped it, at an end or anywhere else, however many cards were dropped there before.
5. A turn of renumbering rewrites no more keys than it's allowed, always ends, and never stops the program.
6. If any squad's two boards differ after any operation, I'm told, whatever Go does afterward.
7. The records that are reported as rewritten are exactly the writes that were made.
8. Within the counts that README.md gives, end drops never start a renumbering, so long as no other drag, `create` or `restore` has made a long key.
9. Each board shows exactly the cards that exist and match its filter at that line, even when a change interrupts a renumbering. A deleted card comes back only by `restore`.
10. Deleting a card never makes a key long.
11. A restored card has the labels that it had, and is where it would be had it only been hidden from every board since it was last deleted, however many deleted cards surround it.
12. A script that's empty or has a mistake is refused, and is never played as something else.

## Other rules

### Reading a script
- Names and labels are single words, and case matters. A card or a squad may be called `#12`, and `c#` is a label.
- The dashes that can't begin a label are U+2010 to U+2015 and U+2212. They're fine in a name, and later in a label. A `-` before a label doesn't excuse a dash or a `#` after it.
- The odd spaces are U+00A0, U+1680, U+2000 to U+200B, U+202F, U+205F, U+2060, U+3000 and U+FEFF. A byte order mark that begins the script is fine, and so are the joiners that Persian and emoji need. The message for an odd dash or space gives its code.
- A `#` that's followed by an odd space doesn't begin a comment, unless it's the first thing on its line.
- Lines end with LF or CR LF. Any other kind of line end inside a line is a mistake, even in a comment.
- A line that begins with an unknown word is told every kind of line. A `card`, `squad`, `drag` or `spread` line with the wrong number of words is told only of those four.
- A late `card` line is told that it has to come before any change if the script's first step is a change, and otherwise before any drag or spread.
- A card has a label or doesn't, so one `-LABEL` removes it however often it was given. A `label` line needn't alter anything.

### Keys and positions
- Go numbers its cards 1,024 apart, and gives a dragged or created card the position halfway between its neighbors. In an empty backlog, a created card gets the position 1,024 and the key `n`.
- A card that's dropped on itself stays put.
- A relabeled card keeps its position as well as its key, even while no squad sees it.
- A deleted card reserves no key or position. Other cards get theirs as if it were gone, and renumbering doesn't write it.
- Go gives a restored card its old position if that's still between its neighbors', whatever happens to its key. Otherwise it gives a new one, and renumbers first if it has no gap.
- The most cards held at once includes one that's being created or restored.
- Once an end's steps have run out, an end drop's key goes halfway to that end, and is renumbered like any other.
- Renumbering evenly spaces the narrowest range of keys that has room around a long one. When drags outrun it, keys grow, and no drag waits.
- Renumbering that's unfinished when the script ends stays so. A last `spread` with a large count finishes it.

### Comparing
- Each side keeps the cards' labels and applies the filters with its own code, so that a mistake in either shows as a mismatch.
- A squad that's declared late is compared from the start, by its declared filter.
- The boards are compared after every `spread` line, even one that rewrites nothing.
- A mismatch is reported again at each comparison, for as long as it lasts.
- A drag or a change that Go refuses is still played on the keys, and later cards keep their numbers. Go's reason numbers the cards from 0, in the order that they were made. A refused `delete`, `restore` or `label` is one mismatch, which names no squad.

### The summary
- Cards are stored in memory only. The counts are of the records that a database would have had to write.
- The first line and the row `to give the first keys` count only `card` lines.
- A script with any change gets a second line, such as `Created: 2, deleted: 1, relabeled: 3, filters changed: 0`, and a row `by new cards`. If it has any `restore`, that line ends with their count, as in `, restored: 1`.
- A `create` or a `restore` is one write on each side, under `by new cards`, and counts toward `in all` and `most in one drag or turn`. The other changes count no writes.
- Go's renumbering counts as a write of every card that's already there. A card whose key is rewritten twice counts as two records, even within one turn.

### Generating
- A generated script has no `restore`, and its first four changes are one of each other kind. It never deletes the only card, and its first squad always sees every card, so with `--squads 1` its `filter` lines alter nothing.

### Limits on cost
- The default generated script takes fewer than 12,500 key writes in all.
- Among 10 cards, 100,000 end drops take at most 84,601 writes of renumbering at the bottom, and 123,511 at the top.
- After 100,000 cards are created and deleted, restoring and deleting any 2,000 of them at most doubles a replay's time.
