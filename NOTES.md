# Notes

## Open questions
None.

## Rules that must always hold
1. Dragging one card never changes the relative order of any others, including hidden ones.
2. No two cards share a key.
3. Renumbering is invisible on every board, even when a drag or a change interrupts it.
4. A card lands where I dropped it, however many cards were dropped there before.
5. A drag rewrites no key but its own card's, and a turn of renumbering rewrites no more keys than it's allowed.
6. If any squad's two boards differ after any operation, I'm told, whatever Go does afterward.
7. A turn of renumbering always ends, and never stops the program.
8. The records that are reported as rewritten are exactly the writes that were made.
9. A card that I send to an end lands there with a key of its own, however many went before it, and that drag rewrites no other card's key.
10. Within the counts below, and so long as no other drag, `create` or `restore` has made a long key, sending cards to the ends, or creating or restoring them there, never starts a renumbering.
11. No change alters another card's key or the order of the other cards, hidden or not.
12. Each board shows exactly the cards that exist and match its filter at that line, even when a change interrupts a renumbering. A deleted card comes back only by `restore`.
13. Deleting a card never makes a key long.
14. A restored card has the labels that it had, and is where it would be had it only been hidden from every board since it was deleted, however many deleted cards surround it.
15. A script that's empty or has a mistake is refused, and is never played as something else.

## Other rules
- An end drop is a drag that moves a card to the first or last place of the whole backlog, or a `create` or `restore` that puts one there, however it's written and on any board. The top or bottom of a board with hidden cards beyond it isn't an end.
- Each of the first 5,000 end drops gets a short key, or of the first 100 in a script with fewer than 30 `card` lines. That holds for any mix of the two ends, at any pace and among other drags and changes, so long as no other drag, `create` or `restore` has made a long key.
- After any run of those drops alone, one card dropped between any two neighbors still gets a short key.
- Past those counts an end drop still lands, and renumbering makes room as it does anywhere else. Among 10 cards, 100,000 drops take at most 84,601 writes of renumbering at the bottom, and 123,511 at the top.
- The default generated script takes fewer than 12,500 key writes in all.
- A card lands right beside the one that it was dropped on. So the top of a board is just above that board's first card, and below any hidden cards above that.
- A deleted card keeps its place as a hidden one does, but reserves no key or position. Other cards get theirs as if it were gone, and renumbering doesn't write it.
- A restored card gets its old key exactly when that lies strictly between its neighbors' keys, even if it's long. Otherwise it keeps its place, and gets a new one. Go decides the same for its position, by itself, and renumbers first if it needs a new one and has no gap.
- Restoring an old card is quick. After 100,000 cards are created and deleted, restoring and deleting any 2,000 of them at most doubles a replay's time.
- Cards are stored in memory only. Each run starts from a script, and counts the records that a database would have had to write.
- Each side keeps the cards' labels and applies the filters with its own code, so that a mistake in either shows as a mismatch.
- The first keys follow the script's order, so that a card that Go loses or misplaces from the start shows as a mismatch.
- When drags outrun the renumbering, keys grow, and no drag waits.
- Only squads' boards are compared, and a script with no squads or no cards passes, unless it's empty.
- A card that's dropped on itself, or where it already appears on the squad's board, stays put. It passes no hidden card, and no record is rewritten.
- A script is refused whole, with the line of its first mistake. Dragging a card that the squad can't see, or dropping on one, is a mistake.
- Lines end with LF or CR LF. Any other kind of line end inside a line is a mistake, even in a comment.
- A `#` that's followed by an odd space doesn't begin a comment, unless it's the first thing on its line.
- A line that begins with an unknown word is told every kind of line. A `card`, `squad`, `drag` or `spread` line with the wrong number of words is told only of those four.
- A card can't be created beside itself, since it doesn't exist yet.
- A card has a label or doesn't, so one `-LABEL` removes it however often it was given.
- Names and labels are single words, and case matters. No two cards, and no two squads, share a name. A label can't begin with `-`.
- Go numbers its cards 1,024 apart, and gives a dragged card the position halfway between its neighbors. Its renumbering counts as a write of every card.
- A card whose key is rewritten twice counts as two records, even within one turn.
- A key is short if it has at most 2 + log₃(cards) letters, rounded up: 8 for 500 cards, and 11 for 10,000. That goes by the most cards held at once so far, counting one that's being created or restored. Renumbering only starts when a key is longer.
- The boards are compared once the first keys are given, after each drag, change and `spread` line, and after each turn that follows a drag, a `create` or a `restore` and rewrites a key.
- A replay goes on after a mismatch, and reports it again at each comparison for as long as it lasts. A drag or a change that Go refuses is still played on the keys, and later cards keep their numbers. A refused `delete`, `restore` or `label` is one mismatch, which names no squad.
- Renumbering that's unfinished when the script ends stays so. A last `spread` with a large count finishes it.
- A generated script has no `restore`, and its first four changes are one of each other kind. It never deletes the only card, and its first squad always sees every card, so with `--squads 1` its `filter` lines alter nothing.
