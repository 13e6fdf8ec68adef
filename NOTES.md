# Notes

## Open questions
- **Where does a dropped card land among cards that the squad can't see?** Right beside the card that it was dropped on. So the top of a board is just above that board's first card, and not the top of the backlog.
- **Does "stores the cards" mean on disk?** It's taken to mean in memory. Each run starts from a script, and counts the records that a database would have had to write.
- **Who applies the filters?** The command holds them, and each side applies them with its own code, so that a mistake in either shows as a mismatch.
- **Do the first keys follow Go's order, or the script's?** The script's, so that a card that Go loses or misplaces from the start shows as a mismatch.
- **Which gives way when drags outrun the renumbering: short keys, or a little at a time?** The keys grow. A drag never waits for renumbering, and the report gives the longest key.
- **Should the whole backlog be compared too?** Only the squads' boards are, as the spec says. So a difference that no squad can see isn't reported, and a script with no squads passes. A squad with no labels sees everything.
- **Should drops at the very bottom be as cheap as they are in Go?** They aren't. A key there is halfway to the end, so it grows and is renumbered as at any busy spot. Taking a small fixed step there would save most of those writes.

## Rules that must always hold
1. Dragging one card never changes the relative order of any others, including hidden ones.
2. No two cards share a key.
3. Renumbering is invisible on every board, even when another drag interrupts it.
4. A card lands where I dropped it, however many cards were dropped there before.
5. A drag rewrites no key but its own card's, and a turn of renumbering rewrites no more keys than it's allowed.
6. If any squad's two boards differ after any operation, I'm told, whatever Go does afterward.
7. A turn of renumbering always ends, and never stops the program.
8. The records that are reported as rewritten are exactly the writes that were made.

## Other rules
- A card that's dropped on itself, or where it already appears on the squad's board, stays put. It passes no hidden card, and no record is rewritten.
- A script is refused whole, with the line of its first mistake. Dragging a card that the squad can't see, or dropping on one, is a mistake.
- Lines end with LF or CR LF. Any other kind of line end inside a line is a mistake, even in a comment.
- Labels and filters don't change during a script, and a squad is compared from the start even if it's declared later.
- Names and labels are single words, and case matters. No two cards, and no two squads, share a name. A label can't begin with `-`.
- After a line's first word, only a `#` that stands alone begins a comment, so a card can be called `#12`.
- Go numbers its cards 1,024 apart, and gives a dragged card the position halfway between its neighbors. Its renumbering counts as a write of every card.
- A card whose key is rewritten twice counts as two records, even within one turn.
- A key is short if it has at most 2 + log₃(cards) letters, rounded up: 8 for 500 cards, and 11 for 10,000. Renumbering only starts when a key is longer.
- The boards are compared once the first keys are given, after each `drag` and `spread` line, and after each turn that follows a drag and rewrites a key.
- A replay goes on after a mismatch, and reports it again at each comparison for as long as it lasts. A drag that Go refuses is still played on the keys.
- Renumbering that's unfinished when the script ends stays so. A last `spread` with a large count finishes it.
