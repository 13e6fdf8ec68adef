# Notes

## Open questions
- **Where does a dropped card land among cards that the squad can't see?** Right beside the card that it was dropped on. So the top of a board is just above that board's first card, and not the top of the backlog.
- **Does "stores the cards" mean on disk?** It's taken to mean in memory. Each run starts from a script, and counts the records that a database would have had to write.
- **Who applies the filters?** The command holds them, and each side applies them with its own code, so that a mistake in either shows as a mismatch.
- **Which gives way when drags outrun the renumbering: short keys, or a little at a time?** The keys grow. A drag never waits for renumbering, and the report gives the longest key.

## Rules that must always hold
1. Dragging one card never changes the relative order of any others, including hidden ones.
2. No two cards share a key.
3. Renumbering is invisible on every board, even when another drag interrupts it.
4. A card lands where I dropped it, however many cards were dropped there before.
5. A drag rewrites no key but its own card's, and a turn of renumbering rewrites no more keys than it's allowed.
6. If any squad's two boards differ after any operation, I'm told.

## Other rules
