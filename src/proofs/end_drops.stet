// The rules for end drops, over a whole run. These functions are only proved, and never called.
part of spreading

pub data Drag { shown: Set<CardId>, card: CardId, place: Place }
pub type Action = drag(Drag) | spread(allowance: Size)

// Plays any drags and turns from the first keys, until the promised end drops are used up or
// another drag makes a long key. Returns false if an end drop gets a long key, or a turn writes.
pub fn end_drops_start_no_renumbering(cards: [CardId], actions: [Action], drops: Size) -> Bool {
  require Set.of(cards).size == cards.size
  proved require drops == spans.promised_drops(cards.size)

  claim result

  short = short_size(cards.size)
  var backlog = KeyedBacklog.from_order(cards), spreader = Spreader(), drops_left = drops
  for action in actions {
    invariant backlog.rows.size == cards.size and backlog.keys_fit(short)
    invariant drops_left >= 0 and backlog.has_steps(drops_left)
    invariant spreader.pending.is_empty()

    match action {
      :spread(allowance) => if spreader.spread(edit backlog, allowance) > 0 { return false }
      :drag(Drag { shown, card, place }) => {
        key = backlog.drag(shown, card, place) else continue
        if backlog.is_at_end(card) {
          if drops_left == 0 { break }
          if key.size > short { return false }
          drops_left -= 1
        } else if key.size > short {
          break
        }
      }
    }
  }

  true
}

// Plays up to the promised number of end drops from the first keys. Returns false if the first card
// to land between two others gets a long key.
pub fn end_drops_leave_room(cards: [CardId], drags: [Drag], drops: Size) -> Bool {
  require Set.of(cards).size == cards.size
  proved require drops == spans.promised_drops(cards.size)

  claim result

  short = short_size(cards.size)
  var backlog = KeyedBacklog.from_order(cards), drops_left = drops
  for drag in drags {
    invariant backlog.rows.size == cards.size and backlog.keys_fit(short - 1)
    invariant drops_left >= 0 and backlog.has_steps(drops_left)

    key = backlog.drag(drag.shown, drag.card, drag.place) else continue
    if not backlog.is_at_end(drag.card) { return key.size <= short }
    if drops_left == 0 { break }
    drops_left -= 1
  }

  true
}
