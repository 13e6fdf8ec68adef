// The rules for end drops, over a whole run. These functions are only proved, and never called.
part of spreading

pub data Drop { shown: Set<CardId>, card: CardId, place: Place }

// Labels and filters only decide what's shown, and each drop may have any cards shown.
pub type Action = drag(Drop) | create(Drop) | delete(CardId) | spread(allowance: Size)

// Plays any actions from the first keys, until the promised end drops are used up or another drag
// or create makes a long key. Returns false if an end drop gets a long key, or a turn writes.
pub fn end_drops_start_no_renumbering(cards: [CardId], actions: [Action], drops: Size) -> Bool {
  require Set.of(cards).size == cards.size
  proved require drops == spans.promised_drops(cards.size)

  claim result

  var backlog = KeyedBacklog.from_order(cards), spreader = Spreader(), drops_left = drops
  for action in actions {
    invariant backlog.keys_fit(short_size(backlog.most_cards))
    invariant drops_left >= 0 and backlog.has_steps(drops_left)
    invariant spreader.pending.is_empty()

    (dropped, key) = match action {
      :drag(Drop { shown, card, place }) => (card, backlog.drag(shown, card, place) else continue)
      :create(Drop { shown, card, place }) => (card, backlog.create(shown, card, place))
      :delete(card) => {
        backlog.delete(card)
        continue
      }
      :spread(allowance) => {
        if spreader.spread(edit backlog, allowance) > 0 { return false }
        continue
      }
    }

    is_long = key.size > short_size(backlog.most_cards)
    if backlog.is_at_end(dropped) {
      if drops_left == 0 { break }
      if is_long { return false }
      drops_left -= 1
    } else if is_long {
      break
    }
  }

  true
}

// Plays up to the promised number of end drops from the first keys. Returns false if the first card
// to land between two others gets a long key.
pub fn end_drops_leave_room(cards: [CardId], actions: [Action], drops: Size) -> Bool {
  require Set.of(cards).size == cards.size
  proved require drops == spans.promised_drops(cards.size)

  claim result

  var backlog = KeyedBacklog.from_order(cards), drops_left = drops
  for action in actions {
    invariant backlog.keys_fit(short_size(backlog.most_cards) - 1)
    invariant drops_left >= 0 and backlog.has_steps(drops_left)

    (dropped, key) = match action {
      :drag(Drop { shown, card, place }) => (card, backlog.drag(shown, card, place) else continue)
      :create(Drop { shown, card, place }) => (card, backlog.create(shown, card, place))
      :delete(card) => {
        backlog.delete(card)
        continue
      }
      :spread(_) => continue  // It would write nothing, as is proved above.
    }

    if not backlog.is_at_end(dropped) { return key.size <= short_size(backlog.most_cards) }
    if drops_left == 0 { break }
    drops_left -= 1
  }

  true
}
