// The rules for end drops, over a whole run. These functions are only proved, and never called.
part of spreading

pub data Drop { shown: Set<CardId>, card: CardId, place: Place }

// Labels and filters only decide what's shown, and each drop may have any cards shown.
pub type Action =
  | drag(Drop)
  | create(Drop)
  | delete(CardId)
  | restore(CardId)
  | spread(allowance: Size)

// Plays any actions from the first keys, until the promised end drops are used up or another drag,
// create or restore makes a long key. Returns false if an end drop gets a long key, or a turn
// writes.
pub fn end_drops_start_no_renumbering(cards: [CardId], actions: [Action], drops: Size) -> Bool {
  require Set.of(cards).size == cards.size
  proved require drops == spans.promised_drops(cards.size)

  claim result

  var backlog = KeyedBacklog.from_order(cards), spreader = Spreader(), drops_left = drops
  for action in actions {
    invariant backlog.keys_fit(short_size(backlog.most_cards))
    invariant backlog.deleted_keys_fit(short_size(backlog.most_cards))
    invariant drops_left >= 0 and backlog.has_steps(drops_left)
    invariant spreader.pending.is_empty()

    spec before = backlog
    (dropped, key) = match action {
      :drag(Drop { shown, card, place }) => (card, backlog.drag(shown, card, place) else continue)
      :create(Drop { shown, card, place }) => (card, backlog.create(shown, card, place))
      :restore(card) => (card, backlog.restore(card))
      :delete(card) => {
        backlog.delete(card)
        continue
      }
      :spread(allowance) => {
        if spreader.spread(edit backlog, allowance) > 0 { return false }
        continue
      }
    }

    proof others_still_fit(before, backlog, dropped, key)
    is_long = key.size > short_size(backlog.most_cards)
    if backlog.is_at_end(dropped) {
      if drops_left == 0 { break }
      if is_long { return false }
      drops_left -= 1
    } else if is_long {
      break
    }
  }

  true
}

// Plays up to the promised number of end drops from the first keys. Returns false if the first card
// to land between two others gets a long key.
pub fn end_drops_leave_room(cards: [CardId], actions: [Action], drops: Size) -> Bool {
  require Set.of(cards).size == cards.size
  proved require drops == spans.promised_drops(cards.size)

  claim result

  var backlog = KeyedBacklog.from_order(cards), drops_left = drops
  for action in actions {
    invariant backlog.keys_fit(short_size(backlog.most_cards) - 1)
    invariant backlog.deleted_keys_fit(short_size(backlog.most_cards) - 1)
    invariant drops_left >= 0 and backlog.has_steps(drops_left)

    spec before = backlog
    (dropped, key) = match action {
      :drag(Drop { shown, card, place }) => (card, backlog.drag(shown, card, place) else continue)
      :create(Drop { shown, card, place }) => (card, backlog.create(shown, card, place))
      :restore(card) => (card, backlog.restore(card))
      :delete(card) => {
        backlog.delete(card)
        continue
      }
      :spread(_) => continue  // It would write nothing, as is proved above.
    }

    proof others_still_fit(before, backlog, dropped, key)
    if not backlog.is_at_end(dropped) { return key.size <= short_size(backlog.most_cards) }
    if drops_left == 0 { break }
    drops_left -= 1
  }

  true
}

proof fn others_still_fit(before: KeyedBacklog, after: KeyedBacklog, card: CardId, key: OrderKey) {
  require after.rows.has(Row { card, key })
  require after.rows.filter(row => row.card != card) == before.rows
    or after.rows.filter(row => row.card != card) == before.rows.filter(row => row.card != card)
  require every other, kept in after.deleted { before.deleted.get(other) == kept }

  claim every size: Int {
    if before.keys_fit(size) and key.size <= size { after.keys_fit(size) }
  }

  claim every size: Int {
    if before.deleted_keys_fit(size) { after.deleted_keys_fit(size) }
  }
}
