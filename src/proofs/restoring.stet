// Why a restored card is where a hidden one would be.
part of keyed

// Whether the cards above the slot are just those that the lineup has above this one.
spec fn is_slot_of(cards: [CardId], lineup: Lineup, card: CardId, slot: Int) -> Bool {
  0 <= slot <= cards.size
    and every at, other in cards { (at < slot) == (lineup.rank(other) < lineup.rank(card)) }
}

proof fn between_neighbors_is_slot(cards: [CardId], lineup: Lineup, card: CardId, slot: Int) {
  require are_in_order(cards, lineup), 0 <= slot <= cards.size
  require slot == 0 or lineup.rank(cards[slot - 1]) < lineup.rank(card)
  require slot == cards.size or lineup.rank(card) <= lineup.rank(cards[slot])

  claim is_slot_of(cards, lineup, card, slot)
}

proof fn restoring_keeps_lined_up(
  before: KeyedBacklog,
  after: [CardId],
  deleted: Map<CardId, OrderKey>,
  slot: Int,
  card: CardId,
) {
  require before.deleted.has(card), is_slot_of(before.order(), before.lineup, card, slot)
  require is_inserted(before.order(), after, slot, card)
  require every other: CardId {
    deleted.has(other) == (other != card and before.deleted.has(other))
  }

  claim is_lined_up(after, deleted, before.lineup)

  orders.inserting_keeps_cards(before.order(), after, slot, card)
}
