// Why the rows stay in the lineup's order, so that a restored card is where a hidden one would be.
part of keyed

// Whether these cards are just the lineup's that aren't deleted, and are in its order.
spec fn is_lined_up(cards: [CardId], deleted: Map<CardId, OrderKey>, lineup: Lineup) -> Bool {
  (every card: CardId {
    cards.has(card) == (lineup.has(card) and not deleted.has(card))
  })
    and (every card, _ in deleted { lineup.has(card) })
    and are_in_order(cards, lineup)
}

spec fn are_in_order(cards: [CardId], lineup: Lineup) -> Bool {
  every i in 0..cards.size {
    every j in i + 1..cards.size { lineup.rank(cards[i]) < lineup.rank(cards[j]) }
  }
}

// Whether the cards above the slot are just those that the lineup has above this one.
spec fn is_slot_of(cards: [CardId], lineup: Lineup, card: CardId, slot: Int) -> Bool {
  0 <= slot <= cards.size
    and every at, other in cards { (at < slot) == (lineup.rank(other) < lineup.rank(card)) }
}

// Whether a slot among these cards is at this spot.
spec fn is_beside(cards: [CardId], slot: Int, spot: Spot) -> Bool {
  match spot {
    :above(anchor) => cards.get(slot) == anchor
    :below(anchor) => cards.get(slot - 1) == anchor
    :last => slot == cards.size
  }
}

proof fn between_neighbors_is_slot(cards: [CardId], lineup: Lineup, card: CardId, slot: Int) {
  require are_in_order(cards, lineup), 0 <= slot <= cards.size
  require slot == 0 or lineup.rank(cards[slot - 1]) < lineup.rank(card)
  require slot == cards.size or lineup.rank(card) <= lineup.rank(cards[slot])

  claim is_slot_of(cards, lineup, card, slot)
}

proof fn starts_lined_up(cards: [CardId], lineup: Lineup) {
  require lineup.cards == cards

  claim every card: CardId { cards.has(card) == lineup.has(card) }
  claim are_in_order(cards, lineup)
}

proof fn inserting_keeps_cards(before: [CardId], after: [CardId], slot: Int, card: CardId) {
  require is_inserted(before, after, slot, card)

  claim every other: CardId { after.has(other) == (other == card or before.has(other)) }

  prove every at in 0..before.size { after.has(before[at]) } by {
    prove before[at] == after[if at < slot { at } else { at + 1 }]
  }
}

proof fn adding_keeps_lined_up(
  before: KeyedBacklog,
  after: [CardId],
  lineup: Lineup,
  slot: Int,
  card: CardId,
  spot: Spot,
) {
  require is_inserted(before.order(), after, slot, card), is_beside(before.order(), slot, spot)
  require lineup.is_added_to(before.lineup, card), lineup.rank(card) == before.lineup.rank_at(spot)

  claim is_lined_up(after, before.deleted, lineup) and lineup.keeps_others(before.lineup, card)

  inserting_keeps_cards(before.order(), after, slot, card)
}

proof fn moving_keeps_lined_up(
  before: KeyedBacklog,
  after: [CardId],
  without_card: Lineup,
  lineup: Lineup,
  from: Int,
  slot: Int,
  spot: Spot,
) {
  require is_moved(before.order(), after, from, slot), slot < from or from + 1 < slot
  require is_beside(before.order(), slot, spot)

  spec card = before.order()[from]

  require before.lineup.is_added_to(without_card, card), lineup.is_added_to(without_card, card)
  require lineup.rank(card) == without_card.rank_at(spot)

  claim is_lined_up(after, before.deleted, lineup) and lineup.keeps_others(before.lineup, card)

  moving_keeps_cards(before.order(), after, from, slot)
}

proof fn deleting_keeps_lined_up(
  before: [Row],
  after: [Row],
  was_deleted: Map<CardId, OrderKey>,
  deleted: Map<CardId, OrderKey>,
  lineup: Lineup,
  card: CardId,
) {
  require is_lined_up(before.map(row => row.card), was_deleted, lineup), lineup.has(card)
  require after == before.filter(row => row.card != card)
  require every other: CardId {
    deleted.has(other) == (other == card or was_deleted.has(other))
  }

  claim is_lined_up(after.map(row => row.card), deleted, lineup)

  prove every other: CardId {
    after.map(row => row.card).has(other)
      == (other != card and before.map(row => row.card).has(other))
  }

  prove are_in_order(after.map(row => row.card), lineup)
}

proof fn restoring_keeps_lined_up(
  before: KeyedBacklog,
  after: [CardId],
  deleted: Map<CardId, OrderKey>,
  slot: Int,
  card: CardId,
) {
  require before.deleted.has(card), is_slot_of(before.order(), before.lineup, card, slot)
  require is_inserted(before.order(), after, slot, card)
  require every other: CardId {
    deleted.has(other) == (other != card and before.deleted.has(other))
  }

  claim is_lined_up(after, deleted, before.lineup)

  inserting_keeps_cards(before.order(), after, slot, card)
}
