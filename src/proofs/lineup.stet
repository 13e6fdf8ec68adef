// Why a backlog's cards stay in its lineup's order when one is created, dragged or deleted.
part of lineup

// Whether these cards are just the lineup's that aren't deleted, and are in its order.
pub spec fn is_lined_up(cards: [CardId], deleted: Map<CardId, OrderKey>, lineup: Lineup) -> Bool {
  (every card: CardId {
    cards.has(card) == (lineup.has(card) and not deleted.has(card))
  })
    and (every card, _ in deleted { lineup.has(card) })
    and are_in_order(cards, lineup)
}

pub spec fn are_in_order(cards: [CardId], lineup: Lineup) -> Bool {
  every i in 0..cards.size {
    every j in i + 1..cards.size { lineup.rank(cards[i]) < lineup.rank(cards[j]) }
  }
}

// Whether a slot among these cards is at this spot.
pub spec fn is_beside(cards: [CardId], slot: Int, spot: Spot) -> Bool {
  match spot {
    :above(anchor) => cards.get(slot) == anchor
    :below(anchor) => cards.get(slot - 1) == anchor
    :last => slot == cards.size
  }
}

pub proof fn starts_lined_up(cards: [CardId], lineup: Lineup) {
  require lineup.cards == cards

  claim every card: CardId { cards.has(card) == lineup.has(card) }
  claim are_in_order(cards, lineup)
}

pub proof fn adding_keeps_lined_up(
  before: [CardId],
  after: [CardId],
  deleted: Map<CardId, OrderKey>,
  earlier: Lineup,
  lineup: Lineup,
  slot: Int,
  spot: Spot,
) {
  require is_lined_up(before, deleted, earlier), 0 <= slot < after.size

  spec card = after[slot]

  require is_inserted(before, after, slot, card), is_beside(before, slot, spot)
  require lineup.is_added_to(earlier, card), lineup.rank(card) == earlier.rank_at(spot)

  claim is_lined_up(after, deleted, lineup) and lineup.keeps_others(earlier, card)

  orders.inserting_keeps_cards(before, after, slot, card)
}

pub proof fn moving_keeps_lined_up(
  before: [CardId],
  after: [CardId],
  deleted: Map<CardId, OrderKey>,
  earlier: Lineup,
  without_card: Lineup,
  lineup: Lineup,
  from: Int,
  slot: Int,
  spot: Spot,
) {
  require is_lined_up(before, deleted, earlier)
  require is_moved(before, after, from, slot), slot < from or from + 1 < slot
  require is_beside(before, slot, spot)

  spec card = before[from]

  require earlier.is_added_to(without_card, card), lineup.is_added_to(without_card, card)
  require lineup.rank(card) == without_card.rank_at(spot)

  claim is_lined_up(after, deleted, lineup) and lineup.keeps_others(earlier, card)

  orders.moving_keeps_cards(before, after, from, slot)
}

pub proof fn deleting_keeps_lined_up(
  before: [CardId],
  after: [CardId],
  was_deleted: Map<CardId, OrderKey>,
  deleted: Map<CardId, OrderKey>,
  lineup: Lineup,
  card: CardId,
) {
  require is_lined_up(before, was_deleted, lineup), lineup.has(card)
  require after == before.filter(other => other != card)
  require every other: CardId {
    deleted.has(other) == (other == card or was_deleted.has(other))
  }

  claim is_lined_up(after, deleted, lineup)

  prove every other: CardId { after.has(other) == (other != card and before.has(other)) }
}
