// Why a drag or a create puts its card where it was dropped, and leaves the others alone.
part of keyed

proof fn others_stay(rows: [Row], at: Int, card: CardId) {
  require 0 <= at < rows.size and rows[at].card == card

  claim (rows[..at] + rows[at + 1..]).filter(row => row.card != card)
    == rows.filter(row => row.card != card)
}

spec fn board_of(cards: [CardId], shown: Set<CardId>) -> [CardId] {
  cards.filter(card => shown.has(card))
}

spec fn are_hidden(cards: [CardId], shown: Set<CardId>, from: Int, to: Int) -> Bool {
  every at in max(from, 0)..min(to, cards.size) { not shown.has(cards[at]) }
}

// Whether a card could get from its row to a slot without passing any that's shown.
spec fn passes_none(cards: [CardId], shown: Set<CardId>, from: Int, slot: Int) -> Bool {
  are_hidden(cards, shown, slot, from) and are_hidden(cards, shown, from + 1, slot)
}

spec fn is_slot_for(cards: [CardId], shown: Set<CardId>, place: Place, slot: Int) -> Bool {
  match place {
    :top => 0 <= slot < cards.size and shown.has(cards[slot]) and are_hidden(cards, shown, 0, slot)
    :bottom => 0 < slot <= cards.size
      and shown.has(cards[slot - 1])
      and are_hidden(cards, shown, slot, cards.size)
    :before(anchor) => 0 <= slot < cards.size and cards[slot] == anchor
    :after(anchor) => 0 < slot <= cards.size and cards[slot - 1] == anchor
  }
}

// Whether a slot and a spot are both on the side of the card that this place on a board means.
spec fn is_landing_for(
  cards: [CardId],
  shown: Set<CardId>,
  place: Place,
  slot: Int,
  spot: Spot,
) -> Bool {
  is_beside(cards, slot, spot) and match spot {
    :above(_) => place is :top | :before(_) and is_slot_for(cards, shown, place, slot)
    :below(_) => place is :bottom | :after(_) and is_slot_for(cards, shown, place, slot)
    :last => place is :top | :bottom and are_hidden(cards, shown, 0, cards.size)
  }
}

spec fn is_at_spot(cards: [CardId], card: CardId, spot: Spot) -> Bool {
  match spot {
    :above(anchor) => is_at(cards, card, :before(anchor))
    :below(anchor) => is_at(cards, card, :after(anchor))
    :last => is_at(cards, card, :bottom)
  }
}

// A card that's at its landing's spot, among the rows or in the lineup, is where it was dropped.
proof fn spot_is_place(
  before: [CardId],
  all_cards: [CardId],
  shown: Set<CardId>,
  card: CardId,
  place: Place,
  slot: Int,
  spot: Spot,
) {
  require if place is :before(anchor) | :after(anchor) { shown.has(anchor) }
  require is_landing_for(before, shown, place, slot, spot), is_at_spot(all_cards, card, spot)

  claim has_landed(all_cards, board_of(before, shown), card, place)
}

// A card's row on a board is the number of shown cards above it.
spec fn shown_above(cards: [CardId], shown: Set<CardId>, at: Int) -> Int {
  if at <= 0 or at > cards.size { return 0 }
  shown_above(cards, shown, at - 1) + if shown.has(cards[at - 1]) { 1 } else { 0 }
}

proof fn counts_board(cards: [CardId], shown: Set<CardId>, at: Int) {
  require 0 <= at <= cards.size

  claim board_of(cards[..at], shown).size == shown_above(cards, shown, at)
}

proof fn hidden_add_nothing(cards: [CardId], shown: Set<CardId>, from: Int, to: Int) {
  require 0 <= from <= to <= cards.size

  claim shown_above(cards, shown, from) <= shown_above(cards, shown, to)
  claim are_hidden(cards, shown, from, to)
    == (shown_above(cards, shown, from) == shown_above(cards, shown, to))

  if from < to { hidden_add_nothing(cards, shown, from, to - 1) }
}

proof fn row_on_board(cards: [CardId], shown: Set<CardId>, at: Int) {
  require cards.all_distinct(card => card), 0 <= at < cards.size, shown.has(cards[at])

  claim board_of(cards, shown).find(cards[at]) == shown_above(cards, shown, at)

  counts_board(cards, shown, at)
  prove not board_of(cards[..at], shown).has(cards[at])
}

proof fn stays_if_none_passed(
  cards: [CardId],
  shown: Set<CardId>,
  from: Int,
  slot: Int,
  place: Place,
) {
  require cards.all_distinct(card => card), 0 <= from < cards.size, shown.has(cards[from])
  require if place is :before(anchor) | :after(anchor) { shown.has(anchor) }
  require is_slot_for(cards, shown, place, slot)

  claim is_at(board_of(cards, shown), cards[from], place) == passes_none(cards, shown, from, slot)

  if slot <= from {
    // A card that moves up passes those from the slot to its own row.
    hidden_add_nothing(cards, shown, slot, from)
  } else {
    // One that moves down passes those from the next row to the slot.
    hidden_add_nothing(cards, shown, from + 1, slot)
  }

  // It passes no shown card just if, on the board, the slot is right above or right below it.
  prove passes_none(cards, shown, from, slot)
    == (0 <= shown_above(cards, shown, slot) - shown_above(cards, shown, from) <= 1)
  match place {
    :top => hidden_add_nothing(cards, shown, 0, slot)
    :bottom => {
      // All the cards below the slot are hidden, so the whole board is above it.
      hidden_add_nothing(cards, shown, slot, cards.size)
      counts_board(cards, shown, cards.size)
    }
    :before(_) => row_on_board(cards, shown, slot)
    :after(_) => row_on_board(cards, shown, slot - 1)
  }
}

proof fn lands_in_slot(
  before: [CardId],
  after: [CardId],
  shown: Set<CardId>,
  from: Int,
  slot: Int,
  place: Place,
) {
  require before.all_distinct(card => card), 0 <= from < before.size, shown.has(before[from])
  require if place is :before(anchor) | :after(anchor) { shown.has(anchor) }
  require is_slot_for(before, shown, place, slot), slot < from or from + 1 < slot
  require is_moved(before, after, from, slot)

  claim after.all_distinct(card => card)
  claim is_at(board_of(after, shown), before[from], place)
  claim has_landed(after, board_of(before, shown), before[from], place)

  to = if slot <= from { slot } else { slot - 1 }
  if place is :top | :before(_) {
    prove after[to + 1] == before[slot]
  } else {
    prove after[to - 1] == before[slot - 1]
  }

  stays_if_none_passed(after, shown, to, if place is :top | :after(_) { to } else { to + 1 }, place)
}

proof fn inserted_at_spot(before: [CardId], after: [CardId], slot: Int, card: CardId, spot: Spot) {
  require before.all_distinct(other => other), not before.has(card)
  require is_beside(before, slot, spot), is_inserted(before, after, slot, card)

  claim after.all_distinct(other => other)
  claim is_at_spot(after, card, spot)

  // The card that it was dropped on is now just below it, or still just above it.
  prove if spot is :above(anchor) { after[slot + 1] == anchor }
  prove if spot is :below(anchor) { after[slot - 1] == anchor }
}

proof fn growing_keeps_steps(before: KeyedBacklog, after: KeyedBacklog) {
  require after.rows == before.rows, before.most_cards <= after.most_cards
  require identical(after.deleted, before.deleted)

  claim short_size(before.most_cards) <= short_size(after.most_cards)
  claim every steps: Int {
    if before.has_steps(steps) { after.has_steps(steps) }
  }

  order_keys.short_size_grows(before.most_cards, after.most_cards)
  (size, larger) = (spans.step_letters(before.most_cards), spans.step_letters(after.most_cards))
  spans.steps_grow("n", size, larger)
  prove every row in before.rows {
    spans.steps_left(row.key, size) <= spans.steps_left(row.key, larger)
  } by {
    spans.steps_grow(row.key, size, larger)
  }

  prove every _, key in before.deleted {
    spans.steps_left(key, size) <= spans.steps_left(key, larger)
  } by {
    spans.steps_grow(key, size, larger)
  }
}
