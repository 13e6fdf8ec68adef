// The new backlog, which orders its cards by text keys.
part proofs/keyed, proofs/restoring

import ./backlog { CardId, Place }
import ./lineup {
  Lineup, Spot, adding_keeps_lined_up, are_in_order, deleting_keeps_lined_up, is_beside,
  is_lined_up, moving_keeps_lined_up, starts_lined_up,
}
import ./order_keys { OrderKey, short_size }
import ./proofs/orders { is_inserted, is_moved }
import ./spans { Span }

pub data Row { card: CardId, key: OrderKey }

pub type KeyedBacklog {
  pub readonly rows: List<Row>,
  pub readonly most_cards: Size,  // The most that it has held at once, which sets the short size.
  pub readonly deleted: Map<CardId, OrderKey>,  // The key that each had, which others may take.
  pub readonly lineup: Lineup,  // The order of all the cards, including the deleted ones.
}
  // No two cards share a key, and sorting by key gives the order of the rows.
  claim every i in 0..@rows.size {
    every j in i + 1..@rows.size { @rows[i].key < @rows[j].key }
  }
  // No card has two rows.
  claim @rows.all_distinct(row => row.card)
  claim @rows.size <= @most_cards
  // The rows are the lineup without its deleted cards.
  claim is_lined_up(@order(), @deleted, @lineup)

pub fn KeyedBacklog.new(take rows: List<Row>) -> KeyedBacklog {
  require every at in 1..rows.size { rows[at - 1].key < rows[at].key }
  require Set.of(rows.map(row => row.card)).size == rows.size

  claim result.rows == old rows and result.most_cards == result.rows.size
  claim result.deleted.is_empty()

  lineup = Lineup(rows.map(row => row.card))
  proof starts_lined_up(rows.map(row => row.card), lineup)
  KeyedBacklog { most_cards: rows.size, rows, deleted: Map(), lineup }
}

// Gives evenly spaced keys to cards that are listed from the top down.
pub fn KeyedBacklog.from_order(cards: [CardId]) -> KeyedBacklog {
  require Set.of(cards).size == cards.size

  claim result.order() == cards and result.most_cards == cards.size and result.deleted.is_empty()
  claim result.has_steps(spans.promised_drops(cards.size))
  claim result.keys_fit(short_size(cards.size) - 1)
  claim never panics
  claim terminates

  all_keys = Span.under("")
  rows = List.filled_by(cards.size, at => Row {
    card: cards[at],
    key: all_keys.even_key(at, cards.size),
  })

  prove every at in 1..rows.size { rows[at - 1].key < rows[at].key } by {
    spans.even_keys_ascend(all_keys, at - 1, cards.size)
  }

  prove every at in 0..rows.size {
    spans.steps_left(rows[at].key, spans.step_letters(cards.size))
        >= spans.promised_drops(cards.size)
      and rows[at].key.size < short_size(cards.size)
  } by {
    spans.first_key_leaves_room(at, cards.size)
  }

  proof spans.middle_key_leaves_room(cards.size)
  KeyedBacklog(rows)
}

// Whether every key is at least this many steps from both ends. That includes the deleted cards'
// keys, and the key that a card would get if all the others were deleted.
pub spec fn KeyedBacklog.has_steps(self, steps: Int) -> Bool {
  letters = spans.step_letters(@most_cards)
  spans.steps_left("n", letters) >= steps
    and every row in @rows { spans.steps_left(row.key, letters) >= steps }
    and every _, key in @deleted { spans.steps_left(key, letters) >= steps }
}

pub spec fn KeyedBacklog.keys_fit(self, size: Int) -> Bool {
  every row in @rows { row.key.size <= size }
}

pub spec fn KeyedBacklog.deleted_keys_fit(self, size: Int) -> Bool {
  every _, key in @deleted { key.size <= size }
}

// Whether the same cards are deleted, with the same keys, and every card has the same place.
pub spec fn KeyedBacklog.keeps_places(self, earlier: KeyedBacklog) -> Bool {
  identical(@deleted, earlier.deleted) and identical(@lineup, earlier.lineup)
}

// Every card, from the top down.
pub spec fn KeyedBacklog.order(self) -> [CardId] { @rows.map(row => row.card) }

// The board of a squad that sees these cards.
pub fn KeyedBacklog.view(self, shown: Set<CardId>) -> List<CardId> {
  claim result == @order().filter(card => shown.has(card))

  @rows.map(row => row.card).filter(card => shown.has(card))
}

fn KeyedBacklog.has(self, card: CardId) -> Bool { @rows.any(row => row.card == card) }

pub fn KeyedBacklog.is_at_end(self, card: CardId) -> Bool {
  @rows.first()?.card == card or @rows.last()?.card == card
}

// Whether a card appears at this place in a list of cards. It always counts as beside itself.
pub spec fn is_at(cards: [CardId], card: CardId, place: Place) -> Bool {
  at = cards.find(card) else return false
  match place {
    :top => at == 0
    :bottom => at == cards.size - 1
    :before(anchor) => anchor == card or cards.find(anchor) == at + 1
    :after(anchor) => anchor == card or cards.find(anchor) == at - 1
  }
}

// Whether a card is right beside the one that it was dropped on, among all the cards, or last of
// them if the board was empty. A board's ends are beside its first and last cards.
pub spec fn has_landed(all_cards: [CardId], board: [CardId], card: CardId, place: Place) -> Bool {
  if board.size == 0 { return is_at(all_cards, card, :bottom) }
  match place {
    :top => is_at(all_cards, card, :before(board[0]))
    :bottom => is_at(all_cards, card, :after(board[board.size - 1]))
    :before(_) | :after(_) => is_at(all_cards, card, place)
  }
}

// Whether giving a card this key took at most one step, and none unless it was an end drop. While
// steps are left, an end drop's key has a letter to spare, unless it's a restored card's old one.
pub spec fn KeyedBacklog.spends_steps(
  self,
  earlier: KeyedBacklog,
  card: CardId,
  key: OrderKey,
) -> Bool {
  is_small = earlier.deleted.get(card) == key or key.size <= spans.end_key_size(@most_cards)
  every steps: Int {
    if earlier.has_steps(steps) {
      if @is_at_end(card) {
        if steps > 0 { is_small and @has_steps(steps - 1) }
      } else {
        @has_steps(steps)
      }
    }
  }
}

// Drags a card on the board of a squad that sees `shown`, and returns its new key. A card that's
// dropped where it already appears stays put, so that it doesn't pass any hidden cards.
pub fn KeyedBacklog.drag(edit self, shown: Set<CardId>, card: CardId, place: Place) -> OrderKey? {
  require shown.has(card) and @has(card)
  require if place is :before(anchor) | :after(anchor) { shown.has(anchor) and @has(anchor) }

  // All other cards keep their order and their keys, whether they're shown or not.
  claim @rows.filter(row => row.card != card) == (old @rows).filter(row => row.card != card)

  // The dragged card is neither lost nor doubled.
  claim @rows.size == old @rows.size and @most_cards == old @most_cards
  claim every other: CardId { @order().has(other) == (old @order()).has(other) }
  claim if result is some(key) { @rows.has(Row { card, key }) } else { @rows == old @rows }

  // It ends up where it was dropped on the squad's board, and stays put only if it's there already.
  claim is_at(@view(shown), card, place)
  claim (result is none) == is_at((old self).view(shown), card, place)

  // If it moves, no hidden card is left between it and the card that it was dropped on.
  claim if result is not none { has_landed(@order(), (old self).view(shown), card, place) }

  // It treats the deleted cards just as it does the hidden ones.
  claim identical(@deleted, old @deleted) and @lineup.keeps_others(old @lineup, card)
  claim if result is none {
    identical(@lineup, old @lineup)
  } else {
    has_landed(@lineup.cards, (old self).view(shown), card, place)
  }

  // While there are steps left, an end drop takes one, and no other drag uses any up.
  claim if result is some(key) { @spends_steps(old self, card, key) }

  // If every key has a letter to spare, the new one is short.
  spec short = short_size(old @most_cards)
  claim if result is some(key) and (old self).keys_fit(short - 1) { key.size <= short }

  // This is so however many cards were dropped there before.
  claim never panics
  claim terminates

  spec before = @order()
  from = @index_of(card)
  Landing { slot, spot } = @landing_for(shown, place)
  passed = if slot <= from { @rows[slot..from] } else { @rows[from + 1..slot] }
  prove before[from] == card
  proof stays_if_none_passed(before, shown, from, slot, place)
  prove passed.any(row => shown.has(row.card)) == not passes_none(before, shown, from, slot)
  if not passed.any(row => shown.has(row.card)) { return none }

  key = @key_for(slot)
  @lineup.remove(card)
  spec without_card = @lineup
  @lineup.add(card, spot)
  @rows.insert(slot, Row { card, key })
  proof others_stay(@rows, slot, card)
  stale = if slot <= from { from + 1 } else { from }
  proof others_stay(@rows, stale, card)
  _ = @rows.remove(stale)
  proof lands_in_slot(before, @order(), shown, from, slot, place)
  proof moving_keeps_lined_up(
    before,
    @order(),
    @deleted,
    old @lineup,
    without_card,
    @lineup,
    from,
    slot,
    spot,
  )
  proof spot_is_place(before, @lineup.cards, shown, card, place, slot, spot)
  key
}

// Adds a card on the board of a squad that sees `shown`, and returns its key. On an empty board it
// goes last in the whole backlog.
pub fn KeyedBacklog.create(edit self, shown: Set<CardId>, card: CardId, place: Place) -> OrderKey {
  require not @has(card) and not @deleted.has(card)
  require if place is :before(anchor) | :after(anchor) { shown.has(anchor) and @has(anchor) }

  // All other cards keep their order and their keys, whether they're shown or not.
  claim @rows.filter(row => row.card != card) == old @rows
  claim @rows.size == old @rows.size + 1 and @rows.has(Row { card, key: result })
  claim every other: CardId {
    @order().has(other) == (other == card or (old @order()).has(other))
  }

  claim @most_cards == max(old @most_cards, @rows.size)

  // No hidden card is left between it and the card that it was dropped on.
  spec board = (old self).view(shown)
  claim has_landed(@order(), board, card, place)

  // It treats the deleted cards just as it does the hidden ones.
  claim identical(@deleted, old @deleted) and @lineup.keeps_others(old @lineup, card)
  claim has_landed(@lineup.cards, board, card, place)

  // It uses up steps and letters as a drag does, and no other key becomes long.
  claim @spends_steps(old self, card, result)
  claim short_size(old @most_cards) <= short_size(@most_cards)
  claim if (old self).keys_fit(short_size(@most_cards) - 1) {
    result.size <= short_size(@most_cards)
  }

  claim never panics
  claim terminates

  Landing { slot, spot } = @landing_for(shown, place)
  @most_cards = max(@most_cards, @rows.size + 1)  // The key's size goes by the new count.
  proof growing_keeps_steps(old self, self)
  key = @key_for(slot)
  @lineup.add(card, spot)
  @rows.insert(slot, Row { card, key })
  proof others_stay(@rows, slot, card)
  proof inserted_at_spot(old @order(), @order(), slot, card, spot)
  proof adding_keeps_lined_up(old @order(), @order(), @deleted, old @lineup, @lineup, slot, spot)
  proof spot_is_place(old @order(), @order(), shown, card, place, slot, spot)
  proof spot_is_place(old @order(), @lineup.cards, shown, card, place, slot, spot)
  key
}

pub fn KeyedBacklog.delete(edit self, card: CardId) {
  require @has(card)

  // The card is gone, and all others keep their order and their keys.
  claim @rows == (old @rows).filter(row => row.card != card)
  claim every other: CardId {
    @order().has(other) == (other != card and (old @order()).has(other))
  }

  // It keeps its place, and its key is remembered.
  claim identical(@lineup, old @lineup)
  claim @deleted.get(card) is some(key) and (old @rows).has(Row { card, key })
  claim every other: CardId {
    other == card or @deleted.get(other) == (old @deleted).get(other)
  }

  // The short size stays as it was, so no key becomes long.
  claim @most_cards == old @most_cards
  claim every steps: Int {
    if (old self).has_steps(steps) { @has_steps(steps) }
  }

  claim every size: Int {
    if (old self).keys_fit(size) and (old self).deleted_keys_fit(size) { @deleted_keys_fit(size) }
  }

  claim never panics
  claim terminates

  @deleted[card] = @rows[@index_of(card)].key
  @rows.retain(row => row.card != card)

  // Without this, the proof only just finishes in time.
  proof deleting_keeps_lined_up(old @order(), @order(), old @deleted, @deleted, @lineup, card)
}

// Brings a deleted card back to where it would be had it only been hidden, and returns its key.
// That's its old one, unless it would now tie with or pass a neighbor's.
pub fn KeyedBacklog.restore(edit self, card: CardId) -> OrderKey {
  require @deleted.has(card)

  // No card's place changes, its own included, and all other cards keep their keys.
  claim identical(@lineup, old @lineup)
  claim @rows.filter(row => row.card != card) == old @rows
  claim @rows.size == old @rows.size + 1 and @rows.has(Row { card, key: result })
  claim every other: CardId {
    @order().has(other) == (other == card or (old @order()).has(other))
  }

  claim every other: CardId {
    @deleted.get(other) == if other == card { none } else { (old @deleted).get(other) }
  }

  // It has its old key exactly when that's between its neighbors'.
  claim every at, row in @rows {
    if row.card == card {
      (result == old @deleted[card]) == is_free(@rows, at, old @deleted[card])
    }
  }

  // It counts as a created card does, toward the most held and toward the steps and letters.
  claim @most_cards == max(old @most_cards, @rows.size)
  claim @spends_steps(old self, card, result)
  claim short_size(old @most_cards) <= short_size(@most_cards)
  claim every size: Int {
    if (old self).deleted_keys_fit(size) {
      @deleted_keys_fit(size) and (old @deleted[card]).size <= size
    }
  }

  claim if (old self).keys_fit(short_size(@most_cards) - 1) {
    result == old @deleted[card] or result.size <= short_size(@most_cards)
  }

  claim never panics
  claim terminates

  slot = @slot_of_deleted(card)
  @most_cards = max(@most_cards, @rows.size + 1)
  proof growing_keeps_steps(old self, self)
  old_key = @deleted[card]
  key = if @fits_in(slot, old_key) { old_key } else { @key_for(slot) }
  @rows.insert(slot, Row { card, key })
  @deleted.swap_remove(card)
  proof others_stay(@rows, slot, card)
  prove is_inserted(old @order(), @order(), slot, card)
  proof restoring_keeps_lined_up(old self, @order(), @deleted, slot, card)
  key
}

// Whether a row could take this key, and stay strictly between its neighbors.
pub spec fn is_free(rows: [Row], at: Int, key: [u8]) -> Bool {
  (if rows.get(at - 1) is some(above) { above.key.bytes.less(key) } else { true })
    and (if rows.get(at + 1) is some(below) { key.less(below.key) } else { true })
}

// Gives a row another key, unless that would tie with or pass a neighbor's. Returns whether it did.
pub fn KeyedBacklog.rekey(edit self, at: Size, key: OrderKey) -> Bool {
  require at < @rows.size

  claim @order() == old @order() and @most_cards == old @most_cards
  claim @keeps_places(old self)
  claim result == is_free(old @rows, at, key)
  claim @rows[at].key == if result { key } else { old @rows[at].key }
  claim every other in 0..@rows.size { other == at or @rows[other] == (old @rows)[other] }

  if @rows.get(at - 1) is some(above) and key <= above.key { return false }
  if @rows.get(at + 1) is some(below) and below.key <= key { return false }
  @rows[at].key = key
  true
}

// This is empty if there are no cards.
pub fn KeyedBacklog.longest_key(self) -> Str {
  claim order_keys.is_letters(result)
  claim result == "" or any row in @rows { row.key == result }
  claim every row in @rows { row.key.size <= result.size }

  longest = @rows.max_by(row => row.key.size) else return ""
  longest.key
}

// Whether `first` rows come before the span, and the next `count` are all that it holds.
pub spec fn is_range_of(rows: [Row], span: Span, first: Int, count: Int) -> Bool {
  0 <= first <= first + count <= rows.size and every at in 0..rows.size {
    span.lower().less(rows[at].key) == (first <= at)
      and rows[at].key.bytes.less(span.upper()) == (at < first + count)
  }
}

// Returns the index of the first row whose key is in the span, and the number of such rows.
pub fn KeyedBacklog.rows_in(self, span: Span) -> (Size, Size) {
  claim is_range_of(@rows, span, result.0, result.1)

  proof spans.bounds_ascend(span)
  (start, end) = (span.start(), span.end())
  first = @rows.partition_point(row => row.key <= start)
  (first, @rows[first..].partition_point(row => row.key < end))
}

fn KeyedBacklog.index_of(self, card: CardId) -> Size {
  @rows.find_where(row => row.card == card) else panic("card {card} isn't in the backlog")
}

// Where a dropped card goes, among the rows and in the lineup. Slot n is just above row n.
data Landing { slot: Int, spot: Spot }

// A card lands right beside one that its squad sees, with no hidden or deleted card between them.
fn KeyedBacklog.landing_for(self, shown: Set<CardId>, place: Place) -> Landing {
  claim is_landing_for(@order(), shown, place, result.slot, result.spot)

  anchor_row: Size? = match place {
    :top => @rows.find_where(row => shown.has(row.card))
    :bottom => @rows.find_last_where(row => shown.has(row.card))
    :before(anchor) | :after(anchor) => @index_of(anchor)
  }

  // On an empty board, it goes last of all.
  at = anchor_row else return Landing { slot: @rows.size, spot: :last }
  match place {
    :top | :before(_) => Landing { slot: at, spot: :above(@rows[at].card) }
    :bottom | :after(_) => Landing { slot: at + 1, spot: :below(@rows[at].card) }
  }
}

// This searches just the cards that exist, so it's quick however many have been deleted.
fn KeyedBacklog.slot_of_deleted(self, card: CardId) -> Int {
  proved require @deleted.has(card)

  claim is_slot_of(@order(), @lineup, card, result)
  claim never panics
  claim terminates

  prove every row in @rows { @lineup.has(row.card) and row.card != card }
  slot = @rows.partition_point(row => @lineup.is_above(row.card, card))
  proof between_neighbors_is_slot(@order(), @lineup, card, slot)
  slot
}

fn KeyedBacklog.fits_in(self, slot: Int, key: OrderKey) -> Bool {
  (slot == 0 or @rows[slot - 1].key < key) and (slot == @rows.size or key < @rows[slot].key)
}

// A card that's sent to an end takes one step past its neighbor. Elsewhere, or once the steps have
// run out, it goes halfway.
fn KeyedBacklog.key_for(self, slot: Int) -> OrderKey {
  proved require 0 <= slot <= @rows.size

  claim if slot > 0 { @rows[slot - 1].key < result }
  claim if slot < @rows.size { result < @rows[slot].key }
  claim if @keys_fit(short_size(@most_cards) - 1) { result.size <= short_size(@most_cards) }

  claim if @rows.size == 0 { result == "n" }

  spec letters = spans.step_letters(@most_cards)
  claim every steps: Int {
    if @rows.size > 0 and @most_cards >= 2 and @has_steps(steps) {
      if slot == 0 or slot == @rows.size {
        if steps > 0 {
          result.size <= letters and spans.steps_left(result, letters) >= steps - 1
        }
      } else {
        spans.steps_left(result, letters) >= steps
      }
    }
  } by {
    if 0 < slot < @rows.size {
      spans.steps_between(@rows[slot - 1].key, result, @rows[slot].key, letters)
    }
  }

  claim never panics
  claim terminates

  (above, below) = (@rows.get(slot - 1)?.key, @rows.get(slot)?.key)
  size = spans.end_key_size(@most_cards)
  stepped = match (above, below) {
    (none, some(first)) => spans.step_toward(:top, first, size)
    (some(last), none) => spans.step_toward(:bottom, last, size)
    else => none
  }

  stepped else order_keys.between(above, below)
}
