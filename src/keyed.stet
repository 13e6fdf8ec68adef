// The new backlog, which orders its cards by text keys.
import ./backlog { CardId, Place }
import ./order_keys { OrderKey }
import ./spans { Span }

pub data Row { card: CardId, key: OrderKey }

pub type KeyedBacklog { pub readonly rows: List<Row> }
  // No two cards share a key, and sorting by key gives the order of the rows.
  claim every i in 0..@rows.size {
    every j in i + 1..@rows.size { @rows[i].key < @rows[j].key }
  }

pub fn KeyedBacklog.new(take rows: List<Row>) -> KeyedBacklog {
  require every at in 1..rows.size { rows[at - 1].key < rows[at].key }

  claim result.rows == old rows

  KeyedBacklog { rows }
}

// Gives evenly spaced keys to cards that are listed from the top down.
pub fn KeyedBacklog.from_order(cards: [CardId]) -> KeyedBacklog {
  claim result.order() == cards

  all_keys = Span.under("")
  rows = List.filled_by(cards.size, at => Row {
    card: cards[at],
    key: all_keys.even_key(at, cards.size),
  })

  KeyedBacklog(rows)
}

// Every card, from the top down.
pub spec fn KeyedBacklog.order(self) -> [CardId] { @rows.map(row => row.card) }

// The board of a squad that sees these cards.
pub fn KeyedBacklog.view(self, shown: Set<CardId>) -> List<CardId> {
  claim result == @order().filter(card => shown.has(card))

  @rows.map(row => row.card).filter(card => shown.has(card))
}

// Drags a card on the board of a squad that sees `shown`, and returns its new key. A card that's
// dropped where it already appears stays put, so that it doesn't pass any hidden cards.
pub fn KeyedBacklog.drag(edit self, shown: Set<CardId>, card: CardId, place: Place) -> OrderKey? {
  require shown.has(card)
  require if place is :before(anchor) | :after(anchor) { shown.has(anchor) }

  // All other cards keep their order and their keys, whether they're shown or not.
  claim @rows.filter(row => row.card != card) == (old @rows).filter(row => row.card != card)

  // The dragged card is neither lost nor doubled.
  claim @rows.size == old @rows.size
  claim if result is some(key) { @rows.has(Row { card, key }) } else { @rows == old @rows }

  from = @index_of(card)
  slot = @slot_for(shown, place)
  passed = if slot <= from { @rows[slot..from] } else { @rows[from + 1..slot] }
  if not passed.any(row => shown.has(row.card)) { return none }

  key = order_keys.between(@rows.get(slot - 1)?.key, @rows.get(slot)?.key)
  @rows.insert(slot, Row { card, key })
  proof others_stay(@rows, slot, card)
  stale = if slot <= from { from + 1 } else { from }
  proof others_stay(@rows, stale, card)
  _ = @rows.remove(stale)
  key
}

proof fn others_stay(rows: [Row], at: Int, card: CardId) {
  require 0 <= at < rows.size and rows[at].card == card

  claim (rows[..at] + rows[at + 1..]).filter(row => row.card != card)
    == rows.filter(row => row.card != card)
}

// Gives a row another key, unless that would tie with or pass a neighbor's. Returns whether it did.
pub fn KeyedBacklog.rekey(edit self, at: Size, key: OrderKey) -> Bool {
  require at < @rows.size

  claim @order() == old @order()
  claim @rows[at].key == if result { key } else { old @rows[at].key }
  claim every other in 0..@rows.size { other == at or @rows[other] == (old @rows)[other] }

  if @rows.get(at - 1) is some(above) and key <= above.key { return false }
  if @rows.get(at + 1) is some(below) and below.key <= key { return false }
  @rows[at].key = key
  true
}

// This is empty if there are no cards.
pub fn KeyedBacklog.longest_key(self) -> Str {
  longest = @rows.max_by(row => row.key.size) else return ""
  longest.key
}

// Returns the index of the first row whose key is in the span, and the number of such rows.
pub fn KeyedBacklog.rows_in(self, span: Span) -> (Size, Size) {
  (start, end) = (span.start(), span.end())
  first = @rows.partition_point(row => row.key <= start)
  (first, @rows[first..].partition_point(row => row.key < end))
}

fn KeyedBacklog.index_of(self, card: CardId) -> Size {
  @rows.find_where(row => row.card == card) else panic("card {card} isn't in the backlog")
}

// Slot n is the space just above row n.
fn KeyedBacklog.slot_for(self, shown: Set<CardId>, place: Place) -> Int {
  match place {
    :top => @rows.find_where(row => shown.has(row.card)) else empty_board()
    :bottom => (@rows.find_last_where(row => shown.has(row.card)) else empty_board()) + 1
    :before(anchor) => @index_of(anchor)
    :after(anchor) => @index_of(anchor) + 1
  }
}

fn empty_board() -> never {
  panic("a board shows at least the card that's dragged on it")
}
