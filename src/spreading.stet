// Gradual renumbering. When a key grows long, the cards around it are spread out, one at a time.
//
// The unfinished work is kept as ranges of keys, and not as a list of planned writes. So a drag
// can't make it stale: a card that's dropped into a range just becomes one of that range's cards.
part proofs/end_drops, proofs/spreading

import ./backlog { CardId, Place }
import ./keyed { KeyedBacklog, Row, is_free, is_range_of }
import ./order_keys { OrderKey, is_letters, letters_for, short_size }
import ./spans { Span }

pub type Spreader {
  pending: List<Span>,  // The last span is the next to be worked on.
  longest_left: Size,   // The size of the longest key when the last turn ended.
}

pub fn Spreader.new() -> Spreader { Spreader { pending: [], longest_left: 0 } }

// Takes one turn, and returns how many keys it rewrote. If that's fewer than the allowance, there's
// nothing left to do.
pub fn Spreader.spread(edit self, edit backlog: KeyedBacklog, allowance: Size) -> Size {
  // These hold for any pending work and any backlog, so also after any drags since the last turn.
  claim backlog.order() == old backlog.order() and backlog.most_cards == old backlog.most_cards
  claim backlog.keeps_places(old backlog)
  claim every shown: Set<CardId> { backlog.view(shown) == (old backlog).view(shown) }
  claim changed_rows(old backlog.rows, backlog.rows) <= result <= allowance

  // It reports exactly the writes that it made, and each of them changed a key.
  claim result == KeyedBacklog.rekey.calls.size
  claim before KeyedBacklog.rekey(stored, at, key) { stored.rows.get(at)?.key != key }
  claim KeyedBacklog.rekey never returned false
  claim if result == 0 { backlog.rows == old backlog.rows }

  // No renumbering starts while every key is short.
  claim if (old @pending).is_empty() and (old backlog).keys_fit(short_size(backlog.most_cards)) {
    result == 0 and @pending.is_empty()
  }

  // A turn only stops early once every key is short.
  claim if result < allowance {
    every row in backlog.rows { row.key.size <= short_size(backlog.most_cards) }
  }

  claim never panics
  claim terminates

  if @urgent_span(backlog) is some(urgent) { @pending.push(urgent) }

  var rewritten: Size = 0
  spec short = short_size(backlog.most_cards)
  spec var long_at_plan = backlog.rows.size + 1  // Work left by earlier turns may be out of date.
  while rewritten < allowance {
    // Each pass changes at most one row, and counts it.
    invariant changed_rows(old backlog.rows, backlog.rows) <= rewritten
    invariant if (old @pending).is_empty() and (old backlog).keys_fit(short) {
      rewritten == 0 and @pending.is_empty() and backlog.rows == old backlog.rows
    }

    // Each crowded span leaves fewer long keys than it found, so the work runs out however large
    // the allowance is.
    invariant backlog.rows.size == old backlog.rows.size and long_at_plan >= 0
    invariant backlog.most_cards == old backlog.most_cards and backlog.keeps_places(old backlog)
    invariant long_at_plan > backlog.rows.size
      or will_shorten(@pending, backlog.rows, short, long_at_plan)
    decreases (long_at_plan, work_in(@pending))

    spec before = backlog.rows
    spec waiting = @pending
    spec long_at_plan = if waiting.size == 0 { long_keys(before, short) } else { long_at_plan }
    span = @pending.pop() else crowded_span(backlog) else break
    if @place_one(edit backlog, span) { rewritten += 1 }
    proof changes_add_up(old backlog.rows, before, backlog.rows)
  }

  @longest_left = backlog.longest_key().size
  rewritten
}

spec fn changed_rows(before: [Row], after: [Row]) -> Int {
  range_list(0, before.size).count(at => before.get(at) != after.get(at))
}

// Returns a span that would make the longest key short, or none if it's short already.
fn crowded_span(backlog: KeyedBacklog) -> Span? {
  spec short = short_size(backlog.most_cards)
  claim if result is some(span) {
    will_shorten([span], backlog.rows, short, long_keys(backlog.rows, short))
  } else {
    every row in backlog.rows { row.key.size <= short }
  }

  key = backlog.longest_key()
  goal = short_size(backlog.most_cards)
  if key.size <= goal { return none }
  span_around(backlog, key, goal)
}

// A wide span takes many turns, and meanwhile the keys at a busy spot may keep growing. If they
// have, this looks for a span that would halve the longest key's excess. It may have only a quarter
// as many cards as the work that it interrupts, or the same cards would be spread over and over.
fn Spreader.urgent_span(self, backlog: KeyedBacklog) -> Span? {
  current = try @pending.last()
  key = backlog.longest_key()
  short = short_size(backlog.most_cards)
  if key.size <= max(short, @longest_left) { return none }
  span = span_around(backlog, key, (short + key.size) / 2)
  (_, count) = backlog.rows_in(span)
  (_, interrupted_count) = backlog.rows_in(Span.under(current.prefix))
  if 4 * count <= interrupted_count { span } else { none }
}

// Returns the narrowest span around a long key whose cards would fit easily in `goal` letters.
fn span_around(backlog: KeyedBacklog, key: Str, goal: Int) -> Span {
  proved require is_letters(key) and goal <= key.size

  claim if goal >= short_size(backlog.most_cards) {
    result.holds(key) and result.fits(rows_held(backlog.rows, result), goal)
  }

  claim never panics

  for prefix_size in reverse 1..goal {
    span = Span.under(key[..prefix_size])
    (_, count) = backlog.rows_in(span)
    if prefix_size + letters_for(count) <= goal {
      proof range_is_held(backlog.rows, span, backlog.rows_in(span).0, count)
      proof spans.holds_longer_key(span, key)
      proof spans.fits_under(span, count, letters_for(count), goal)
      return span
    }
  }

  all_keys = Span.under("")
  prove if goal >= short_size(backlog.most_cards) {
    all_keys.holds(key) and all_keys.fits(rows_held(backlog.rows, all_keys), goal)
  } by {
    spans.fits_under(
      all_keys,
      rows_held(backlog.rows, all_keys),
      letters_for(backlog.most_cards),
      goal,
    )
  }

  all_keys
}

// Gives one of a span's cards its evenly spaced key, and leaves the cards on either side of it for
// later. Returns whether a key was rewritten.
fn Spreader.place_one(edit self, edit backlog: KeyedBacklog, span: Span) -> Bool {
  claim backlog.order() == old backlog.order() and backlog.most_cards == old backlog.most_cards
  claim backlog.keeps_places(old backlog)
  claim changed_rows(old backlog.rows, backlog.rows) == if result { 1 } else { 0 }
  claim KeyedBacklog.rekey.calls.size == if result { 1 } else { 0 }
  claim result or backlog.rows == old backlog.rows
  claim work_in(@pending) < work_in(old @pending + [span])
  spec short = short_size(old backlog.most_cards)
  claim keeps_plan(old @pending + [span], old backlog.rows, @pending, backlog.rows, short)
  claim never panics
  claim terminates

  (first, count) = backlog.rows_in(span)
  proof range_is_held(backlog.rows, span, first, count)

  // Drags may have emptied or overfilled the span. Any long keys in it will get a new one.
  if count == 0 or not span.has_room_for(count) { return false }

  rank = free_rank(backlog.rows[first..first + count], span)
  (above, below) = span.split(rank, count)
  if rank < count - 1 { @pending.push(below) }
  if rank > 0 { @pending.push(above) }

  key = span.even_key(rank, count)
  is_new_key = key != backlog.rows[first + rank].key
  if is_new_key {
    if not backlog.rekey(first + rank, key) { panic("the chosen card should be free to move") }
    proof one_row_changed(old backlog.rows, backlog.rows, first + rank)
  }

  proof placing_keeps_plan(
    old @pending,
    span,
    first,
    rank,
    count,
    old backlog.rows,
    @pending,
    backlog,
    short,
  )
  is_new_key
}

// Finds a row that can take its even key without passing a neighbor. There always is one: the row
// at `low` is never blocked from above, nor the one at `high` from below, and two neighbors can't
// block each other.
fn free_rank(rows: [Row], span: Span) -> Size {
  require rows.size > 0 and span.has_room_for(rows.size)
  proved require every at in 1..rows.size { rows[at - 1].key < rows[at].key }

  claim result < rows.size and is_free(rows, result, span.target(result, rows.size))
  claim never panics
  claim terminates

  var low: Size = 0, high: Size = rows.size - 1
  while low < high {
    invariant low <= high < rows.size
    invariant low == 0 or rows[low - 1].key.bytes.less(span.target(low, rows.size))
    invariant high == rows.size - 1 or span.target(high, rows.size).less(rows[high + 1].key)

    middle = (low + high) / 2
    proof spans.even_keys_ascend(span, middle, rows.size)
    if span.even_key(middle, rows.size) < rows[middle + 1].key {
      high = middle
    } else {
      low = middle + 1
    }
  }

  low
}
