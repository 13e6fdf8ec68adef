// The lemmas behind the claims on a turn of renumbering.
part of spreading

proof fn changes_add_up(first: [Row], second: [Row], third: [Row]) {
  require first.size == second.size

  claim changed_rows(first, third) <= changed_rows(first, second) + changed_rows(second, third)
}

proof fn one_row_changed(before: [Row], after: [Row], at: Int) {
  require 0 <= at < before.size, after.size == before.size, after[at] != before[at]
  require every other in 0..before.size { other == at or after[other] == before[other] }

  claim changed_rows(before, after) == 1
}

// Each pass either drops a span, or splits it and uses up one of its points.
spec fn work_in(pending: [Span]) -> Int {
  claim result >= 0

  pending.sum(span => 2 * span.room() + 1)
}

spec fn long_keys(rows: [Row], short: Int) -> Int { rows.count(row => row.key.size > short) }

spec fn rows_held(rows: [Row], span: Span) -> Int { rows.count(row => span.holds(row.key)) }

spec fn are_apart(pending: [Span]) -> Bool {
  every i in 0..pending.size {
    every j in i + 1..pending.size { not pending[i].lower().less(pending[j].upper()) }
  }
}

spec fn all_fit(pending: [Span], rows: [Row], short: Int) -> Bool {
  every span in pending { span.fits(rows_held(rows, span), short) }
}

spec fn holds_long_key(span: Span, rows: [Row], short: Int) -> Bool {
  any row in rows { row.key.size > short and span.holds(row.key) }
}

// Whether the pending work only writes short keys, as long as no drag interrupts it.
spec fn is_plan(pending: [Span], rows: [Row], short: Int) -> Bool {
  are_apart(pending) and all_fit(pending, rows, short)
}

// The most long keys that can be left when a plan is finished.
spec fn long_keys_left(pending: [Span], rows: [Row], short: Int) -> Int {
  long_keys(rows, short)
    - if (any span in pending { holds_long_key(span, rows, short) }) { 1 } else { 0 }
}

spec fn will_shorten(pending: [Span], rows: [Row], short: Int, long: Int) -> Bool {
  is_plan(pending, rows, short) and long_keys_left(pending, rows, short) < long
}

spec fn keeps_plan(
  pending: [Span],
  rows: [Row],
  next_pending: [Span],
  next_rows: [Row],
  short: Int,
) -> Bool {
  not is_plan(pending, rows, short)
    or will_shorten(next_pending, next_rows, short, long_keys_left(pending, rows, short) + 1)
}

proof fn range_is_held(rows: [Row], span: Span, first: Int, count: Int) {
  require is_range_of(rows, span, first, count)

  claim rows_held(rows, span) == count
}

proof fn placing_keeps_plan(
  rest: [Span],
  span: Span,
  first: Size,
  rank: Size,
  count: Size,
  before: [Row],
  pending: [Span],
  after: KeyedBacklog,
  short: Int,
) {
  require rank < count, span.has_room_for(count), is_range_of(before, span, first, count)
  require after.rows.size == before.size
  require every at in 0..before.size { at == first + rank or after.rows[at] == before[at] }

  spec placed = after.rows[first + rank]
  spec above = span.split(rank, count).0
  spec below = span.split(rank, count).1

  require placed.key.bytes == span.target(rank, count), span.holds(placed.key)
  require pending
    == rest + (if rank < count - 1 { [below] } else { [] }) + (if rank > 0 { [above] } else { [] })

  claim keeps_plan(rest + [span], before, pending, after.rows, short)

  prove after.rows == before.with_item_at(first + rank, placed)
  range_is_held(before, span, first, count)
  range_is_held(after.rows, above, first, rank)
  range_is_held(after.rows, below, first + rank + 1, count - rank - 1)
  prove every at in 0..rest.size { (rest + [span])[at] == rest[at] and pending[at] == rest[at] }
  if is_plan(rest + [span], before, short) {
    spans.parts_fit(span, rank, count, short)
    prove every other in rest { not other.lower().less(span.upper()) }
    prove are_apart(pending)
    prove every other in rest { rows_held(after.rows, other) == rows_held(before, other) } by {
      prove not other.holds(placed.key) and not other.holds(before[first + rank].key)
    }

    prove all_fit(pending, after.rows, short)
    prove long_keys(after.rows, short)
      == long_keys(before, short) - if before[first + rank].key.size > short { 1 } else { 0 }
    if before[first + rank].key.size <= short {
      prove every other in rest {
        if holds_long_key(other, before, short) { holds_long_key(other, after.rows, short) }
      }

      prove if holds_long_key(span, before, short) {
        (rank > 0 and holds_long_key(above, after.rows, short))
          or (rank < count - 1 and holds_long_key(below, after.rows, short))
      }
    }
  }
}
