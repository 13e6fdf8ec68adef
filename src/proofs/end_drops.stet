// The rules for end drops, over a whole run. These functions are only proved, and never called.
part of spreading

pub type Action = drag(shown: Set<CardId>, card: CardId, place: Place) | spread(allowance: Size)

// Plays any drags and turns from the first keys, until the promised end drops are used up or
// another drag makes a long key. Returns false if an end drop gets a long key, or a turn writes.
pub fn end_drops_start_no_renumbering(cards: [CardId], actions: [Action], drops: Size) -> Bool {
  require Set.of(cards).size == cards.size
  proved require drops == spans.promised_drops(cards.size)

  claim result

  short = short_size(cards.size)
  var backlog = KeyedBacklog.from_order(cards), spreader = Spreader(), drops_left = drops
  for action in actions {
    invariant backlog.rows.size == cards.size and backlog.keys_fit(short)
    invariant drops_left >= 0 and backlog.has_steps(drops_left)
    invariant spreader.pending.is_empty()

    match action {
      :spread(allowance) => if spreader.spread(edit backlog, allowance) > 0 { return false }
      :drag(shown, card, place) => {
        key = backlog.drag(shown, card, place) else continue
        if backlog.rows.first()?.card == card or backlog.rows.last()?.card == card {
          if drops_left == 0 { break }
          if key.size > short { return false }
          drops_left -= 1
        } else if key.size > short {
          break
        }
      }
    }
  }

  true
}
