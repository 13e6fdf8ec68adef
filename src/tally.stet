// Counts what a replay costs: the records that each backlog rewrites, and how long the keys get.
import ./legacy { Writes }

// The records that one backlog rewrote.
pub data Cost {
  by_drags: Size = 0,
  by_new_cards: Size = 0,
  by_renumbering: Size = 0,
  most_at_once: Size = 0,
}

fn Cost.add(edit self, dragged: Size = 0, created: Size = 0, renumbered: Size = 0) {
  @by_drags += dragged
  @by_new_cards += created
  @by_renumbering += renumbered
  @most_at_once = max(@most_at_once, dragged + created + renumbered)
}

pub data Tally {
  position_cost: Cost = Cost {},
  key_cost: Cost = Cost {},
  full_renumberings: Size = 0,
  longest_key_ever: Size,
}

// Counts what Go wrote for one drag or change, from its totals before and after.
pub fn Tally.count_positions(edit self, before: Writes, after: Writes) {
  @position_cost.add(
    dragged: after.dragged - before.dragged,
    created: after.created - before.created,
    renumbered: after.renumbered - before.renumbered,
  )
  @full_renumberings = after.renumberings
}

pub fn Tally.count_drag(edit self, key: Str) {
  @key_cost.add(dragged: 1)
  @measure(key)
}

pub fn Tally.count_new_card(edit self, key: Str) {
  @key_cost.add(created: 1)
  @measure(key)
}

// Only the keys that a turn leaves are measured, and not those that it writes along the way.
pub fn Tally.count_turn(edit self, rewritten: Size, longest_left: Str) {
  @key_cost.add(renumbered: rewritten)
  @measure(longest_left)
}

fn Tally.measure(edit self, key: Str) { @longest_key_ever = max(@longest_key_ever, key.size) }
