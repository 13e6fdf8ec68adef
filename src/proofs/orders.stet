// How inserting or moving one card changes a list of cards.
import ../backlog { CardId }

pub spec fn is_inserted(before: [CardId], after: [CardId], slot: Int, card: CardId) -> Bool {
  after.size == before.size + 1
    and 0 <= slot <= before.size
    and after[slot] == card
    and every at in 0..after.size {
      at == slot or after[at] == before[if at < slot { at } else { at - 1 }]
    }
}

pub proof fn inserting_keeps_cards(before: [CardId], after: [CardId], slot: Int, card: CardId) {
  require is_inserted(before, after, slot, card)

  claim every other: CardId { after.has(other) == (other == card or before.has(other)) }

  prove every at in 0..before.size { after.has(before[at]) } by {
    prove before[at] == after[if at < slot { at } else { at + 1 }]
  }
}

pub spec fn is_moved(before: [CardId], after: [CardId], from: Int, slot: Int) -> Bool {
  to = if slot <= from { slot } else { slot - 1 }
  after.size == before.size
    and 0 <= from < before.size
    and 0 <= to < before.size
    and after[to] == before[from]
    and every at in 0..after.size {
      at == to
        or after[at]
          == before[if to < at <= from { at - 1 } else if from <= at < to { at + 1 } else { at }]
    }
}

pub proof fn moving_keeps_cards(before: [CardId], after: [CardId], from: Int, slot: Int) {
  require is_moved(before, after, from, slot)

  claim every card: CardId { after.has(card) == before.has(card) }

  prove every at in 0..before.size { after.has(before[at]) } by {
    prove at == from
      or before[at]
        == after[if slot <= at < from { at + 1 } else if from < at < slot { at - 1 } else { at }]
  }
}
