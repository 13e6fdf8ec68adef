// The order that a backlog's cards would have if deleting only hid them. It's a linked list, so
// that a drag costs no more however many cards have been deleted.
import ./backlog { CardId, Place }

data Neighbors { above: CardId?, below: CardId? }

pub type Lineup {
  // The links form a ring, in which `none` is both above the first card and below the last.
  links: Map<CardId?, Neighbors>,
}

// The cards are listed from the top down.
pub fn Lineup.new(cards: [CardId]) -> Lineup {
  var links = Map<CardId?, Neighbors>()
  links.reserve(cards.size + 1)
  links[none] = Neighbors { above: cards.last(), below: cards.first() }
  for at, card in cards {
    links[card] = Neighbors { above: cards.get(at - 1), below: cards.get(at + 1) }
  }

  Lineup { links }
}

// Puts a new card right beside the anchor, or at that end of the whole lineup.
pub fn Lineup.add(edit self, card: CardId, place: Place) {
  (above, below): (CardId?, CardId?) = match place {
    :top => (none, @links[none].below)
    :bottom => (@links[none].above, none)
    :before(anchor) => (@links[anchor].above, anchor)
    :after(anchor) => (anchor, @links[anchor].below)
  }

  @links[above].below = card
  @links[below].above = card
  @links[card] = Neighbors { above, below }
}

pub fn Lineup.remove(edit self, card: CardId) {
  Neighbors { above, below } = @links[card]
  @links[above].below = below
  @links[below].above = above
  @links.swap_remove(card)
}

// Where a card is among just those that exist. It looks both ways, since deleted cards can pile up
// on one side.
pub fn Lineup.place_among(self, card: CardId, exists: fn(CardId) -> Bool) -> Place {
  var highest = card, lowest = card
  loop {
    highest = @links[highest].above else return :top
    if exists(highest) { return :after(highest) }
    lowest = @links[lowest].below else return :bottom
    if exists(lowest) { return :before(lowest) }
  }
}
