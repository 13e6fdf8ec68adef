// The order that a backlog's cards would have if deleting only hid them. It's a linked list, so
// that a drag costs no more however many cards have been deleted.
part proofs/lineup

import ./backlog { CardId, Place }

data Neighbors { above: CardId?, below: CardId? }

pub type Lineup {
  pub readonly cards: ProofOnly<List<CardId>>,  // From the top down.

  // The links form a ring, in which `none` is both above the first card and below the last.
  links: Map<CardId?, Neighbors>,
}
  claim @cards.all_distinct(card => card)
  claim every at in 0..=@cards.size { are_linked(@links, @cards.get(at - 1), @cards.get(at)) }

spec fn are_linked(links: Map<CardId?, Neighbors>, above: CardId?, below: CardId?) -> Bool {
  links.has(above)
    and links.has(below)
    and links[above].below == below
    and links[below].above == above
}

// How many cards are above this one, or -1 if it isn't in the lineup.
pub spec fn Lineup.rank(self, card: CardId) -> Int { rank_in(@cards, card) }

pub spec fn Lineup.has(self, card: CardId) -> Bool { @rank(card) >= 0 }

// The rank that a card would get at this place, or -1 if the anchor isn't in the lineup.
pub spec fn Lineup.rank_at(self, place: Place) -> Int {
  match place {
    :top => 0
    :bottom => @cards.size
    :before(anchor) => @rank(anchor)
    :after(anchor) => if @has(anchor) { @rank(anchor) + 1 } else { -1 }
  }
}

// Whether this is the smaller lineup, with one more card.
pub spec fn Lineup.is_added_to(self, smaller: Lineup, card: CardId) -> Bool {
  @has(card)
    and not smaller.has(card)
    and @cards.size == smaller.cards.size + 1
    and every other: CardId {
      other == card
        or @rank(other)
          == smaller.rank(other) + if smaller.rank(other) < @rank(card) { 0 } else { 1 }
    }
}

// Whether all the cards but one are there as they were, and in the same order.
pub spec fn Lineup.keeps_others(self, earlier: Lineup, card: CardId) -> Bool {
  every one: CardId {
    one == card
      or (@has(one) == earlier.has(one) and every other: CardId {
        other == card or (@rank(one) < @rank(other)) == (earlier.rank(one) < earlier.rank(other))
      })
  }
}

// The cards are listed from the top down.
pub fn Lineup.new(cards: [CardId]) -> Lineup {
  proved require cards.all_distinct(card => card)

  claim result.cards == cards

  var links = Map<CardId?, Neighbors>()
  links.reserve(cards.size + 1)
  links[none] = Neighbors { above: cards.last(), below: cards.first() }
  for at, card in cards {
    invariant links.get(none) == Neighbors { above: cards.last(), below: cards.first() }
    invariant every done in 0..at {
      links.get(cards[done]) == Neighbors { above: cards.get(done - 1), below: cards.get(done + 1) }
    }

    links[card] = Neighbors { above: cards.get(at - 1), below: cards.get(at + 1) }
  }

  Lineup { cards: proof_only(cards), links }
}

// Puts a new card right beside the anchor, or at that end of the whole lineup.
pub fn Lineup.add(edit self, card: CardId, place: Place) {
  proved require not @has(card) and @rank_at(place) >= 0

  claim @is_added_to(old self, card) and @rank(card) == (old self).rank_at(place)
  claim never panics

  spec at = @rank_at(place)
  (above, below): (CardId?, CardId?) = match place {
    :top => (none, @links[none].below)
    :bottom => (@links[none].above, none)
    :before(anchor) => (@links[anchor].above, anchor)
    :after(anchor) => (anchor, @links[anchor].below)
  }

  prove above == @cards.get(at - 1) and below == @cards.get(at)
  prove are_linked(@links, above, below)
  spec added = @cards[..at] + [card] + @cards[at..]
  proof ranks_shift(@cards, added, at)
  @links[above].below = card
  @links[below].above = card
  @links[card] = Neighbors { above, below }
  prove every gap in 0..=added.size { are_linked(@links, added.get(gap - 1), added.get(gap)) } by {
    if gap < at or gap > at + 1 {
      spec was = if gap < at { gap } else { gap - 1 }
      prove added.get(gap - 1) == @cards.get(was - 1) and added.get(gap) == @cards.get(was)
      prove are_linked(old @links, @cards.get(was - 1), @cards.get(was))
      prove @cards.get(was - 1) != above and @cards.get(was) != below
    }
  }

  @cards = proof_only(added)
}

pub fn Lineup.remove(edit self, card: CardId) {
  proved require @has(card)

  claim (old self).is_added_to(self, card)
  claim never panics

  spec at = @rank(card)
  spec kept = @cards.without(at)
  proof ranks_shift(kept, @cards, at)
  prove are_linked(@links, @cards.get(at - 1), card)
    and are_linked(@links, card, @cards.get(at + 1))
  Neighbors { above, below } = @links[card]
  @links[above].below = below
  @links[below].above = above
  @links.swap_remove(card)
  @cards = proof_only(kept)
}

// Where a card is among just those that exist. It looks both ways, since deleted cards can pile up
// on one side.
pub fn Lineup.place_among(self, card: CardId, exists: fn(CardId) -> Bool) -> Place {
  proved require @has(card)

  claim if result is :before(anchor) | :after(anchor) { exists(anchor) }
  claim match result {
    :top | :after(_) => 0 <= @rank_at(result) <= @rank(card)
      and every at in @rank_at(result)..@rank(card) { not exists(@cards[at]) }
    :bottom | :before(_) => @rank(card) < @rank_at(result)
      and every at in @rank(card) + 1..@rank_at(result) { not exists(@cards[at]) }
  }

  claim terminates

  var highest = card, lowest = card
  loop {
    invariant 0 <= @rank(highest) <= @rank(card) <= @rank(lowest)
    invariant every at in @rank(highest)..@rank(lowest) + 1 {
      at == @rank(card) or not exists(@cards[at])
    }

    decreases @rank(highest)

    proof links_of(self, highest)
    proof links_of(self, lowest)
    highest = @links[highest].above else return :top
    if exists(highest) { return :after(highest) }
    lowest = @links[lowest].below else return :bottom
    if exists(lowest) { return :before(lowest) }
  }
}
