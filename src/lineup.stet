// The order that a backlog's cards would have if deleting only hid them. It's a linked list, so
// that a drag doesn't shift the deleted cards. Each card also has a mark, and those ascend, so that
// a restore doesn't walk past them.
part proofs/lineup, proofs/marks

import ./backlog { CardId }
import ./order_keys { OrderKey }
import ./proofs/orders { is_inserted, is_moved }

const end_mark = 1 << 62  // The mark of the bottom. That of the top is 0.

// Where a card goes among all the others. A Place, in contrast, is on one squad's board.
pub type Spot = above(CardId) | below(CardId) | last

type Mark = Int where 0 <= it <= end_mark
data Link { above: CardId?, below: CardId?, mark: Mark }

pub type Lineup {
  pub readonly cards: ProofOnly<List<CardId>>,  // From the top down.

  // The links form a ring, in which `none` is both above the first card and below the last.
  links: Map<CardId?, Link>,
}
  claim @cards.all_distinct(card => card)
  claim every at in 0..=@cards.size { are_linked(@links, @cards.get(at - 1), @cards.get(at)) }
  claim @links.size == @cards.size + 1 and every card: CardId { @links.has(card) == @has(card) }
  claim @links[none].mark == 0 and marks_ascend(@links, @cards)

spec fn are_linked(links: Map<CardId?, Link>, above: CardId?, below: CardId?) -> Bool {
  links.has(above)
    and links.has(below)
    and links[above].below == below
    and links[below].above == above
}

// The mark at this rank, where -1 is the top, and the rank after the last is the bottom.
spec fn mark_at(links: Map<CardId?, Link>, cards: [CardId], rank: Int) -> Int {
  if rank < 0 { return 0 }
  if rank < cards.size and links.get(cards[rank]) is some(link) { link.mark } else { end_mark }
}

spec fn marks_ascend(links: Map<CardId?, Link>, cards: [CardId]) -> Bool {
  every i in -1..cards.size {
    every j in i + 1..=cards.size { mark_at(links, cards, i) < mark_at(links, cards, j) }
  }
}

// How many cards are above this one, or -1 if it isn't in the lineup.
pub spec fn Lineup.rank(self, card: CardId) -> Int { rank_in(@cards, card) }

pub spec fn Lineup.has(self, card: CardId) -> Bool { @rank(card) >= 0 }

// The rank that a card would get at this spot, or -1 if the anchor isn't in the lineup.
pub spec fn Lineup.rank_at(self, spot: Spot) -> Int {
  match spot {
    :above(anchor) => @rank(anchor)
    :below(anchor) => if @has(anchor) { @rank(anchor) + 1 } else { -1 }
    :last => @cards.size
  }
}

// Whether this is the smaller lineup, with one more card.
pub spec fn Lineup.is_added_to(self, smaller: Lineup, card: CardId) -> Bool {
  @has(card)
    and not smaller.has(card)
    and @cards.size == smaller.cards.size + 1
    and every other: CardId {
      other == card
        or @rank(other)
          == smaller.rank(other) + if smaller.rank(other) < @rank(card) { 0 } else { 1 }
    }
}

// Whether all the cards but one are there as they were, and in the same order.
pub spec fn Lineup.keeps_others(self, earlier: Lineup, card: CardId) -> Bool {
  every one: CardId {
    one == card
      or (@has(one) == earlier.has(one) and every other: CardId {
        other == card or (@rank(one) < @rank(other)) == (earlier.rank(one) < earlier.rank(other))
      })
  }
}

// The cards are listed from the top down.
pub fn Lineup.new(cards: [CardId]) -> Lineup {
  proved require cards.all_distinct(card => card)

  claim result.cards == cards

  step = end_mark / (cards.size + 1)
  var links = Map<CardId?, Link>()
  links.reserve(cards.size + 1)
  links[none] = Link { above: cards.last(), below: cards.first(), mark: 0 }
  for at, card in cards {
    invariant links.get(none) == Link { above: cards.last(), below: cards.first(), mark: 0 }
    invariant links.size == at + 1
    invariant every other: CardId { links.has(other) == cards[..at].has(other) }
    invariant every done in 0..at {
      links.get(cards[done]) is some(link)
        and link.above == cards.get(done - 1)
        and link.below == cards.get(done + 1)
        and link.mark == step * (done + 1)
    }

    prove not links.has(card)
    links[card] = Link { above: cards.get(at - 1), below: cards.get(at + 1), mark: step * (at + 1) }
  }

  Lineup { cards: proof_only(cards), links }
}

// Puts a new card right beside the anchor, or last of all.
pub fn Lineup.add(edit self, card: CardId, spot: Spot) {
  proved require not @has(card) and @rank_at(spot) >= 0

  claim @is_added_to(old self, card) and @rank(card) == (old self).rank_at(spot)
  claim never panics

  spec at = @rank_at(spot)
  (above, below): (CardId?, CardId?) = match spot {
    :above(anchor) => (@links[anchor].above, anchor)
    :below(anchor) => (anchor, @links[anchor].below)
    :last => (@links[none].above, none)
  }

  prove above == @cards.get(at - 1) and below == @cards.get(at)
  @make_room(above, below, proof_only(at))
  mark = @links[above].mark + @room(above, below) / 2
  spec spaced = @links
  prove are_linked(@links, above, below)
  spec added = @cards[..at] + [card] + @cards[at..]
  proof ranks_shift(@cards, added, at)
  @links[above].below = card
  @links[below].above = card
  @links[card] = Link { above, below, mark }
  prove every gap in 0..=added.size { are_linked(@links, added.get(gap - 1), added.get(gap)) } by {
    if gap < at or gap > at + 1 {
      spec was = if gap < at { gap } else { gap - 1 }
      prove added.get(gap - 1) == @cards.get(was - 1) and added.get(gap) == @cards.get(was)
      prove are_linked(spaced, @cards.get(was - 1), @cards.get(was))
      prove @cards.get(was - 1) != above and @cards.get(was) != below
    }
  }

  proof marks_shift(@links, added, spaced, @cards, at)
  @cards = proof_only(added)
}

pub fn Lineup.remove(edit self, card: CardId) {
  proved require @has(card)

  claim (old self).is_added_to(self, card)
  claim never panics

  spec at = @rank(card)
  spec kept = @cards.without(at)
  proof ranks_shift(kept, @cards, at)
  prove are_linked(@links, @cards.get(at - 1), card)
    and are_linked(@links, card, @cards.get(at + 1))
  Link { above, below, .. } = @links[card]
  @links[above].below = below
  @links[below].above = above
  @links.swap_remove(card)
  prove every gap in 0..=kept.size { are_linked(@links, kept.get(gap - 1), kept.get(gap)) } by {
    if gap != at {
      spec was = if gap < at { gap } else { gap + 1 }
      prove kept.get(gap - 1) == @cards.get(was - 1) and kept.get(gap) == @cards.get(was)
      prove are_linked(old @links, @cards.get(was - 1), @cards.get(was))
      prove @cards.get(was - 1) != above and @cards.get(was) != below
    }
  }

  prove every rank in -1..=kept.size {
    mark_at(@links, kept, rank)
      == mark_at(old @links, @cards, if rank < at { rank } else { rank + 1 })
  }

  @cards = proof_only(kept)
}

pub fn Lineup.is_above(self, card: CardId, other: CardId) -> Bool {
  proved require @has(card) and @has(other)

  claim result == (@rank(card) < @rank(other))
  claim never panics

  @links[card].mark < @links[other].mark
}

// How far apart two cards' marks are. They stand for the top and the bottom if they're none.
fn Lineup.room(self, above: CardId?, below: CardId?) -> Int {
  (if below is none { end_mark } else { @links[below].mark }) - @links[above].mark
}

// Leaves a mark free between two neighbors, by evenly spacing the narrowest run of cards around
// them that has room. A longer run needs wider steps, which keeps it from being needed again soon.
fn Lineup.make_room(edit self, take above: CardId?, take below: CardId?, at: ProofOnly<Int>) {
  proved require 0 <= at <= @cards.size and above == @cards.get(at - 1) and below == @cards.get(at)

  claim @cards == old @cards and mark_at(@links, @cards, at - 1) + 2 <= mark_at(@links, @cards, at)
  claim never panics
  claim terminates

  var gaps = 1
  spec var first = at
  spec size = @cards.size
  while @room(above, below) / gaps <= gaps and (above is not none or below is not none) {
    invariant 0 <= first <= at < first + gaps <= @cards.size + 1
    invariant above == @cards.get(first - 1) and below == @cards.get(first + gaps - 1)
    decreases size + 1 - gaps

    if above is not none {
      above = @links[above].above
      gaps += 1
      spec first -= 1
    }

    if below is not none {
      below = @links[below].below
      gaps += 1
    }
  }

  (low, step) = (@links[above].mark, @room(above, below) / gaps)
  prove low == mark_at(@links, @cards, first - 1)
  prove step >= 2 and low + step * gaps <= mark_at(@links, @cards, first + gaps - 1)
  var card = above
  for done in 1..gaps {
    invariant card == @cards.get(first + done - 2)
    invariant have_same_links(@links, old @links) and @links[none].mark == 0
    invariant is_respaced(@links, old @links, @cards, first, done - 1, step)

    spec before = @links
    prove are_linked(old @links, card, @cards.get(first + done - 1))
    card = @links[card].below
    prove card == @cards[first + done - 1] and @links.has(card)
    @links[card].mark = low + step * done
    proof respaces_one_more(@links, before, old @links, @cards, first, done, step)
  }

  proof respacing_keeps_order(@links, old @links, @cards, first, gaps - 1, step)
}
