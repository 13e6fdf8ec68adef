// How ranks change when a card is added, and why the marks still ascend after that or a respacing.
part of lineup

spec fn rank_in(cards: [CardId], card: CardId) -> Int { cards.find(card) else -1 }

proof fn ranks_shift(smaller: [CardId], larger: [CardId], at: Int) {
  require larger.size == smaller.size + 1, 0 <= at < larger.size, larger.all_distinct(card => card)
  require every i in 0..smaller.size {
    smaller[i] == larger[if i < at { i } else { i + 1 }]
  }

  claim smaller.all_distinct(card => card)
  claim rank_in(larger, larger[at]) == at and rank_in(smaller, larger[at]) == -1
  claim every other: CardId {
    other == larger[at]
      or rank_in(larger, other)
        == rank_in(smaller, other) + if rank_in(smaller, other) < at { 0 } else { 1 }
  }
}

proof fn marks_shift(
  links: Map<CardId?, Link>,
  larger: [CardId],
  earlier: Map<CardId?, Link>,
  smaller: [CardId],
  at: Int,
) {
  require larger.size == smaller.size + 1, 0 <= at < larger.size, marks_ascend(earlier, smaller)
  require every i in 0..smaller.size {
    mark_at(earlier, smaller, i) == mark_at(links, larger, if i < at { i } else { i + 1 })
  }

  require mark_at(earlier, smaller, at - 1)
    < mark_at(links, larger, at)
    < mark_at(earlier, smaller, at)

  claim marks_ascend(links, larger)

  prove every i in -1..=larger.size {
    i == at
      or mark_at(links, larger, i) == mark_at(earlier, smaller, if i < at { i } else { i - 1 })
  }
}

spec fn have_same_links(links: Map<CardId?, Link>, earlier: Map<CardId?, Link>) -> Bool {
  links.size == earlier.size and every card: CardId? {
    links.has(card) == earlier.has(card)
      and if links.has(card) {
        links[card].above == earlier[card].above and links[card].below == earlier[card].below
      }
  }
}

// Whether `count` cards from `first` on are each a step past the one above, and no other has moved.
spec fn is_respaced(
  links: Map<CardId?, Link>,
  earlier: Map<CardId?, Link>,
  cards: [CardId],
  first: Int,
  count: Int,
  step: Int,
) -> Bool {
  every rank in 0..cards.size {
    mark_at(links, cards, rank)
      == if first <= rank < first + count {
        mark_at(earlier, cards, first - 1) + step * (rank - first + 1)
      } else {
        mark_at(earlier, cards, rank)
      }
  }
}

proof fn respaces_one_more(
  links: Map<CardId?, Link>,
  before: Map<CardId?, Link>,
  earlier: Map<CardId?, Link>,
  cards: [CardId],
  first: Int,
  count: Int,
  step: Int,
) {
  require cards.all_distinct(card => card), 0 <= first, 1 <= count, first + count <= cards.size
  require is_respaced(before, earlier, cards, first, count - 1, step)

  spec card = cards[first + count - 1]

  require links.get(card) is some(link)
    and link.mark == mark_at(earlier, cards, first - 1) + step * count
  require every other in cards { other == card or links.get(other) == before.get(other) }

  claim is_respaced(links, earlier, cards, first, count, step)
}

proof fn respacing_keeps_order(
  links: Map<CardId?, Link>,
  earlier: Map<CardId?, Link>,
  cards: [CardId],
  first: Int,
  count: Int,
  step: Int,
) {
  require 0 <= first, 0 <= count, first + count <= cards.size, step >= 2
  require marks_ascend(earlier, cards), is_respaced(links, earlier, cards, first, count, step)
  require mark_at(earlier, cards, first - 1) + step * (count + 1)
    <= mark_at(earlier, cards, first + count)

  claim marks_ascend(links, cards)
  claim every rank in first..=first + count {
    mark_at(links, cards, rank - 1) + 2 <= mark_at(links, cards, rank)
  }
}
