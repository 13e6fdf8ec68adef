// How a card's rank follows from the links, and changes when another card is added.
part of lineup

spec fn rank_in(cards: [CardId], card: CardId) -> Int { cards.find(card) else -1 }

proof fn ranks_shift(smaller: [CardId], larger: [CardId], at: Int) {
  require larger.size == smaller.size + 1, 0 <= at < larger.size, larger.all_distinct(card => card)
  require every i in 0..smaller.size {
    smaller[i] == larger[if i < at { i } else { i + 1 }]
  }

  claim smaller.all_distinct(card => card)
  claim rank_in(larger, larger[at]) == at and rank_in(smaller, larger[at]) == -1
  claim every other: CardId {
    other == larger[at]
      or rank_in(larger, other)
        == rank_in(smaller, other) + if rank_in(smaller, other) < at { 0 } else { 1 }
  }
}

proof fn links_of(lineup: Lineup, card: CardId) {
  require lineup.has(card)

  spec rank = lineup.rank(card)
  claim lineup.links.has(card)
  claim if lineup.links[card].above is some(above) {
    rank > 0 and lineup.rank(above) == rank - 1
  } else {
    rank == 0
  }

  claim if lineup.links[card].below is some(below) {
    lineup.rank(below) == rank + 1
  } else {
    rank == lineup.cards.size - 1
  }
}
