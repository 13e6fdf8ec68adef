import random

// Follows the links from the top down, and checks that they lead back the same way.
fn Lineup.listed(self) -> List<CardId> {
  var cards = List<CardId>()
  while @links[cards.last()].below is some(card) {
    expect @links[card].above == cards.last()
    cards.push(card)
  }

  expect @links[none].above == cards.last()
  cards
}

test "a card is added right beside another, or last" {
  cases: List<(Spot, List<CardId>)> = [
    (:above(7), [9, 7, 2]),
    (:below(7), [7, 9, 2]),
    (:above(2), [7, 9, 2]),
    (:below(2), [7, 2, 9]),
    (:last, [7, 2, 9]),
  ]
  for (spot, expected) in cases {
    var lineup = Lineup([7, 2])
    lineup.add(9, spot)
    expect lineup.listed() == expected

    lineup.remove(9)
    expect lineup.listed() == [7, 2]
  }
}

test "the only card can be removed, and another added" {
  var lineup = Lineup([7])
  lineup.remove(7)
  expect lineup.listed() == []

  lineup.add(2, :last)
  expect lineup.listed() == [2]
}

test "cards are told apart by their marks, however they crowd" (seed: Int) {
  var cards: List<CardId> = [0, 1, 2], lineup = Lineup(cards), rng = random.new(seed)

  // Runs of 100 on one spot use up the marks there. A card that's already listed is moved.
  for _ in 0..4 {
    (anchor, side) = (cards[rng.below(cards.size)], rng.below(4))
    for _ in 0..100 {
      card = CardId(if rng.below(5) == 0 { rng.below(cards.size) } else { cards.size })
      if card == anchor { continue }
      if cards.has(card) { lineup.remove(card) }
      cards.retain(other => other != card)

      at = cards.find(anchor) else panic("the anchor stays")
      spots: List<(Spot, Int)> = [
        (:above(cards[0]), 0),
        (:last, cards.size),
        (:above(anchor), at),
        (:below(anchor), at + 1),
      ]
      (spot, slot) = spots[side]
      lineup.add(card, spot)
      cards.insert(slot, card)
    }

    expect lineup.listed() == cards
    for at in 1..cards.size {
      expect lineup.is_above(cards[at - 1], cards[at])
      expect not lineup.is_above(cards[at], cards[at - 1])
    }
  }
}
