// Follows the links from the top down, and checks that they lead back the same way.
fn Lineup.listed(self) -> List<CardId> {
  var cards = List<CardId>()
  while @links[cards.last()].below is some(card) {
    expect @links[card].above == cards.last()
    cards.push(card)
  }

  expect @links[none].above == cards.last()
  cards
}

test "a card is added at either end, or right beside another" {
  cases: List<(Place, List<CardId>)> = [
    (:top, [9, 7, 2]),
    (:before(7), [9, 7, 2]),
    (:after(7), [7, 9, 2]),
    (:before(2), [7, 9, 2]),
    (:after(2), [7, 2, 9]),
    (:bottom, [7, 2, 9]),
  ]
  for (place, expected) in cases {
    var lineup = Lineup([7, 2])
    lineup.add(9, place)
    expect lineup.listed() == expected

    lineup.remove(9)
    expect lineup.listed() == [7, 2]
  }
}

test "the only card can be removed, and another added" {
  var lineup = Lineup([7])
  lineup.remove(7)
  expect lineup.listed() == []

  lineup.add(2, each(Place.top, Place.bottom))
  expect lineup.listed() == [2]
}

test "a card's place is found past any deleted cards" {
  (card, mask) = (CardId(each(0..6)), each(0..64))
  cards: List<CardId> = [0, 1, 2, 3, 4, 5]
  others = cards.filter(other => other != card and ((mask >> other) & 1) == 1)
  (above, below) = (others.filter(other => other < card), others.filter(other => other > card))
  expect match Lineup(cards).place_among(card, other => others.has(other)) {
    :top => above.is_empty()
    :bottom => below.is_empty()
    :before(anchor) => below.first() == anchor
    :after(anchor) => above.last() == anchor
  }
}
