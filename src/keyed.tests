fn six_cards() -> KeyedBacklog {
  keys: List<OrderKey> = ["b", "c", "g", "gb", "t", "z"]
  KeyedBacklog(List.filled_by(6, card => Row { card, key: keys[card] }))
}

fn all_cards(backlog: KeyedBacklog) -> List<CardId> { backlog.rows.map(row => row.card) }

const web = Set.of<CardId>([1, 3, 4])

fn after_drag(card: CardId, place: Place) -> List<CardId> {
  var backlog = six_cards()
  _ = backlog.drag(web, card, place)
  all_cards(backlog)
}

test "a card lands right beside the one that it's dropped on" {
  expect after_drag(4, :top) == [0, 4, 1, 2, 3, 5]
  expect after_drag(1, :bottom) == [0, 2, 3, 4, 1, 5]
  expect after_drag(4, :before(3)) == [0, 1, 2, 4, 3, 5]
  expect after_drag(4, :after(1)) == [0, 1, 4, 2, 3, 5]
}

test "a hidden card's key isn't reused, though it's halfway between the visible ones" {
  keys: List<OrderKey> = ["c", "e", "g", "x"]
  var backlog = KeyedBacklog(List.filled_by(4, card => Row { card, key: keys[card] }))
  expect backlog.drag(Set.of<CardId>([0, 2, 3]), 3, :after(0)) == "d"
}

test "an end drop takes a step, however it's written and on any board" {
  shown = Set.of<CardId>([0, 2, 4])
  drops: List<(Place, OrderKey)> = [
    (:top, "dzz"),
    (:before(0), "dzz"),
    (:bottom, "wab"),
    (:after(4), "wab"),
  ]
  for (place, key) in drops {
    var backlog = KeyedBacklog.from_order([0, 1, 2, 3, 4])
    expect backlog.drag(shown, 2, place) == key
  }
}

// What the person who drags expects to see on their own board.
fn expected_board(board: [CardId], card: CardId, place: Place) -> List<CardId> {
  if place == :before(card) or place == :after(card) { return board }

  var expected = List<CardId>()
  if place == :top { expected.push(card) }
  for other in board {
    if place == :before(other) { expected.push(card) }
    if other != card { expected.push(other) }
    if place == :after(other) { expected.push(card) }
  }

  if place == :bottom { expected.push(card) }
  expected
}

test "every drag on every view of six cards lands where it was dropped" {
  mask = each(1..64)
  board = all_cards(six_cards()).filter(card => ((mask >> card) & 1) == 1)
  shown = Set.of(board)
  var places: List<Place> = [:top, :bottom]
  for anchor in board { places.extend([:before(anchor), :after(anchor)]) }

  for card in board {
    for place in places {
      var backlog = six_cards()
      key = backlog.drag(shown, card, place)
      expected = expected_board(board, card, place)
      expect backlog.view(shown) == expected
      expect (key is none) == (expected == board)
    }
  }
}

test "cards get their first keys in the order that they're listed" {
  expect KeyedBacklog.from_order([]).rows == []
  expect KeyedBacklog.from_order([7, 2]).rows
    == [Row { card: 7, key: "j" }, Row { card: 2, key: "r" }]
}

test "a card that's created on any view of six cards lands where it was dropped" {
  mask = each(1..64)
  board = all_cards(six_cards()).filter(card => ((mask >> card) & 1) == 1)
  var places: List<Place> = [:top, :bottom]
  for anchor in board { places.extend([:before(anchor), :after(anchor)]) }

  for place in places {
    var backlog = six_cards()
    _ = backlog.create(Set.of(board), 6, place)
    expect backlog.view(Set.of(board + [6])) == expected_board(board, 6, place)
    expect backlog.rows.filter(row => row.card != 6) == six_cards().rows
  }
}

test "a card that's created on an empty board goes last in the whole backlog" {
  var backlog = six_cards()
  _ = backlog.create(Set(), 6, each(Place.top, Place.bottom))
  expect all_cards(backlog) == [0, 1, 2, 3, 4, 5, 6]
}

test "a card that's created in an empty backlog gets the middle key" {
  var backlog = six_cards()
  for card in 0..6 { backlog.delete(card) }
  expect backlog.create(Set(), 6, each(Place.top, Place.bottom)) == "n"
}

test "a step at an end counts the card that's being created, and those held before" {
  var backlog = KeyedBacklog.from_order([0, 1, 2])
  expect backlog.rows[2].key == "u" and backlog.create(Set(), 3, :bottom) == "uab"

  for card in 0..3 { backlog.delete(card) }
  expect backlog.create(Set(), 4, :bottom) == "uac"
}

test "deleted cards get their keys back, in whatever order they're restored" {
  (first, stride) = (each(0..6), each(1, 5))
  var backlog = six_cards()
  for card in 0..6 { backlog.delete(card) }
  for turn in 0..6 { _ = backlog.restore((first + turn * stride) % 6) }
  expect backlog.rows == six_cards().rows
}

test "a restored card is where a hidden one would be, after any two drags" {
  gone = CardId(each(0..6))
  shown = Set.of(all_cards(six_cards()).filter(card => card != gone))
  var drags = List<(CardId, Place)>()
  for card in shown {
    drags.extend([(card, :top), (card, :bottom)])
    for anchor in shown {
      drags.extend([(card, :before(anchor)), (card, :after(anchor))])
    }
  }

  for first in drags {
    for second in drags {
      var backlog = six_cards(), hiding = six_cards()
      backlog.delete(gone)
      for (card, place) in [first, second] {
        _ = backlog.drag(shown, card, place)
        _ = hiding.drag(shown, card, place)
      }

      others = backlog.rows
      _ = backlog.restore(gone)
      expect all_cards(backlog) == all_cards(hiding)
      expect backlog.rows.filter(row => row.card != gone) == others
    }
  }
}

test "a restored card gets a new key only if its own was taken or passed" {
  // A card that's created between "c" and "g" gets "e".
  cases: List<(OrderKey, Place, OrderKey)> = [
    ("d", :before(2), "d"),
    ("e", :before(2), "d"),
    ("f", :before(2), "d"),
    ("dn", :before(2), "dn"),
    ("d", :after(0), "f"),
    ("e", :after(0), "f"),
    ("fn", :after(0), "fn"),
  ]
  for (old_key, place, key) in cases {
    keys: List<OrderKey> = ["c", old_key, "g"]
    var backlog = KeyedBacklog(List.filled_by(3, card => Row { card, key: keys[card] }))
    backlog.delete(1)
    expect backlog.create(Set.of<CardId>([0, 2]), 3, place) == "e"
    expect backlog.restore(1) == key
  }
}

test "a card that's created on an empty board goes below the deleted cards too" {
  var backlog = six_cards()
  backlog.delete(5)
  _ = backlog.create(Set(), 6, each(Place.top, Place.bottom))
  _ = backlog.restore(5)
  expect all_cards(backlog) == [0, 1, 2, 3, 4, 5, 6]
}

test "a restored card counts toward the most held, and takes a step if it needs a key at an end" {
  var backlog = KeyedBacklog.from_order([0, 1, 2])
  backlog.delete(2)
  expect backlog.create(Set.of<CardId>([1]), 3, :bottom) == "nb"
  expect backlog.rekey(2, "v") and backlog.most_cards == 3
  expect backlog.restore(2) == "vab" and backlog.most_cards == 4
}

test "a restored card's place is found past any deleted cards" {
  (card, mask) = (CardId(each(0..6)), each(0..64))
  kept = all_cards(six_cards()).filter(other => other == card or ((mask >> other) & 1) == 1)
  var backlog = six_cards()
  for other in 0..6 {
    if other == card or not kept.has(other) { backlog.delete(other) }
  }

  _ = backlog.restore(card)
  expect all_cards(backlog) == kept
}
