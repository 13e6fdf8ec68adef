// These tests call the real Go code.
import random

const everything = Filter {}
const web = Filter { required: ["web"] }

// The web squad sees cards 1, 3 and 4.
fn six_cards() -> OldBacklog {
  var backlog = OldBacklog.new()
  for labels in ["api", "web", "api bug", "web bug", "web", ""] {
    _ = backlog.add(labels.words().map(label => copy label))
  }

  backlog
}

test "a filter needs every required label and no excluded one" {
  backlog = six_cards()
  expect backlog.view(everything) == [0, 1, 2, 3, 4, 5]
  expect backlog.view(Filter { required: ["web", "bug"] }) == [3]
  expect backlog.view(Filter { required: ["web"], excluded: ["bug"] }) == [1, 4]
  expect backlog.view(Filter { excluded: ["web", "api"] }) == [5]
}

fn after_drag(filter: Filter, card: CardId, place: Place) -> List<CardId> {
  var backlog = six_cards()
  backlog.drag(filter, card, place)
  backlog.view(everything)
}

test "a card lands right beside the one that it's dropped on" {
  expect after_drag(web, 4, :top) == [0, 4, 1, 2, 3, 5]
  expect after_drag(web, 1, :bottom) == [0, 2, 3, 4, 1, 5]
  expect after_drag(web, 4, :before(3)) == [0, 1, 2, 4, 3, 5]
  expect after_drag(web, 4, :after(1)) == [0, 1, 4, 2, 3, 5]
}

test "a card that's dropped where it already appears passes no hidden card" {
  place = each(Place.top, Place.before(3), Place.before(1), Place.after(1))
  expect after_drag(web, 1, place) == [0, 1, 2, 3, 4, 5]
}

test "a squad can't drag a hidden card, or drop on one" {
  expect after_drag(web, 0, :top) fails glue.LibraryError { .. }
  expect after_drag(web, 1, :after(2)) fails glue.LibraryError { .. }

  nothing = Filter { required: ["unused"] }
  expect after_drag(nothing, 1, each(Place.top, Place.bottom)) fails glue.LibraryError { .. }
}

test "of two faults in a drag or a create, Go's reason names the first" {
  var backlog = six_cards()
  hidden_card = "card 0 isn't on this board"
  expect backlog.drag(web, 0, :after(2)) fails glue.LibraryError { message: hidden_card, .. }
  expect backlog.create(web, 1, :after(0), []) fails glue.LibraryError { message: hidden_card, .. }

  open = Filter { excluded: ["done"] }
  taken = "id 1 is taken"
  expect backlog.create(open, 1, :top, ["done"]) fails glue.LibraryError { message: taken, .. }
}

test "the eleventh drop into one gap renumbers the whole list" {
  var backlog = six_cards()
  for drag in 0..10 { backlog.drag(everything, 4 + drag % 2, :after(0)) }
  expect backlog.writes() == Writes { dragged: 10, renumbered: 0, renumberings: 0 }

  backlog.drag(everything, 4, :after(0))
  expect backlog.writes() == Writes { dragged: 11, renumbered: 6, renumberings: 1 }
  expect backlog.view(everything) == [0, 4, 5, 1, 2, 3]
}

test "the gap at the very top runs out too, and again ten drops later" {
  var backlog = six_cards()
  is_dropped_on_card = each(false, true)
  for drops in 1..=21 {
    board = backlog.view(everything)
    backlog.drag(everything, board[5], if is_dropped_on_card { :before(board[0]) } else { :top })
    expect backlog.view(everything) == board[5..] + board[..5]

    // The drop that causes a renumbering takes half of the new gap.
    renumberings: Size = if drops < 11 { 0 } else if drops < 21 { 1 } else { 2 }
    expect backlog.writes() == Writes { dragged: drops, renumbered: 6 * renumberings, renumberings }
  }
}

test "the gap at the very bottom never runs out" {
  var backlog = six_cards()
  for drag in 0..100 { backlog.drag(everything, drag % 6, :bottom) }
  expect backlog.view(everything) == [4, 5, 0, 1, 2, 3]
  expect backlog.writes() == Writes { dragged: 100, renumbered: 0, renumberings: 0 }
}

test "a created card gets the labels that its board requires, and those that are listed" {
  var backlog = six_cards()
  backlog.create(web, 6, :top, ["bug"])
  expect backlog.view(everything) == [0, 6, 1, 2, 3, 4, 5]
  expect backlog.view(Filter { required: ["web", "bug"] }) == [6, 3]
}

test "the first card in an empty backlog leaves room for just ten above it" {
  var backlog = OldBacklog.new()
  for card in 0..11 { backlog.create(everything, card, :top, []) }
  expect backlog.writes().renumberings == 0

  backlog.create(everything, 11, :top, [])
  expect backlog.writes() == Writes { dragged: 0, created: 12, renumbered: 11, renumberings: 1 }
}

test "a deleted card's id stays taken" {
  var backlog = six_cards()
  backlog.delete(5)
  expect backlog.create(everything, 5, :top, []) fails glue.LibraryError { .. }
  expect backlog.add([]) == 6
}

test "only a deleted card can be restored, and it has its labels" {
  var backlog = six_cards()
  backlog.delete(3)
  backlog.restore(3)
  expect backlog.view(web) == [1, 3, 4]
  expect backlog.restore(each(3, 4, 6)) fails glue.LibraryError { .. }
  expect backlog.writes() == Writes { dragged: 0, created: 1, renumbered: 0, renumberings: 0 }
}

test "a restored card is on the far side of one that has taken its position" {
  (place, order) = each((Place.after(0), [0, 6, 1, 2]), (Place.before(2), [0, 1, 6, 2]))
  var backlog = six_cards()
  backlog.delete(1)
  backlog.create(everything, 6, place, [])
  backlog.restore(1)
  expect backlog.view(everything)[..4] == order
}

test "a restored card keeps its place through a renumbering" {
  var backlog = six_cards()
  backlog.delete(0)
  backlog.delete(2)
  for drag in 0..11 { backlog.drag(everything, 5 - drag % 2, :after(3)) }
  expect backlog.writes().renumberings == 1

  backlog.restore(2)
  backlog.restore(0)
  expect backlog.view(everything) == [0, 1, 2, 3, 5, 4]
}

test "a restore that finds no gap renumbers the cards already there" {
  var backlog = six_cards()
  backlog.create(everything, 6, :after(0), [])
  backlog.delete(6)

  // The last of these is one past card 0, and all are below the deleted card.
  for card in 7..17 {
    backlog.create(everything, card, :before(if card == 7 { 1 } else { card - 1 }), [])
  }

  backlog.restore(6)
  expect backlog.view(everything)[..3] == [0, 6, 16]
  expect backlog.writes() == Writes { dragged: 0, created: 12, renumbered: 16, renumberings: 1 }
}

// The documented rules, on a table that's indexed by card and sorted whenever it's read.
type Table {
  labels: List<List<Text>> = [],
  positions: Map<CardId, Int> = Map(),  // A deleted card has none.
  old_positions: Map<CardId, Int> = Map(),  // Only the deleted cards have one.
  all_cards: List<CardId> = [],  // The order that they'd have if deleting only hid a card.
  writes: Writes = Writes { dragged: 0, renumbered: 0, renumberings: 0 },
}

fn Table.add(edit self, labels: [Text]) -> CardId {
  @labels.push(labels)
  @positions[@labels.size - 1] = 1024 * @labels.size
  @all_cards.push(@labels.size - 1)
  @labels.size - 1
}

fn Table.view(self, filter: Filter) -> List<CardId> {
  @positions.keys().filter(card => filter.shows(@labels[card])).sorted_by(card => @positions[card])
}

// Returns false if the drag is refused.
fn Table.drag(edit self, filter: Filter, card: CardId, place: Place) -> Bool {
  board = @view(filter)
  row = board.find(card) else return false
  (anchor, is_above) = anchor_of(place, board)
  if not board.has(anchor) { return false }
  if anchor == card or board.get(if is_above { row + 1 } else { row - 1 }) == anchor { return true }

  @put_beside(card, anchor, is_above)
  @writes.dragged += 1
  true
}

// Returns false if the card is refused.
fn Table.create(edit self, filter: Filter, place: Place, labels: [Text]) -> Bool {
  if not filter.shows(filter.required + labels) { return false }

  board = @view(filter)
  if board.is_empty() and place is :top | :bottom {
    @positions[@labels.size] = (@positions.values().max() else 0) + 1024
    @all_cards.push(@labels.size)
  } else {
    (anchor, is_above) = anchor_of(place, board)
    if not board.has(anchor) { return false }
    @put_beside(@labels.size, anchor, is_above)
  }

  @labels.push(filter.required + labels)
  @writes.created += 1
  true
}

// Returns false if there's no such card.
fn Table.delete(edit self, card: CardId) -> Bool {
  @old_positions[card] = @positions.swap_remove(card) else return false
  true
}

// Returns false if the card isn't deleted.
fn Table.restore(edit self, card: CardId) -> Bool {
  position = @old_positions.swap_remove(card) else return false
  order = @all_cards.filter(other => other == card or @positions.has(other))
  row = order.find(card) else panic("no card is forgotten")
  if order[..row].any(other => @positions[other] >= position) {
    @give_position(card, order[row - 1], false)
  } else if order[row + 1..].any(other => @positions[other] <= position) {
    @give_position(card, order[row + 1], true)
  } else {
    @positions[card] = position
  }

  @writes.created += 1
  true
}

// The card that a place is beside, and whether the place is above it.
fn anchor_of(place: Place, board: [CardId]) -> (CardId, Bool) {
  match place {
    :top => (board[0], true)
    :bottom => (board[board.size - 1], false)
    :before(other) => (other, true)
    :after(other) => (other, false)
  }
}

fn Table.put_beside(edit self, card: CardId, anchor: CardId, is_above: Bool) {
  @all_cards.retain(other => other != card)
  at = @all_cards.find(anchor) else panic("no card is forgotten")
  @all_cards.insert(if is_above { at } else { at + 1 }, card)
  @give_position(card, anchor, is_above)
}

fn Table.give_position(edit self, card: CardId, anchor: CardId, is_above: Bool) {
  if @position_beside(anchor, is_above) is none { @renumber() }
  @positions[card] = @position_beside(anchor, is_above) else panic("renumbering leaves gaps")
}

fn Table.position_beside(self, anchor: CardId, is_above: Bool) -> Int? {
  here = @positions[anchor]
  neighbor = if is_above {
    @positions.values().filter(position => position < here).max() else 0
  } else {
    @positions.values().filter(position => position > here).min() else return here + 1024
  }

  if (here - neighbor).abs() > 1 { (here + neighbor) / 2 } else { none }
}

fn Table.renumber(edit self) {
  for row, card in @view(everything) {
    @positions[card] = 1024 * (row + 1)
    @writes.renumbered += 1
  }

  @writes.renumberings += 1
}

const filters: List<Filter> = [everything, web, Filter { required: ["web"], excluded: ["done"] }]
const label_sets: List<List<Text>> = [["web"], ["done", "web"], []]

fn is_accepted(call: fn() fails glue.LibraryError) -> Bool {
  call() catch _ { return false }
  true
}

type CardCount = Int where 1 <= it <= 12

test "Go's order, refusals and counts agree with a plain table" (cards: CardCount, seed: Int) {
  var backlog = OldBacklog.new(), model = Table {}, rng = random.new(seed)
  for _ in 0..cards {
    labels = label_sets[rng.below(label_sets.size)]
    expect backlog.add(labels) == model.add(labels)
  }

  // The last of these anchors isn't in the backlog.
  var places: List<Place> = [:top, :bottom]
  for anchor in 0..=cards { places.extend([:before(anchor), :after(anchor)]) }

  // Drags come in runs on one spot, so that gaps run out.
  for _ in 0..8 {
    (filter, place) = (filters[rng.below(filters.size)], places[rng.below(places.size)])
    for _ in 0..rng.below(30) {
      card = CardId(rng.below(cards + 1))
      expect is_accepted(() => backlog.drag(filter, card, place)) == model.drag(filter, card, place)
      expect backlog.view(everything) == model.view(everything)
      expect backlog.view(filter) == model.view(filter)
      expect backlog.writes() == model.writes
    }
  }
}

test "Go and the table still agree while cards come, change, go and come back" (seed: Int) {
  var backlog = OldBacklog.new(), model = Table {}, rng = random.new(seed)
  for _ in 0..8 {
    // Any card that's named may be deleted, hidden or not yet created.
    anchor = CardId(rng.below(model.labels.size + 1))
    places: List<Place> = [:top, :bottom, :before(anchor), :after(anchor)]
    (filter, place) = (filters[rng.below(filters.size)], places[rng.below(places.size)])
    for _ in 0..rng.below(50) {
      card = CardId(rng.below(model.labels.size + 1))
      labels = label_sets[rng.below(label_sets.size)]
      match rng.below(6) {
        0 => expect is_accepted(() => backlog.delete(card)) == model.delete(card)
        1 => {
          // These remove every label, and then add some back.
          edits = label_sets[1].map(label => LabelEdit { label, is_removal: true })
            + labels.map(label => LabelEdit { label })
          expect is_accepted(() => backlog.relabel(card, edits)) == model.positions.has(card)
          if model.positions.has(card) { model.labels[card] = labels }
        }
        2 => {
          expect is_accepted(() => backlog.drag(filter, card, place))
            == model.drag(filter, card, place)
        }
        3 => expect is_accepted(() => backlog.restore(card)) == model.restore(card)
        else => {
          expect is_accepted(() => backlog.create(filter, model.labels.size, place, labels))
            == model.create(filter, place, labels)
        }
      }

      for any_filter in filters { expect backlog.view(any_filter) == model.view(any_filter) }
      expect backlog.writes() == model.writes
    }
  }
}

test "Go and the table agree on every card of a deep pile that's restored" (seed: Int) {
  var backlog = OldBacklog.new(), model = Table {}, rng = random.new(seed)
  for _ in 0..3 { expect backlog.add([]) == model.add([]) }

  // Runs of 100 on one spot use up the lineup's marks there, so it has to space them again.
  places: List<Place> = [:top, :bottom, :before(1), :after(1)]
  for _ in 0..3 {
    place = places[rng.below(places.size)]
    for _ in 0..100 {
      card = model.labels.size
      backlog.create(everything, card, place, [])
      backlog.delete(card)
      expect model.create(everything, place, []) and model.delete(card)
    }

    dragged = CardId(rng.below(3))
    backlog.drag(everything, dragged, place)
    expect model.drag(everything, dragged, place)
  }

  var pile = model.old_positions.keys()
  rng.shuffle(edit pile)
  for card in pile {
    backlog.restore(card)
    expect model.restore(card)
  }

  expect backlog.view(everything) == model.all_cards and backlog.writes() == model.writes
}
