// These tests call the real Go code.

const everything = Filter {}
const web = Filter { required: ["web"] }

// The web squad sees cards 1, 3 and 4.
fn six_cards() -> OldBacklog {
  var backlog = OldBacklog.new()
  for labels in ["api", "web", "api bug", "web bug", "web", ""] {
    _ = backlog.add(labels.words().map(label => copy label))
  }

  backlog
}

test "a filter needs every required label and no excluded one" {
  backlog = six_cards()
  expect backlog.view(everything) == [0, 1, 2, 3, 4, 5]
  expect backlog.view(Filter { required: ["web", "bug"] }) == [3]
  expect backlog.view(Filter { required: ["web"], excluded: ["bug"] }) == [1, 4]
  expect backlog.view(Filter { excluded: ["web", "api"] }) == [5]
}

fn after_drag(filter: Filter, card: CardId, place: Place) -> List<CardId> {
  var backlog = six_cards()
  backlog.drag(filter, card, place)
  backlog.view(everything)
}

test "a card lands right beside the one that it's dropped on" {
  expect after_drag(web, 4, :top) == [0, 4, 1, 2, 3, 5]
  expect after_drag(web, 1, :bottom) == [0, 2, 3, 4, 1, 5]
  expect after_drag(web, 4, :before(3)) == [0, 1, 2, 4, 3, 5]
  expect after_drag(web, 4, :after(1)) == [0, 1, 4, 2, 3, 5]
}

test "a card that's dropped where it already appears passes no hidden card" {
  place = each(Place.top, Place.before(3), Place.before(1), Place.after(1))
  expect after_drag(web, 1, place) == [0, 1, 2, 3, 4, 5]
}

test "a squad can't drag a hidden card, or drop on one" {
  expect after_drag(web, 0, :top) fails glue.LibraryError { .. }
  expect after_drag(web, 1, :after(2)) fails glue.LibraryError { .. }

  nothing = Filter { required: ["unused"] }
  expect after_drag(nothing, 1, each(Place.top, Place.bottom)) fails glue.LibraryError { .. }
}

test "the eleventh drop into one gap renumbers the whole list" {
  var backlog = six_cards()
  for drag in 0..10 { backlog.drag(everything, 4 + drag % 2, :after(0)) }
  expect backlog.writes() == Writes { dragged: 10, renumbered: 0, renumberings: 0 }

  backlog.drag(everything, 4, :after(0))
  expect backlog.writes() == Writes { dragged: 11, renumbered: 6, renumberings: 1 }
  expect backlog.view(everything) == [0, 4, 5, 1, 2, 3]
}
