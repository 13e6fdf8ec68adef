// The first squad sees the web cards that aren't done, and the second sees everything.
fn three_cards() -> Catalog {
  var catalog = Catalog()
  _ = catalog.add_card(["web", "web"])
  catalog.add_squad(Filter { required: ["web"], excluded: ["done"] })
  _ = catalog.add_card(["web", "done"])
  _ = catalog.add_card(["api"])
  catalog.add_squad(Filter {})
  catalog
}

fn Catalog.boards(self) -> List<List<CardId>> { @shown.map(cards => cards.keys().sorted()) }

expect three_cards().boards() == [[0], [0, 1, 2]]

test "a created card has the labels that its squad now requires" {
  var catalog = three_cards()
  catalog.set_filter(0, Filter { required: ["api"] })
  expect catalog.create(0, ["bug"]) == 3
  expect catalog.labels[3] == ["api", "bug"]
  expect catalog.boards() == [[2, 3], [0, 1, 2, 3]]
}

test "a new filter doesn't bring a deleted card back, and nor does a new card" {
  var catalog = three_cards()
  catalog.delete(2)
  catalog.set_filter(0, Filter {})
  _ = catalog.create(0, [])
  expect catalog.boards() == [[0, 1, 3], [0, 1, 3]]
}

test "one edit removes a label that was given twice" {
  var catalog = three_cards()
  catalog.relabel(0, [LabelEdit { label: "web", is_removal: true }])
  expect catalog.boards() == [[], [0, 1, 2]]
}

test "labels are edited from left to right" {
  (done, undone) = (LabelEdit { label: "done" }, LabelEdit { label: "done", is_removal: true })
  var catalog = three_cards()
  catalog.relabel(0, [undone, done])
  catalog.relabel(1, [done, undone])
  expect catalog.boards() == [[1], [0, 1, 2]]
}

test "a restored card has the labels that it last had, and shows by the filters as they now are" {
  var catalog = three_cards()
  catalog.delete(2)
  catalog.restore(2)
  catalog.relabel(2, [LabelEdit { label: "bug" }])
  catalog.delete(2)
  catalog.set_filter(0, Filter { required: ["bug"] })
  catalog.set_filter(1, Filter { excluded: ["api"] })
  catalog.restore(2)
  expect catalog.labels[2] == ["api", "bug"]
  expect catalog.boards() == [[2], [0, 1]]
}
