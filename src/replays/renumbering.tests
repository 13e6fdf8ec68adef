// Replays in which `spread` lines renumber a crowded spot.
import server/scenarios
import ../main { Report, expect_replay }

// These leave three keys of up to six letters, where four is short.
const crowded = "card a\ncard b web\ncard c web\ncard d web\ncard e\nsquad all\nsquad front web\n"
  + "drag all d after a\ndrag all c after a\ndrag all b after a\n".repeat(7)

test "a large spread finishes the renumbering, and another writes nothing" with scenarios {
  expect_replay("--boards --pace 0", "{crowded}spread 100\nspread 100\n", Report {
    boards: """
      Squad all
        e     a
        eaah  b
        eaan  c
        eaau  d
        w     e

      Squad front
        eaah  b
        eaan  c
        eaau  d
      """,
    heading: "5 cards, 2 squads, 21 drags",
    boards_compared: 48,
    by_drags: (21, 21),
    by_renumbering: (10, 3),
    most_at_once: (6, 3),
    go_renumberings: 2,
    longest_key: (6, 4),
  })
}

test "changes and a drag come between the writes of a renumbering" with scenarios {
  interruptions = """
    spread 1
    delete c
    create front x after b
    spread 1
    restore c
    drag front d top
    """
  expect_replay("--boards --pace 0", crowded + interruptions, Report {
    boards: """
      Squad all
        e     a
        eaad  d
        eaah  b
        eaak  x
        eaap  c
        w     e

      Squad front
        eaad  d
        eaah  b
        eaak  x
        eaap  c
      """,
    heading: "5 cards, 2 squads, 22 drags",
    changes: "Created: 1, deleted: 1, relabeled: 0, filters changed: 0, restored: 1",
    boards_compared: 56,
    by_drags: (22, 22),
    by_new_cards: (2, 2),
    by_renumbering: (10, 2),
    most_at_once: (6, 1),
    go_renumberings: 2,
    longest_key: (6, 4),
  })
}
