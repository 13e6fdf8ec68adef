// Replays of drags, mostly to the ends of the backlog.
import server/scenarios
import ../main { Report, expect_replay, lines_for, numbers }

const thirty_cards = lines_for(numbers(1, 30), "card CARD") + "squad all\n"

// These leave a key of six letters, which is only just short among 30 cards.
const middle_drops = lines_for([17, 16], "drag all CARD after c15").repeat(8)

test "drops at the bottom aren't renumbered" with scenarios {
  drops = lines_for(numbers(1, 10), "drag all CARD bottom").repeat(20)
  expect_replay("", thirty_cards + middle_drops + drops, Report {
    heading: "30 cards, 1 squad, 216 drags",
    boards_compared: 217,
    by_drags: (216, 216),
    by_renumbering: (30, 0),
    most_at_once: (31, 1),
    go_renumberings: 1,
    longest_key: (6, 6),
  })
}

test "drops at the top aren't renumbered, and keep short keys at a slow pace" with scenarios {
  drops = lines_for(numbers(21, 30).reversed(), "drag all CARD top").repeat(20)
  expect_replay("--pace 2", thirty_cards + middle_drops + drops, Report {
    heading: "30 cards, 1 squad, 216 drags",
    boards_compared: 217,
    by_drags: (216, 216),
    by_renumbering: (600, 0),
    most_at_once: (31, 1),
    go_renumberings: 20,
    longest_key: (6, 6),
  })
}

test "drops beside the end cards of a filtered board leave nothing to renumber" with scenarios {
  cards = lines_for(numbers(1, 5), "card CARD web")
    + lines_for(numbers(6, 25), "card CARD")
    + lines_for(numbers(26, 30), "card CARD web")
  var drops = ""
  for at in 0..5 {
    previous = (at + 4) % 5
    drops.add("drag front c{26 + at} after c{26 + previous}\n")
    drops.add("drag front c{5 - at} before c{5 - previous}\n")
  }

  script = "{cards}squad all\nsquad front web\n{middle_drops}{drops.repeat(16)}spread 1000\n"
  expect_replay("--pace 0", script, Report {
    heading: "30 cards, 2 squads, 176 drags",
    boards_compared: 356,
    by_drags: (176, 176),
    by_renumbering: (240, 0),
    most_at_once: (31, 1),
    go_renumberings: 8,
    longest_key: (6, 6),
  })
}

test "a small backlog takes 100 end drops without renumbering" with scenarios {
  script = lines_for(numbers(1, 8), "card CARD")
    + "squad all\n"
    + lines_for([6, 5], "drag all CARD after c4").repeat(5)
    + lines_for(List.filled_by(100, drop => 1 + drop % 3), "drag all CARD bottom")
  expect_replay("", script, Report {
    heading: "8 cards, 1 squad, 110 drags",
    boards_compared: 111,
    by_drags: (110, 110),
    longest_key: (4, 4),
  })
}

test "a board's end with hidden cards beyond it isn't an end of the backlog" with scenarios {
  cards = "card a api\ncard b web\ncard c web\ncard d web\ncard e api\n"
  drags = "drag front b bottom\ndrag front d top\ndrag all e bottom\ndrag all a top\n"
  expect_replay("--boards", "{cards}squad front web\nsquad all\n{drags}", Report {
    boards: """
      Squad front
        i  d
        n  c
        t  b

      Squad all
        e  a
        i  d
        n  c
        t  b
        w  e
      """,
    heading: "5 cards, 2 squads, 4 drags",
    boards_compared: 10,
    by_drags: (2, 2),
    longest_key: (1, 1),
  })
}
