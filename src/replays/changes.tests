// Replays in which cards are created, deleted and relabeled, and filters change.
import server/scenarios
import ../main { Report, expect_replay, lines_for, numbers }

test "cards come, change and go among drags" with scenarios {
  script = """
    card login web
    card billing api
    card search web api
    card banner web done
    card export api
    squad front web -done
    squad back api
    squad leads
    create front outage top urgent
    drag back export before billing
    label login done
    label billing -api web
    drag front billing bottom
    delete banner
    create back audit after export
    filter leads -done
    """
  expect_replay("--boards", script, Report {
    boards: """
      Squad front
        dzz  outage
        n    search
        p    billing

      Squad back
        g    export
        j    audit
        n    search

      Squad leads
        dzz  outage
        g    export
        j    audit
        n    search
        p    billing
      """,
    heading: "5 cards, 3 squads, 2 drags",
    changes: "Created: 2, deleted: 1, relabeled: 2, filters changed: 1",
    boards_compared: 27,
    by_drags: (2, 2),
    by_new_cards: (2, 2),
    longest_key: (3, 3),
  })
}

test "cards are created on empty boards and in an empty backlog" with scenarios {
  script = """
    squad front web
    squad back api
    squad leads
    create leads first top
    delete first
    create front a top
    create back b top
    create front c bottom
    create leads d top api
    create back e bottom web
    """
  expect_replay("--boards", script, Report {
    boards: """
      Squad front
        n    a
        nan  c
        nbb  e

      Squad back
        mzz  d
        nb   b
        nbb  e

      Squad leads
        mzz  d
        n    a
        nan  c
        nb   b
        nbb  e
      """,
    heading: "0 cards, 3 squads, 0 drags",
    changes: "Created: 6, deleted: 1, relabeled: 0, filters changed: 0",
    boards_compared: 24,
    by_new_cards: (6, 6),
    longest_key: (3, 3),
  })
}

test "a create that finds no gap renumbers the cards already there" with scenarios {
  script = "card a\ncard b\nsquad all\n"
    + numbers(1, 11).map(card => "create all n{card} after a\n").join("")
  expect_replay("--boards", script, Report {
    boards: """
      Squad all
        j    a
        jab  n11
        jad  n10
        jag  n9
        jan  n8
        jb   n7
        jd   n6
        jg   n5
        jn   n4
        k    n3
        l    n2
        n    n1
        r    b
      """,
    heading: "2 cards, 1 squad, 0 drags",
    changes: "Created: 11, deleted: 0, relabeled: 0, filters changed: 0",
    boards_compared: 12,
    by_new_cards: (11, 11),
    by_renumbering: (12, 0),
    most_at_once: (13, 1),
    go_renumberings: 1,
    longest_key: (3, 3),
  })
}

test "a card keeps its key while no squad sees it" with scenarios {
  script = """
    card a web
    card b web
    card c web
    card d web
    squad front web -done
    label b done
    drag front d before c
    delete a
    label b done -done -gone web
    label c -done done
    squad late done
    filter front
    drag front c after b
    filter late web -done
    """
  expect_replay("--boards", script, Report {
    boards: """
      Squad front
        k  b
        l  c
        n  d

      Squad late
        k  b
        n  d
      """,
    heading: "4 cards, 2 squads, 2 drags",
    changes: "Created: 0, deleted: 1, relabeled: 3, filters changed: 2",
    boards_compared: 18,
    by_drags: (2, 2),
    longest_key: (1, 1),
  })
}

test "a key that was short stays so when a card is deleted" with scenarios {
  script = lines_for(numbers(1, 10), "card CARD")
    + "squad all\n"
    + lines_for([9, 10], "drag all CARD after c1").repeat(9)
    + "delete c10\nspread 100\n"
  expect_replay("--boards --pace 0", script, Report {
    boards: """
      Squad all
        c      c1
        caaab  c9
        f      c2
        h      c3
        j      c4
        m      c5
        o      c6
        r      c7
        t      c8
      """,
    heading: "10 cards, 1 squad, 18 drags",
    changes: "Created: 0, deleted: 1, relabeled: 0, filters changed: 0",
    boards_compared: 21,
    by_drags: (18, 18),
    by_renumbering: (10, 0),
    most_at_once: (11, 1),
    go_renumberings: 1,
    longest_key: (6, 5),
  })
}
