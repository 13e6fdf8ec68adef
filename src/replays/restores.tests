// Replays in which deleted cards come back.
import server/scenarios { CommandResult, run_command }
import ../main { Report, expect_replay, numbers, with_file }

test "a restored card is back with its key and labels" with scenarios {
  script = """
    card login web
    card billing api
    card search web api
    card banner web done
    card export api
    squad front web -done
    squad back api
    squad leads
    delete search
    restore search
    """
  expect_replay("--boards", script, Report {
    boards: """
      Squad front
        e  login
        n  search

      Squad back
        j  billing
        n  search
        w  export

      Squad leads
        e  login
        j  billing
        n  search
        r  banner
        w  export
      """,
    heading: "5 cards, 3 squads, 0 drags",
    changes: "Created: 0, deleted: 1, relabeled: 0, filters changed: 0, restored: 1",
    boards_compared: 9,
    by_new_cards: (1, 1),
    longest_key: (1, 1),
  })
}

test "a restored card shows on the boards whose filters now match it" with scenarios {
  script = """
    card a web
    card b web
    card c api
    squad front web
    squad back api
    label a urgent
    delete a
    delete c
    filter front web -urgent
    filter back urgent
    restore a
    restore c
    label c web
    """
  expect_replay("--boards", script, Report {
    boards: """
      Squad front
        n  b
        u  c

      Squad back
        h  a
      """,
    heading: "3 cards, 2 squads, 0 drags",
    changes: "Created: 0, deleted: 2, relabeled: 2, filters changed: 2, restored: 2",
    boards_compared: 18,
    by_new_cards: (2, 2),
    longest_key: (1, 1),
  })
}

test "a restored card doesn't follow a neighbor that was dragged away" with scenarios {
  script = """
    card a
    card b
    card c
    card d
    card e
    squad all
    delete c
    drag all b bottom
    drag all d top
    restore c
    """
  expect_replay("--boards", script, Report {
    boards: """
      Squad all
        dzz  d
        e    a
        n    c
        w    e
        wab  b
      """,
    heading: "5 cards, 1 squad, 2 drags",
    changes: "Created: 0, deleted: 1, relabeled: 0, filters changed: 0, restored: 1",
    boards_compared: 5,
    by_drags: (2, 2),
    by_new_cards: (1, 1),
    longest_key: (3, 3),
  })
}

test "a card is restored to where it was last deleted" with scenarios {
  script = """
    card a web
    card b web
    card c web
    squad front web
    create front x after a
    delete x
    restore x
    drag front x bottom
    delete x
    drag front b top
    restore x
    """
  expect_replay("--boards", script, Report {
    boards: """
      Squad front
        gzz  b
        h    a
        u    c
        uab  x
      """,
    heading: "3 cards, 1 squad, 2 drags",
    changes: "Created: 1, deleted: 2, relabeled: 0, filters changed: 0, restored: 2",
    boards_compared: 8,
    by_drags: (2, 2),
    by_new_cards: (3, 3),
    longest_key: (3, 3),
  })
}

test "cards are restored into an empty backlog in their old order" with scenarios {
  script = """
    card a
    card b
    card c
    card d
    squad all
    delete b
    delete c
    delete a
    delete d
    restore b
    restore d
    restore c
    """
  expect_replay("--boards", script, Report {
    boards: """
      Squad all
        k  b
        q  c
        v  d
      """,
    heading: "4 cards, 1 squad, 0 drags",
    changes: "Created: 0, deleted: 4, relabeled: 0, filters changed: 0, restored: 3",
    boards_compared: 8,
    by_new_cards: (3, 3),
    longest_key: (1, 1),
  })
}

test "cards are restored from the middle of a pile, which a drag has passed" with scenarios {
  script = "card a\ncard b\ncard c\ncard d\nsquad s\ndelete b\n"
    + numbers(1, 9).map(at => "create s n{at} after a\ndelete n{at}\n").join("")
    + "restore n5\ndelete n5\ndrag s d after a\nrestore n5\nrestore b\nrestore n8\nrestore n2\n"
  expect_replay("--boards", script, Report {
    boards: """
      Squad s
        f   a
        k   d
        l   n8
        n   n5
        nn  n2
        o   b
        q   c
      """,
    heading: "4 cards, 1 squad, 1 drag",
    changes: "Created: 9, deleted: 11, relabeled: 0, filters changed: 0, restored: 5",
    boards_compared: 27,
    by_drags: (1, 1),
    by_new_cards: (14, 14),
    longest_key: (2, 2),
  })
}

test "deleted cards keep their places while others are dropped at the ends" with scenarios {
  script = """
    card a web
    card b
    card c
    card d
    squad all
    squad back api
    delete d
    create back x top
    restore d
    delete a
    create all y top
    drag all c top
    drag all b before b
    delete x
    drag all y bottom
    restore a
    restore x
    """
  expected = Report {
    boards: """
      Squad all
        f     a
        jzy   c
        k     b
        qaan  d
        qab   y
        qac   x

      Squad back
        qac   x
      """,
    heading: "4 cards, 2 squads, 3 drags",
    changes: "Created: 2, deleted: 3, relabeled: 0, filters changed: 0, restored: 3",
    boards_compared: 24,
    by_drags: (2, 2),
    by_new_cards: (5, 5),
    longest_key: (4, 4),
  }

  // The file has a tab after each line's first word, and CR LF at its end.
  exported = script.lines().map(line => {
    (first, rest) = line.cut(' ')
    "{first}\t{rest else ""}\r\n"
  })

  with_file("team.cards", exported.join(""), () => {
    expect run_command("replay team.cards --boards") == CommandResult { stdout: expected.printed() }
  })
}

test "a restore that finds no gap renumbers the cards already there" with scenarios {
  script = "card a\ncard b\nsquad all\ncreate all x after a\ndelete x\ncreate all n1 before b\n"
    + numbers(2, 10).map(at => "create all n{at} before n{at - 1}\n").join("")
    + "restore x\n"
  expect_replay("- --boards", script, Report {
    boards: """
      Squad all
        j    a
        jab  x
        jad  n10
        jag  n9
        jan  n8
        jb   n7
        jd   n6
        jg   n5
        jn   n4
        k    n3
        l    n2
        n    n1
        r    b
      """,
    heading: "2 cards, 1 squad, 0 drags",
    changes: "Created: 11, deleted: 1, relabeled: 0, filters changed: 0, restored: 1",
    boards_compared: 14,
    by_new_cards: (12, 12),
    by_renumbering: (12, 0),
    most_at_once: (13, 1),
    go_renumberings: 1,
    longest_key: (3, 3),
  })
}
