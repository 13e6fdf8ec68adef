// These tests run the real main, which calls the real Go code.
import glue
import sim
import tasks
import server/scenarios { CommandResult, run_command }
import ./legacy { Legacy }

const sprint: Str = embed "../examples/sprint.cards"

fn with_tool(scene: fn()) {
  scenarios.run(main, autostart: false, files: [("sprint.cards", sprint)], scene)
}

const sprint_boards = """
  Squad front
    dzz   search
    e     login

  Squad back
    dzz   search
    g     export
    j     billing

  Squad leads
    dzz   search
    dzzn  banner
    e     login
    g     export
    j     billing


  """

const sprint_summary = """
  5 cards, 3 squads, 3 drags
  Boards compared: 12
  Mismatches: 0

  Records rewritten           Positions  Keys
    to give the first keys            0     5
    by drags                          3     3
    by renumbering                    0     0
    in all                            3     8
    most in one drag or turn          1     1

  Whole-list renumberings in Go: 0
  Letters in the longest key: 4 at most, 4 at the end

  """

test "a script is replayed from a file or from standard input" with scenarios {
  with_tool(() => {
    expect run_command("replay sprint.cards --boards")
      == CommandResult { stdout: sprint_boards + sprint_summary }
    expect run_command("replay", input: sprint) == CommandResult { stdout: sprint_summary }
    expect run_command("replay -", input: sprint) == CommandResult { stdout: sprint_summary }
    expect run_command("replay", input: "").stdout.starts_with("0 cards, 0 squads, 0 drags\n")
  })
}

test "a script that's missing or wrong exits with 2" with scenarios {
  with_tool(() => {
    expect run_command("replay x")
      == CommandResult { exit_code: 2, stderr: "cards: \"x\": no such file or folder\n" }
    expect run_command("replay", input: "card a\nsquad web web\ndrag web a top")
      == CommandResult { exit_code: 2, stderr: "cards: line 3: squad web can't see a\n" }
  })
}

test "each mismatch is reported, and the exit code is 1" with scenarios {
  boards: List<List<Size>> = [[0], [0, 1], [1, 0, 9]]
  for board in boards { Legacy.view.answer_next(board) }
  with_tool(() => {
    ended = run_command("replay", input: "card a\ncard b\nsquad all\ndrag all b top\nspread 1")
    expect ended.exit_code == 1
    expect ended.stdout.starts_with("""
      Mismatch after the first keys were given: squad all, row 2 has no card by position and b by key
      Mismatch after the drag on line 4: squad all, row 1 has a by position and b by key
      Mismatch after the renumbering at line 5: squad all, row 3 has unknown card 9 by position and no card by key
      2 cards, 1 squad, 1 drag
      Boards compared: 3
      Mismatches: 3
      """)
  })
}

test "a generated script can be replayed" with scenarios {
  with_tool(() => {
    script = run_command("generate --cards 9 --squads 2 --drags 30").stdout
    ended = run_command("replay", input: script)
    expect ended.exit_code == 0 and ended.stdout.starts_with("9 cards, 2 squads, 30 drags\n")
  })
}

test "a number that's out of range exits with 2" with scenarios {
  with_tool(() => {
    for arguments in [
      "generate --cards 0",
      "generate --squads 0",
      "generate --crowding 101",
      "replay --pace -1",
    ] {
      expect run_command(arguments).exit_code == 2
    }
  })
}

test "a card that Go has lost from the start is reported" with scenarios {
  Legacy.view.answer_next([1])
  with_tool(() => {
    ended = run_command("replay", input: "card a\ncard b\nsquad all")
    expect ended.exit_code == 1
    expect ended.stdout.lines()[0]
      == "Mismatch after the first keys were given: squad all, row 1 has b by position and a by key"
  })
}

test "mismatches are still reported when Go refuses a drag" with scenarios {
  // Go's filter wrongly hides b, so Go won't drag it either.
  for _ in 0..3 { Legacy.view.answer_next([0]) }
  Legacy.drag.answer_next(glue.LibraryError { message: "card 1 isn't on this board" })
  with_tool(() => {
    ended = run_command("replay", input: "card a\ncard b\nsquad all\ndrag all b top\nspread 1")
    expect ended.exit_code == 1
    expect ended.stdout.starts_with("""
      Mismatch after the first keys were given: squad all, row 2 has no card by position and b by key
      Mismatch after the drag on line 4: squad all, Go refused it: card 1 isn't on this board
      Mismatch after the drag on line 4: squad all, row 1 has a by position and b by key
      Mismatch after the renumbering at line 5: squad all, row 1 has a by position and b by key
      2 cards, 1 squad, 1 drag
      Boards compared: 3
      Mismatches: 4
      """)
  })
}

test "a mismatch is reported even if Go later stops the program" with scenarios {
  Legacy.view.answer_next([0])

  // A count of writes that falls is a panic, as a crash in Go is.
  sim.allow_panics(1)
  for dragged in [Size(1), 0] {
    Legacy.writes.answer_next(legacy.Writes { dragged, renumbered: 0, renumberings: 0 })
  }

  scenarios.run(() => tasks.isolated(main) catch _ { 101 }, autostart: false, () => {
    ended = run_command("replay", input: "card a\ncard b\nsquad all\ndrag all b top")
    expect ended.exit_code == 101
    expect ended.stdout.lines() == [
      "Mismatch after the first keys were given: squad all, row 2 has no card by position and b by key",
    ]
  })
}

test "the report's figures are in the right places when the two costs differ" with scenarios {
  cards = "card a\ncard b\ncard c\ncard d\ncard e\nsquad all\n"
  drops = "drag all e after a\ndrag all d after a\ndrag all c after a\n".repeat(10)

  // Go renumbers all five cards at drops 11 and 21. The last turn shortens the three dragged keys.
  with_tool(() => {
    expect run_command("replay --pace 0", input: "{cards}{drops}spread 100").stdout == """
      5 cards, 1 squad, 30 drags
      Boards compared: 32
      Mismatches: 0

      Records rewritten           Positions  Keys
        to give the first keys            0     5
        by drags                         30    30
        by renumbering                   10     3
        in all                           40    38
        most in one drag or turn          6     3

      Whole-list renumberings in Go: 2
      Letters in the longest key: 8 at most, 4 at the end

      """
  })
}

test "the pace is 8 by default" with scenarios {
  with_tool(() => {
    // With this seed the favorite spot isn't an end, so there's renumbering to do.
    input = run_command("generate --cards 40 --squads 1 --drags 100 --crowding 100 --seed 2").stdout
    by_default = run_command("replay", input: input)
    for pace in 7..=9 {
      expect (run_command("replay --pace {pace}", input: input) == by_default) == (pace == 8)
    }
  })
}
