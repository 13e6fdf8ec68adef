// These tests run the real main, which calls the real Go code.
import glue
import sim
import tasks
import server/scenarios { CommandResult, run_command }
import ./legacy { Legacy }

const sprint: Str = embed "../examples/sprint.cards"

fn with_tool(scene: fn()) {
  scenarios.run(main, autostart: false, files: [("sprint.cards", sprint)], scene)
}

// What a replay with no mismatches prints. Each pair of counts is Go's, and then the keys'.
data Report {
  boards: Text = "",
  heading: Text,
  changes: Text? = none,
  boards_compared: Int,
  by_drags: (Int, Int) = (0, 0),
  by_new_cards: (Int, Int) = (0, 0),
  by_renumbering: (Int, Int) = (0, 0),
  most_at_once: (Int, Int) = (1, 1),
  go_renumberings: Int = 0,
  longest_key: (Int, Int),  // The letters at most, and at the end.
}

// This shares no code with report.stet, which it checks. Its counts have to be under 1,000.
fn Report.printed(self) -> Text {
  cards = @heading.cut(' ').0.to_int() else panic("a heading begins with the count of cards")
  rows = [(0, cards), @by_drags, @by_new_cards, @by_renumbering]

  var lines = List<Text>()
  if @boards != "" { lines.extend([@boards, ""]) }
  lines.push(@heading)
  if @changes is some(counts) { lines.push(counts) }
  lines.extend([
    "Boards compared: {@boards_compared}",
    "Mismatches: 0",
    "",
    "Records rewritten           Positions  Keys",
    table_row("to give the first keys", (0, cards)),
    table_row("by drags", @by_drags),
  ])
  if @changes is not none { lines.push(table_row("by new cards", @by_new_cards)) }
  lines.extend([
    table_row("by renumbering", @by_renumbering),
    table_row("in all", (rows.sum(row => row.0), rows.sum(row => row.1))),
    table_row("most in one drag or turn", @most_at_once),
    "",
    "Whole-list renumberings in Go: {@go_renumberings}",
    "Letters in the longest key: {@longest_key.0} at most, {@longest_key.1} at the end",
  ])
  lines.join("\n") + "\n"
}

fn table_row(title: Str, counts: (Int, Int)) -> Text {
  (positions, keys) = ("{counts.0}", "{counts.1}")
  "  {title.pad_end(24)}{positions.pad_start(11)}{keys.pad_start(6)}"
}

fn expect_replay(options: Str, input: Str, expected: Report) {
  with_tool(() => {
    expect run_command("replay {options}", input: input)
      == CommandResult { stdout: expected.printed() }
  })
}

fn refusal(message: Str) -> CommandResult {
  CommandResult { exit_code: 2, stderr: "cards: {message}\n" }
}

fn expect_refusal(input: Str, message: Str) {
  with_tool(() => {
    for command in ["replay", "replay --boards"] {
      expect run_command(command, input: input) == refusal(message)
    }
  })
}

// A line for each of these cards, whose name replaces the word CARD.
fn lines_for(cards: [Int], line: Str) -> Text {
  cards.map(card => line.replace("CARD", "c{card}") + "\n").join("")
}

fn numbers(first: Int, last: Int) -> List<Int> {
  List.filled_by(last - first + 1, at => first + at)
}

const sprint_boards = """
  Squad front
    dzz   search
    e     login

  Squad back
    dzz   search
    g     export
    j     billing

  Squad leads
    dzz   search
    dzzn  banner
    e     login
    g     export
    j     billing


  """

const sprint_summary = """
  5 cards, 3 squads, 3 drags
  Boards compared: 12
  Mismatches: 0

  Records rewritten           Positions  Keys
    to give the first keys            0     5
    by drags                          3     3
    by renumbering                    0     0
    in all                            3     8
    most in one drag or turn          1     1

  Whole-list renumberings in Go: 0
  Letters in the longest key: 4 at most, 4 at the end

  """

test "a script is replayed from a file or from standard input" with scenarios {
  with_tool(() => {
    expect run_command("replay sprint.cards --boards")
      == CommandResult { stdout: sprint_boards + sprint_summary }
    expect run_command("replay", input: sprint) == CommandResult { stdout: sprint_summary }
    expect run_command("replay -", input: sprint) == CommandResult { stdout: sprint_summary }
    expect run_command("replay", input: "spread 0").stdout
      .starts_with("0 cards, 0 squads, 0 drags\n")
  })
}

test "a script that's missing exits with 2" with scenarios {
  with_tool(() => {
    expect run_command("replay x") == refusal("\"x\": no such file or folder")
  })
}

test "a script that's wrong exits with 2" with scenarios {
  expect_refusal("card a\nsquad web web\ndrag web a top", "line 3: squad web can't see a")
}

test "each mismatch is reported, and the exit code is 1" with scenarios {
  boards: List<List<Size>> = [[0], [0, 1], [1, 0, 9]]
  for board in boards { Legacy.view.answer_next(board) }
  with_tool(() => {
    ended = run_command("replay", input: "card a\ncard b\nsquad all\ndrag all b top\nspread 1")
    expect ended.exit_code == 1
    expect ended.stdout.starts_with("""
      Mismatch after the first keys were given: squad all, row 2 has no card by position and b by key
      Mismatch after the drag on line 4: squad all, row 1 has a by position and b by key
      Mismatch after the renumbering at line 5: squad all, row 3 has unknown card 9 by position and no card by key
      2 cards, 1 squad, 1 drag
      Boards compared: 3
      Mismatches: 3
      """)
  })
}

test "a generated script can be replayed" with scenarios {
  with_tool(() => {
    script = run_command("generate --cards 9 --squads 2 --drags 30").stdout
    ended = run_command("replay", input: script)
    expect ended.exit_code == 0 and ended.stdout.starts_with("9 cards, 2 squads, 30 drags\n")
  })
}

test "a number that's out of range exits with 2" with scenarios {
  with_tool(() => {
    for arguments in [
      "generate --cards 0",
      "generate --squads 0",
      "generate --crowding 101",
      "replay --pace -1",
    ] {
      expect run_command(arguments).exit_code == 2
    }
  })
}

test "a card that Go has lost from the start is reported" with scenarios {
  Legacy.view.answer_next([1])
  with_tool(() => {
    ended = run_command("replay", input: "card a\ncard b\nsquad all")
    expect ended.exit_code == 1
    expect ended.stdout.lines()[0]
      == "Mismatch after the first keys were given: squad all, row 1 has b by position and a by key"
  })
}

test "mismatches are still reported when Go refuses a drag" with scenarios {
  // Go's filter wrongly hides b, so Go won't drag it either.
  for _ in 0..3 { Legacy.view.answer_next([0]) }
  Legacy.drag.answer_next(glue.LibraryError { message: "card 1 isn't on this board" })
  with_tool(() => {
    ended = run_command("replay", input: "card a\ncard b\nsquad all\ndrag all b top\nspread 1")
    expect ended.exit_code == 1
    expect ended.stdout.starts_with("""
      Mismatch after the first keys were given: squad all, row 2 has no card by position and b by key
      Mismatch after the drag on line 4: squad all, Go refused it: card 1 isn't on this board
      Mismatch after the drag on line 4: squad all, row 1 has a by position and b by key
      Mismatch after the renumbering at line 5: squad all, row 1 has a by position and b by key
      2 cards, 1 squad, 1 drag
      Boards compared: 3
      Mismatches: 4
      """)
  })
}

test "a mismatch is reported even if Go later stops the program" with scenarios {
  Legacy.view.answer_next([0])

  // A count of writes that falls is a panic, as a crash in Go is.
  sim.allow_panics(1)
  for dragged in [Size(1), 0] {
    Legacy.writes.answer_next(legacy.Writes { dragged, renumbered: 0, renumberings: 0 })
  }

  scenarios.run(() => tasks.isolated(main) catch _ { 101 }, autostart: false, () => {
    ended = run_command("replay", input: "card a\ncard b\nsquad all\ndrag all b top")
    expect ended.exit_code == 101
    expect ended.stdout.lines() == [
      "Mismatch after the first keys were given: squad all, row 2 has no card by position and b by key",
    ]
  })
}

test "the report's figures are in the right places when the two costs differ" with scenarios {
  cards = "card a\ncard b\ncard c\ncard d\ncard e\nsquad all\n"
  drops = "drag all e after a\ndrag all d after a\ndrag all c after a\n".repeat(10)

  // Go renumbers all five cards at drops 11 and 21. The last turn shortens the three dragged keys.
  with_tool(() => {
    expect run_command("replay --pace 0", input: "{cards}{drops}spread 100").stdout == """
      5 cards, 1 squad, 30 drags
      Boards compared: 32
      Mismatches: 0

      Records rewritten           Positions  Keys
        to give the first keys            0     5
        by drags                         30    30
        by renumbering                   10     3
        in all                           40    38
        most in one drag or turn          6     3

      Whole-list renumberings in Go: 2
      Letters in the longest key: 8 at most, 4 at the end

      """
  })
}

test "the pace is 8 by default" with scenarios {
  with_tool(() => {
    // With this seed the favorite spot isn't an end, so there's renumbering to do.
    input = run_command("generate --cards 40 --squads 1 --drags 100 --crowding 100 --seed 2").stdout
    by_default = run_command("replay", input: input)
    for pace in 7..=9 {
      expect (run_command("replay --pace {pace}", input: input) == by_default) == (pace == 8)
    }
  })
}

const thirty_cards = lines_for(numbers(1, 30), "card CARD") + "squad all\n"

// These leave a key of six letters, which is only just short among 30 cards.
const middle_drops = lines_for([17, 16], "drag all CARD after c15").repeat(8)

test "drops at the bottom aren't renumbered" with scenarios {
  drops = lines_for(numbers(1, 10), "drag all CARD bottom").repeat(20)
  expect_replay("", thirty_cards + middle_drops + drops, Report {
    heading: "30 cards, 1 squad, 216 drags",
    boards_compared: 217,
    by_drags: (216, 216),
    by_renumbering: (30, 0),
    most_at_once: (31, 1),
    go_renumberings: 1,
    longest_key: (6, 6),
  })
}

test "drops at the top aren't renumbered, and keep short keys at a slow pace" with scenarios {
  drops = lines_for(numbers(21, 30).reversed(), "drag all CARD top").repeat(20)
  expect_replay("--pace 2", thirty_cards + middle_drops + drops, Report {
    heading: "30 cards, 1 squad, 216 drags",
    boards_compared: 217,
    by_drags: (216, 216),
    by_renumbering: (600, 0),
    most_at_once: (31, 1),
    go_renumberings: 20,
    longest_key: (6, 6),
  })
}

test "drops beside the end cards of a filtered board leave nothing to renumber" with scenarios {
  cards = lines_for(numbers(1, 5), "card CARD web")
    + lines_for(numbers(6, 25), "card CARD")
    + lines_for(numbers(26, 30), "card CARD web")
  var drops = ""
  for at in 0..5 {
    previous = (at + 4) % 5
    drops.add("drag front c{26 + at} after c{26 + previous}\n")
    drops.add("drag front c{5 - at} before c{5 - previous}\n")
  }

  script = "{cards}squad all\nsquad front web\n{middle_drops}{drops.repeat(16)}spread 1000\n"
  expect_replay("--pace 0", script, Report {
    heading: "30 cards, 2 squads, 176 drags",
    boards_compared: 356,
    by_drags: (176, 176),
    by_renumbering: (240, 0),
    most_at_once: (31, 1),
    go_renumberings: 8,
    longest_key: (6, 6),
  })
}

test "a small backlog takes 100 end drops without renumbering" with scenarios {
  script = lines_for(numbers(1, 8), "card CARD")
    + "squad all\n"
    + lines_for([6, 5], "drag all CARD after c4").repeat(5)
    + lines_for(List.filled_by(100, drop => 1 + drop % 3), "drag all CARD bottom")
  expect_replay("", script, Report {
    heading: "8 cards, 1 squad, 110 drags",
    boards_compared: 111,
    by_drags: (110, 110),
    longest_key: (4, 4),
  })
}

test "a board's end with hidden cards beyond it isn't an end of the backlog" with scenarios {
  cards = "card a api\ncard b web\ncard c web\ncard d web\ncard e api\n"
  drags = "drag front b bottom\ndrag front d top\ndrag all e bottom\ndrag all a top\n"
  expect_replay("--boards", "{cards}squad front web\nsquad all\n{drags}", Report {
    boards: """
      Squad front
        i  d
        n  c
        t  b

      Squad all
        e  a
        i  d
        n  c
        t  b
        w  e
      """,
    heading: "5 cards, 2 squads, 4 drags",
    boards_compared: 10,
    by_drags: (2, 2),
    longest_key: (1, 1),
  })
}

test "a script with no squads passes" with scenarios {
  expect_replay("", "card a\ncard b\nspread 5\n", Report {
    heading: "2 cards, 0 squads, 0 drags",
    boards_compared: 0,
    most_at_once: (0, 0),
    longest_key: (1, 1),
  })
}

test "a change that Go refuses is reported with its line, and played on the keys" with scenarios {
  Legacy.relabel.answer_next(glue.LibraryError { message: "locked" })
  Legacy.delete.answer_next(glue.LibraryError { message: "in use" })
  with_tool(() => {
    ended = run_command("replay", input: "card a\nsquad open -done\nlabel a done\ndelete a")
    expect ended.exit_code == 1
    expect ended.stdout.starts_with("""
      Mismatch after the change on line 3: Go refused it: locked
      Mismatch after the change on line 3: squad open, row 1 has a by position and no card by key
      Mismatch after the change on line 4: Go refused it: in use
      Mismatch after the change on line 4: squad open, row 1 has a by position and no card by key
      1 card, 1 squad, 0 drags
      Created: 0, deleted: 1, relabeled: 1, filters changed: 0
      Boards compared: 3
      Mismatches: 4
      """)
  })
}

test "a create that Go refuses doesn't put later cards out of step" with scenarios {
  Legacy.create.answer_next(glue.LibraryError { message: "full" })
  with_tool(() => {
    ended = run_command("replay", input: "squad all\ncreate all a top\ncreate all b top\ndelete a")
    expect ended.exit_code == 1
    expect ended.stdout.starts_with("""
      Mismatch after the change on line 2: squad all, Go refused it: full
      Mismatch after the change on line 2: squad all, row 1 has no card by position and a by key
      Mismatch after the change on line 3: squad all, row 2 has no card by position and a by key
      Mismatch after the change on line 4: Go refused it: card 0 isn't in the backlog
      0 cards, 1 squad, 0 drags
      """)
  })
}

test "cards come, change and go among drags" with scenarios {
  script = """
    card login web
    card billing api
    card search web api
    card banner web done
    card export api
    squad front web -done
    squad back api
    squad leads
    create front outage top urgent
    drag back export before billing
    label login done
    label billing -api web
    drag front billing bottom
    delete banner
    create back audit after export
    filter leads -done
    """
  expect_replay("--boards", script, Report {
    boards: """
      Squad front
        dzz  outage
        n    search
        p    billing

      Squad back
        g    export
        j    audit
        n    search

      Squad leads
        dzz  outage
        g    export
        j    audit
        n    search
        p    billing
      """,
    heading: "5 cards, 3 squads, 2 drags",
    changes: "Created: 2, deleted: 1, relabeled: 2, filters changed: 1",
    boards_compared: 27,
    by_drags: (2, 2),
    by_new_cards: (2, 2),
    longest_key: (3, 3),
  })
}

test "a card keeps its key while no squad sees it" with scenarios {
  script = """
    card a web
    card b web
    card c web
    card d web
    squad front web -done
    label b done
    drag front d before c
    delete a
    label b done -done -gone web
    label c -done done
    squad late done
    filter front
    drag front c after b
    filter late web -done
    """
  expect_replay("--boards", script, Report {
    boards: """
      Squad front
        k  b
        l  c
        n  d

      Squad late
        k  b
        n  d
      """,
    heading: "4 cards, 2 squads, 2 drags",
    changes: "Created: 0, deleted: 1, relabeled: 3, filters changed: 2",
    boards_compared: 18,
    by_drags: (2, 2),
    longest_key: (1, 1),
  })
}

test "cards are created on empty boards and in an empty backlog" with scenarios {
  script = """
    squad front web
    squad back api
    squad leads
    create leads first top
    delete first
    create front a top
    create back b top
    create front c bottom
    create leads d top api
    create back e bottom web
    """
  expect_replay("--boards", script, Report {
    boards: """
      Squad front
        n    a
        nan  c
        nbb  e

      Squad back
        mzz  d
        nb   b
        nbb  e

      Squad leads
        mzz  d
        n    a
        nan  c
        nb   b
        nbb  e
      """,
    heading: "0 cards, 3 squads, 0 drags",
    changes: "Created: 6, deleted: 1, relabeled: 0, filters changed: 0",
    boards_compared: 24,
    by_new_cards: (6, 6),
    longest_key: (3, 3),
  })
}

test "a create that finds no gap renumbers the cards already there" with scenarios {
  script = "card a\ncard b\nsquad all\n"
    + numbers(1, 11).map(card => "create all n{card} after a\n").join("")
  expect_replay("--boards", script, Report {
    boards: """
      Squad all
        j    a
        jab  n11
        jad  n10
        jag  n9
        jan  n8
        jb   n7
        jd   n6
        jg   n5
        jn   n4
        k    n3
        l    n2
        n    n1
        r    b
      """,
    heading: "2 cards, 1 squad, 0 drags",
    changes: "Created: 11, deleted: 0, relabeled: 0, filters changed: 0",
    boards_compared: 12,
    by_new_cards: (11, 11),
    by_renumbering: (12, 0),
    most_at_once: (13, 1),
    go_renumberings: 1,
    longest_key: (3, 3),
  })
}

test "a key that was short stays so when a card is deleted" with scenarios {
  script = lines_for(numbers(1, 10), "card CARD")
    + "squad all\n"
    + lines_for([9, 10], "drag all CARD after c1").repeat(9)
    + "delete c10\nspread 100\n"
  expect_replay("--boards --pace 0", script, Report {
    boards: """
      Squad all
        c      c1
        caaab  c9
        f      c2
        h      c3
        j      c4
        m      c5
        o      c6
        r      c7
        t      c8
      """,
    heading: "10 cards, 1 squad, 18 drags",
    changes: "Created: 0, deleted: 1, relabeled: 0, filters changed: 0",
    boards_compared: 21,
    by_drags: (18, 18),
    by_renumbering: (10, 0),
    most_at_once: (11, 1),
    go_renumberings: 1,
    longest_key: (6, 5),
  })
}

test "a script with changes is refused whole at its first mistake" with scenarios {
  (input, message) = each(
    (
      "card a web\ncard b api\nsquad front web\nlabel b web\ndrag front b top\n"
        + "filter front web -api\ndrag front a before b\ndelete nobody\n",
      "line 7: squad front can't see b",
    ),
    (
      "card a\nsquad all\ncreate all b after a\n" + "delete b\ncreate all b top\n",
      "line 5: a deleted card was already called b",
    ),
    (
      "squad front web\ncreate front a top done\nfilter front web -done\n"
        + "create front b top\ncreate front c after b done\n",
      "line 5: squad front couldn't see c",
    ),
  )
  expect_refusal(input, message)
}

test "a restored card is back with its key and labels" with scenarios {
  script = """
    card login web
    card billing api
    card search web api
    card banner web done
    card export api
    squad front web -done
    squad back api
    squad leads
    delete search
    restore search
    """
  expect_replay("--boards", script, Report {
    boards: """
      Squad front
        e  login
        n  search

      Squad back
        j  billing
        n  search
        w  export

      Squad leads
        e  login
        j  billing
        n  search
        r  banner
        w  export
      """,
    heading: "5 cards, 3 squads, 0 drags",
    changes: "Created: 0, deleted: 1, relabeled: 0, filters changed: 0, restored: 1",
    boards_compared: 9,
    by_new_cards: (1, 1),
    longest_key: (1, 1),
  })
}

test "a restored card doesn't follow a neighbor that was dragged away" with scenarios {
  script = """
    card a
    card b
    card c
    card d
    card e
    squad all
    delete c
    drag all b bottom
    drag all d top
    restore c
    """
  expect_replay("--boards", script, Report {
    boards: """
      Squad all
        dzz  d
        e    a
        n    c
        w    e
        wab  b
      """,
    heading: "5 cards, 1 squad, 2 drags",
    changes: "Created: 0, deleted: 1, relabeled: 0, filters changed: 0, restored: 1",
    boards_compared: 5,
    by_drags: (2, 2),
    by_new_cards: (1, 1),
    longest_key: (3, 3),
  })
}

test "cards are restored into an empty backlog in their old order" with scenarios {
  script = """
    card a
    card b
    card c
    card d
    squad all
    delete b
    delete c
    delete a
    delete d
    restore b
    restore d
    restore c
    """
  expect_replay("--boards", script, Report {
    boards: """
      Squad all
        k  b
        q  c
        v  d
      """,
    heading: "4 cards, 1 squad, 0 drags",
    changes: "Created: 0, deleted: 4, relabeled: 0, filters changed: 0, restored: 3",
    boards_compared: 8,
    by_new_cards: (3, 3),
    longest_key: (1, 1),
  })
}

test "a restored card shows on the boards whose filters now match it" with scenarios {
  script = """
    card a web
    card b web
    card c api
    squad front web
    squad back api
    label a urgent
    delete a
    delete c
    filter front web -urgent
    filter back urgent
    restore a
    restore c
    label c web
    """
  expect_replay("--boards", script, Report {
    boards: """
      Squad front
        n  b
        u  c

      Squad back
        h  a
      """,
    heading: "3 cards, 2 squads, 0 drags",
    changes: "Created: 0, deleted: 2, relabeled: 2, filters changed: 2, restored: 2",
    boards_compared: 18,
    by_new_cards: (2, 2),
    longest_key: (1, 1),
  })
}

test "a card is restored to where it was last deleted" with scenarios {
  script = """
    card a web
    card b web
    card c web
    squad front web
    create front x after a
    delete x
    restore x
    drag front x bottom
    delete x
    drag front b top
    restore x
    """
  expect_replay("--boards", script, Report {
    boards: """
      Squad front
        gzz  b
        h    a
        u    c
        uab  x
      """,
    heading: "3 cards, 1 squad, 2 drags",
    changes: "Created: 1, deleted: 2, relabeled: 0, filters changed: 0, restored: 2",
    boards_compared: 8,
    by_drags: (2, 2),
    by_new_cards: (3, 3),
    longest_key: (3, 3),
  })
}

test "a wrong restore or an unknown line is refused" with scenarios {
  (input, message) = each(
    (
      "card a\ncard b\nsquad all\ndelete a\nrestore a\ndrag all a bottom\nrestore a\n",
      "line 7: a isn't deleted",
    ),
    (
      "card a\ncard b\nsquad all\ndelete a\nrestore a\ndelete b\nrestore b top\n",
      "line 7: expected restore CARD",
    ),
    (
      "card a\nsquad all\ndelete a\nundo a\n",
      "line 4: expected card NAME, squad NAME, drag SQUAD CARD PLACE or spread COUNT, "
        + "or a change: create, delete, restore, label or filter",
    ),
  )
  expect_refusal(input, message)
}

test "a comment without a space is refused, and isn't read as labels" with scenarios {
  (input, line_number) = each(
    ("card a web\ncard b web\nsquad s #everything\n", 3),
    ("card a web\nsquad s\ncreate s #12 top web # fine\nlabel #12 -web #was web\n", 4),
  )
  expect_refusal(
    input,
    "line {line_number}: a label can't begin with #, and a comment needs a space after its #",
  )
}

test "a pasted dash or space is refused, with its code" with scenarios {
  (input, message) = each(
    (
      "card a web done\ncard b web\nsquad s web \u{2013}done\n",
      "line 3: a label can't begin with the dash U+2013, which isn't a plain -",
    ),
    (
      "card a web\u{a0}\ncard b web\nsquad s web\n",
      "line 1: this has U+00A0, which isn't a plain space",
    ),
    ("\u{feff}\u{feff}card a\n", "line 1: this has U+FEFF, which isn't a plain space"),
  )
  expect_refusal(input, message)
}

test "pasted text is fine in a comment, as is a dash in a name or inside a label" with scenarios {
  half_year = "\u{646}\u{6cc}\u{645}\u{200c}\u{633}\u{627}\u{644}"
  script = """
    \u{feff}#pasted\u{a0}from a page \u{2013} as it was
    card #12 c# q1\u{2013}q2
    card \u{2013}x c# {half_year}
    card b q1\u{2013}q2
    squad #1 c# # \u{2013}done,\u{a0}#later
    squad rest -{half_year}
    drag #1 #12 after \u{2013}x

    """
  expect_replay("--boards", script, Report {
    boards: """
      Squad #1
        n  \u{2013}x
        q  #12

      Squad rest
        q  #12
        u  b
      """,
    heading: "3 cards, 2 squads, 1 drag",
    boards_compared: 4,
    by_drags: (1, 1),
    longest_key: (1, 1),
  })
}

const empty_script = "the script is empty: it has nothing but blank lines and comments"

test "an empty script is refused, such as a failed generate leaves" with scenarios {
  notes = "\u{feff}# Exported cards\r\n\r\n  #none\r\n"
  scenarios.run(main, autostart: false, files: [("notes.cards", notes)], () => {
    expect run_command("replay --boards", input: run_command("generate --cards 0").stdout)
      == refusal(empty_script)
    expect run_command("replay notes.cards") == refusal(empty_script)
  })
}

test "among blank lines and comments, any one line is enough to pass" with scenarios {
  filler = each("", "\n", " \t\r\n\n", "#\n", "# card a\n\n  #squad s\r\n")
  (start, line) = (each("", "\u{feff}"), each("", "card a", "squad s", "spread 0"))
  with_tool(() => {
    for input in ["{start}{filler}{line}", "{start}{line} # Why\n{filler}"] {
      ended = run_command("replay", input: input)
      if line == "" {
        expect ended == refusal(empty_script)
      } else {
        expect ended.exit_code == 0 and ended.stdout.contains("Mismatches: 0\n")
      }
    }
  })
}

test "cards are restored from the middle of a pile, which a drag has passed" with scenarios {
  script = "card a\ncard b\ncard c\ncard d\nsquad s\ndelete b\n"
    + numbers(1, 9).map(at => "create s n{at} after a\ndelete n{at}\n").join("")
    + "restore n5\ndelete n5\ndrag s d after a\nrestore n5\nrestore b\nrestore n8\nrestore n2\n"
  expect_replay("--boards", script, Report {
    boards: """
      Squad s
        f   a
        k   d
        l   n8
        n   n5
        nn  n2
        o   b
        q   c
      """,
    heading: "4 cards, 1 squad, 1 drag",
    changes: "Created: 9, deleted: 11, relabeled: 0, filters changed: 0, restored: 5",
    boards_compared: 27,
    by_drags: (1, 1),
    by_new_cards: (14, 14),
    longest_key: (2, 2),
  })
}
