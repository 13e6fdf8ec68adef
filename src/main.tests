// These tests run the real main, which calls the real Go code. The ones here are about the command
// itself. Those in replays/ are about what a script does, and share the helpers below.
import sim
import tasks
import server/scenarios { CommandResult, run_command }
import ./legacy { Legacy }

pub fn with_tool(scene: fn()) { scenarios.run(main, autostart: false, scene) }

pub fn with_file(name: Str, contents: Str, scene: fn()) {
  scenarios.run(main, autostart: false, files: [(name, contents)], scene)
}

// What a replay with no mismatches prints. Each pair of counts is Go's, and then the keys'.
pub data Report {
  boards: Text = "",
  heading: Text,
  changes: Text? = none,
  boards_compared: Int,
  by_drags: (Int, Int) = (0, 0),
  by_new_cards: (Int, Int) = (0, 0),
  by_renumbering: (Int, Int) = (0, 0),
  most_at_once: (Int, Int) = (1, 1),
  go_renumberings: Int = 0,
  longest_key: (Int, Int),  // The letters at most, and at the end.
}

// This shares no code with report.stet, which it checks. Its counts have to be under 1,000.
pub fn Report.printed(self) -> Text {
  cards = @heading.cut(' ').0.to_int() else panic("a heading begins with the count of cards")
  rows = [(0, cards), @by_drags, @by_new_cards, @by_renumbering]

  var lines = List<Text>()
  if @boards != "" { lines.extend([@boards, ""]) }
  lines.push(@heading)
  if @changes is some(counts) { lines.push(counts) }
  lines.extend([
    "Boards compared: {@boards_compared}",
    "Mismatches: 0",
    "",
    "Records rewritten           Positions  Keys",
    table_row("to give the first keys", (0, cards)),
    table_row("by drags", @by_drags),
  ])
  if @changes is not none { lines.push(table_row("by new cards", @by_new_cards)) }
  lines.extend([
    table_row("by renumbering", @by_renumbering),
    table_row("in all", (rows.sum(row => row.0), rows.sum(row => row.1))),
    table_row("most in one drag or turn", @most_at_once),
    "",
    "Whole-list renumberings in Go: {@go_renumberings}",
    "Letters in the longest key: {@longest_key.0} at most, {@longest_key.1} at the end",
  ])
  lines.join("\n") + "\n"
}

fn table_row(title: Str, counts: (Int, Int)) -> Text {
  (positions, keys) = ("{counts.0}", "{counts.1}")
  "  {title.pad_end(24)}{positions.pad_start(11)}{keys.pad_start(6)}"
}

pub fn expect_replay(options: Str, input: Str, expected: Report) {
  with_tool(() => {
    expect run_command("replay {options}", input: input)
      == CommandResult { stdout: expected.printed() }
  })
}

pub fn refusal(message: Str) -> CommandResult {
  CommandResult { exit_code: 2, stderr: "cards: {message}\n" }
}

pub fn expect_refusal(input: Str, message: Str) {
  with_tool(() => {
    for command in ["replay", "replay --boards"] {
      expect run_command(command, input: input) == refusal(message)
    }
  })
}

// A line for each of these cards, whose name replaces the word CARD.
pub fn lines_for(cards: [Int], line: Str) -> Text {
  cards.map(card => line.replace("CARD", "c{card}") + "\n").join("")
}

pub fn numbers(first: Int, last: Int) -> List<Int> {
  List.filled_by(last - first + 1, at => first + at)
}

const sprint: Str = embed "../examples/sprint.cards"

const sprint_boards = """
  Squad front
    dzz   search
    e     login

  Squad back
    dzz   search
    g     export
    j     billing

  Squad leads
    dzz   search
    dzzn  banner
    e     login
    g     export
    j     billing


  """

const sprint_summary = """
  5 cards, 3 squads, 3 drags
  Boards compared: 12
  Mismatches: 0

  Records rewritten           Positions  Keys
    to give the first keys            0     5
    by drags                          3     3
    by renumbering                    0     0
    in all                            3     8
    most in one drag or turn          1     1

  Whole-list renumberings in Go: 0
  Letters in the longest key: 4 at most, 4 at the end

  """

test "a script is replayed from a file or from standard input" with scenarios {
  with_file("sprint.cards", sprint, () => {
    expect run_command("replay sprint.cards --boards")
      == CommandResult { stdout: sprint_boards + sprint_summary }
    expect run_command("replay", input: sprint) == CommandResult { stdout: sprint_summary }
    expect run_command("replay -", input: sprint) == CommandResult { stdout: sprint_summary }
    expect run_command("replay", input: "spread 0").stdout
      .starts_with("0 cards, 0 squads, 0 drags\n")
  })
}

test "a script that's missing exits with 2, whatever is on standard input" with scenarios {
  with_tool(() => {
    expect run_command("replay missing.cards", input: "card a\n")
      == refusal("\"missing.cards\": no such file or folder")
    expect run_command("replay x") == refusal("\"x\": no such file or folder")
  })
}

test "the report's figures are in the right places when the two costs differ" with scenarios {
  cards = "card a\ncard b\ncard c\ncard d\ncard e\nsquad all\n"
  drops = "drag all e after a\ndrag all d after a\ndrag all c after a\n".repeat(10)

  // Go renumbers all five cards at drops 11 and 21. The last turn shortens the three dragged keys.
  with_tool(() => {
    expect run_command("replay --pace 0", input: "{cards}{drops}spread 100").stdout == """
      5 cards, 1 squad, 30 drags
      Boards compared: 32
      Mismatches: 0

      Records rewritten           Positions  Keys
        to give the first keys            0     5
        by drags                         30    30
        by renumbering                   10     3
        in all                           40    38
        most in one drag or turn          6     3

      Whole-list renumberings in Go: 2
      Letters in the longest key: 8 at most, 4 at the end

      """
  })
}

test "the pace is 8 by default" with scenarios {
  with_tool(() => {
    // With this seed the favorite spot isn't an end, so there's renumbering to do.
    input = run_command("generate --cards 40 --squads 1 --drags 100 --crowding 100 --seed 2").stdout
    by_default = run_command("replay", input: input)
    for pace in 7..=9 {
      expect (run_command("replay --pace {pace}", input: input) == by_default) == (pace == 8)
    }
  })
}

test "a seed always generates the same script" with scenarios {
  options = "--cards 6 --squads 3 --drags 6 --changes 7 --crowding 20 --seed 4"
  script = """
    card c1
    card c2 area1
    card c3 area2
    card c4 area1
    card c5
    card c6 area2
    squad squad0
    squad squad1 area1 -done
    squad squad2 area2 -done
    drag squad1 c4 before c2
    drag squad0 c2 after c1
    drag squad2 c6 before c3
    create squad0 c7 before c6 area2
    drag squad0 c4 top
    drag squad1 c4 before c2
    delete c1
    label c7 done -done -done
    drag squad0 c6 after c3
    filter squad2 -done
    filter squad2 area1 -done
    filter squad2 -done
    create squad0 c8 before c2 area1

    """
  with_tool(() => {
    expect run_command("generate {options}") == CommandResult { stdout: script }
  })
}

test "a generated script can be replayed" with scenarios {
  with_tool(() => {
    script = run_command("generate --cards 9 --squads 2 --drags 30").stdout
    ended = run_command("replay", input: script)
    expect ended.exit_code == 0 and ended.stdout.starts_with("9 cards, 2 squads, 30 drags\n")
  })
}

test "a number that's out of range exits with 2" with scenarios {
  with_tool(() => {
    for arguments in [
      "generate --cards 0",
      "generate --squads 0",
      "generate --crowding 101",
      "replay --pace -1",
    ] {
      expect run_command(arguments).exit_code == 2
    }
  })
}

test "a mismatch is reported even if Go later stops the program" with scenarios {
  Legacy.view.answer_next([0])

  // A count of writes that falls is a panic, as a crash in Go is.
  sim.allow_panics(1)
  for dragged in [Size(1), 0] {
    Legacy.writes.answer_next(legacy.Writes { dragged, renumbered: 0, renumberings: 0 })
  }

  scenarios.run(() => tasks.isolated(main) catch _ { 101 }, autostart: false, () => {
    ended = run_command("replay", input: "card a\ncard b\nsquad all\ndrag all b top")
    expect ended.exit_code == 101
    expect ended.stdout.lines() == [
      "Mismatch after the first keys were given: squad all, row 2 has no card by position and b by key",
    ]
  })
}
