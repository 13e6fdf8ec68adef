// Replays in which Go is made to give a wrong board, or to refuse a line.
import glue
import server/scenarios { run_command }
import ../legacy { Legacy }
import ../main { with_tool }

test "each mismatch is reported, and the exit code is 1" with scenarios {
  boards: List<List<Size>> = [[0], [0, 1], [1, 0, 9]]
  for board in boards { Legacy.view.answer_next(board) }
  with_tool(() => {
    ended = run_command("replay", input: "card a\ncard b\nsquad all\ndrag all b top\nspread 1")
    expect ended.exit_code == 1
    expect ended.stdout.starts_with("""
      Mismatch after the first keys were given: squad all, row 2 has no card by position and b by key
      Mismatch after the drag on line 4: squad all, row 1 has a by position and b by key
      Mismatch after the renumbering at line 5: squad all, row 3 has unknown card 9 by position and no card by key
      2 cards, 1 squad, 1 drag
      Boards compared: 3
      Mismatches: 3
      """)
  })
}

test "a card that Go has lost from the start is reported" with scenarios {
  Legacy.view.answer_next([1])
  with_tool(() => {
    ended = run_command("replay", input: "card a\ncard b\nsquad all")
    expect ended.exit_code == 1
    expect ended.stdout.lines()[0]
      == "Mismatch after the first keys were given: squad all, row 1 has b by position and a by key"
  })
}

test "mismatches are still reported when Go refuses a drag" with scenarios {
  // Go's filter wrongly hides b, so Go won't drag it either.
  for _ in 0..3 { Legacy.view.answer_next([0]) }
  Legacy.drag.answer_next(glue.LibraryError { message: "card 1 isn't on this board" })
  with_tool(() => {
    ended = run_command("replay", input: "card a\ncard b\nsquad all\ndrag all b top\nspread 1")
    expect ended.exit_code == 1
    expect ended.stdout.starts_with("""
      Mismatch after the first keys were given: squad all, row 2 has no card by position and b by key
      Mismatch after the drag on line 4: squad all, Go refused it: card 1 isn't on this board
      Mismatch after the drag on line 4: squad all, row 1 has a by position and b by key
      Mismatch after the renumbering at line 5: squad all, row 1 has a by position and b by key
      2 cards, 1 squad, 1 drag
      Boards compared: 3
      Mismatches: 4
      """)
  })
}

test "a change that Go refuses is reported with its line, and played on the keys" with scenarios {
  Legacy.relabel.answer_next(glue.LibraryError { message: "locked" })
  Legacy.delete.answer_next(glue.LibraryError { message: "in use" })
  with_tool(() => {
    ended = run_command("replay", input: "card a\nsquad open -done\nlabel a done\ndelete a")
    expect ended.exit_code == 1
    expect ended.stdout.starts_with("""
      Mismatch after the change on line 3: Go refused it: locked
      Mismatch after the change on line 3: squad open, row 1 has a by position and no card by key
      Mismatch after the change on line 4: Go refused it: in use
      Mismatch after the change on line 4: squad open, row 1 has a by position and no card by key
      1 card, 1 squad, 0 drags
      Created: 0, deleted: 1, relabeled: 1, filters changed: 0
      Boards compared: 3
      Mismatches: 4
      """)
  })
}

test "a create that Go refuses doesn't put later cards out of step" with scenarios {
  Legacy.create.answer_next(glue.LibraryError { message: "full" })
  with_tool(() => {
    ended = run_command("replay", input: "squad all\ncreate all a top\ncreate all b top\ndelete a")
    expect ended.exit_code == 1
    expect ended.stdout.starts_with("""
      Mismatch after the change on line 2: squad all, Go refused it: full
      Mismatch after the change on line 2: squad all, row 1 has no card by position and a by key
      Mismatch after the change on line 3: squad all, row 2 has no card by position and a by key
      Mismatch after the change on line 4: Go refused it: card 0 isn't in the backlog
      0 cards, 1 squad, 0 drags
      """)
  })
}
