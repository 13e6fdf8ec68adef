import ./legacy { Legacy }

const setup = """
  card a web
  card b api
  card c web api
  card d web
  card e
  squad front web
  squad back api
  """

fn replay_lines(lines: Str, pace: Size) -> Outcome {
  replay(scripts.parse("{setup}\n{lines}"), pace)
}

const forty_drops = "drag front d after a\ndrag front c after a\n".repeat(20)

test "every squad is compared at the start and after each operation" {
  outcome = replay_lines("drag front d top\nspread 5\ndrag back b top", 8)
  expect outcome.mismatches == [] and outcome.boards_compared == 2 * 4

  // The second drag moved nothing.
  expect outcome.position_cost == Cost { by_drags: 1, most_at_once: 1 }
  expect outcome.key_cost == Cost { by_drags: 1, most_at_once: 1 }
}

test "positions are renumbered all at once, and keys only as allowed" {
  outcome = replay_lines("{forty_drops}spread 1", 0)
  expect outcome.mismatches == []
  expect outcome.full_renumberings == 3
  expect outcome.position_cost == Cost { by_drags: 40, by_renumbering: 15, most_at_once: 6 }
  expect outcome.key_cost == Cost { by_drags: 40, by_renumbering: 1, most_at_once: 1 }
}

test "the boards are compared again after each turn that rewrote a key" {
  outcome = replay_lines(forty_drops, 1)
  expect outcome.mismatches == [] and outcome.key_cost.by_renumbering > 0
  expect outcome.boards_compared == 2 * (1 + 40 + outcome.key_cost.by_renumbering)
}

test "a wrong board is caught, whichever squad's it is and whenever it comes" {
  (round, after) = each((0, Operation.migration), (1, Operation.drag(8)), (2, Operation.spread(9)))
  squad = each(0..2)
  var boards: List<List<CardId>> = [[0, 2, 3], [1, 2], [3, 0, 2], [1, 2], [3, 0, 2], [1, 2]]
  edit wrong = boards[2 * round + squad]
  wrong.swap(0, 1)
  difference = Difference { row: 0, by_position: wrong[0], by_key: wrong[1] }

  Legacy.view.answer_next([0, 1, 2, 3, 4])
  for board in boards { Legacy.view.answer_next(board) }
  expect replay_lines("drag front d top\nspread 1", 8).mismatches
    == [Mismatch { after, squad, difference }]
}

expect first_difference([4, 5], [4]) == Difference { row: 1, by_position: 5, by_key: none }
expect first_difference([], [4]) == Difference { row: 0, by_position: none, by_key: 4 }
