import glue
import random
import system { FakeStdout }
import ./legacy { Legacy }
import ./order_keys
import ./workload { Workload }

with Stdout = FakeStdout.new()

const setup = """
  card a web
  card b api
  card c web api
  card d web
  card e
  squad front web
  squad back api
  """

fn replay_lines(lines: Str, pace: Size) -> Outcome {
  replay(scripts.parse("{setup}\n{lines}"), pace)
}

const forty_drops = "drag front d after a\ndrag front c after a\n".repeat(20)

test "every squad is compared at the start and after each operation" {
  outcome = replay_lines("drag front d top\nspread 5\ndrag back b top", 8)
  expect outcome.mismatches == [] and outcome.boards_compared == 2 * 4

  // The second drag moved nothing.
  expect outcome.tally.position_cost == Cost { by_drags: 1, most_at_once: 1 }
  expect outcome.tally.key_cost == Cost { by_drags: 1, most_at_once: 1 }
}

test "positions are renumbered all at once, and keys only as allowed" {
  outcome = replay_lines("{forty_drops}spread 1", 0)
  expect outcome.mismatches == []
  expect outcome.tally.full_renumberings == 3
  expect outcome.tally.position_cost == Cost { by_drags: 40, by_renumbering: 15, most_at_once: 6 }
  expect outcome.tally.key_cost == Cost { by_drags: 40, by_renumbering: 1, most_at_once: 1 }
}

test "the boards are compared again after each turn that rewrote a key" {
  outcome = replay_lines(forty_drops, 1)
  expect outcome.mismatches == [] and outcome.tally.key_cost.by_renumbering > 0
  expect outcome.boards_compared == 2 * (1 + 40 + outcome.tally.key_cost.by_renumbering)
}

test "the longest key is measured however it was given, and even after it's gone" {
  (lines, letters) = each(
    ("", 1),
    ("drag front d top\ndelete d", 3),
    ("create front x top\ndelete x", 3),
    (
      "delete b\ncreate front x before c\ndrag front d before x\ndrag front x before d\n"
        + "restore b\ndelete b",
      2,
    ),
  )
  expect replay_lines(lines, 0).tally.longest_key_ever == letters
}

test "a wrong board is caught, whichever squad's it is and whenever it comes" {
  (round, after) = each((0, Operation.migration), (1, Operation.drag(8)), (2, Operation.spread(9)))
  squad = each(0..2)
  var boards: List<List<CardId>> = [[0, 2, 3], [1, 2], [3, 0, 2], [1, 2], [3, 0, 2], [1, 2]]
  edit wrong = boards[2 * round + squad]
  wrong.swap(0, 1)
  difference = Difference { row: 0, by_position: wrong[0], by_key: wrong[1] }

  for board in boards { Legacy.view.answer_next(board) }
  expect replay_lines("drag front d top\nspread 1", 8).mismatches
    == [Mismatch { after, squad, finding: :boards_differ(difference) }]
}

// Has Go give the two squads' right boards, with an extra card on each that's to be wrong.
fn answer_boards(front: [CardId], back: [CardId], wrong_squads: [Size] = []) {
  boards: List<List<CardId>> = [front, back]
  for squad, board in boards {
    Legacy.view.answer_next(if wrong_squads.has(squad) { board + [4] } else { board })
  }
}

fn extra_cards(after: Operation, squads: [Size]) -> List<Mismatch> {
  squads.map(squad => Mismatch {
    after,
    squad,
    finding: :boards_differ(Difference {
      row: if squad == 0 { 3 } else { 2 },
      by_position: 4,
      by_key: none,
    }),
  })
}

test "wrong boards are caught in any squads at once, after a drag and after its turn" {
  choices: List<List<Size>> = [[], [0], [1], [0, 1]]
  (after_drag, after_turn) = (choices[each(0..4)], choices[each(0..4)])

  // Only the last of these drags, on line 22, makes a key long enough to be renumbered.
  for drags in 0..15 {
    front: List<CardId> = if drags % 2 == 0 { [0, 2, 3] } else { [0, 3, 2] }
    answer_boards(front, if drags < 2 { [1, 2] } else { [2, 1] })
  }

  answer_boards([0, 3, 2], [2, 1], after_drag)
  answer_boards([0, 3, 2], [2, 1], after_turn)

  outcome = replay_lines(forty_drops.lines()[..15].join("\n"), each(1, 8))
  expect outcome.boards_compared == 2 * 17
  expect outcome.mismatches
    == extra_cards(:drag(22), after_drag) + extra_cards(:spread(22), after_turn)
}

test "a card that's misplaced by key is reported for the squads that can tell" {
  script = scripts.parse(setup)
  var run = Run.start(script)
  _ = run.outcome.backlog.drag(run.outcome.catalog.shown[1], 2, :top)
  run.compare(:drag(8))
  _ = run.outcome.backlog.drag(run.outcome.catalog.shown[0], 2, :top)
  run.compare(:spread(8))

  front = Difference { row: 0, by_position: 0, by_key: 2 }
  back = Difference { row: 0, by_position: 1, by_key: 2 }
  expect run.outcome.mismatches == [
    Mismatch { after: :drag(8), squad: 1, finding: :boards_differ(back) },
    Mismatch { after: :spread(8), squad: 0, finding: :boards_differ(front) },
    Mismatch { after: :spread(8), squad: 1, finding: :boards_differ(back) },
  ]
}

test "a refused drag is a mismatch, even if it would have moved nothing" {
  Legacy.drag.answer_next(glue.LibraryError { message: "no" })
  expect replay_lines("drag back b top", 8).mismatches
    == [Mismatch { after: :drag(8), squad: 1, finding: :refused("no") }]
}

expect first_difference([4, 5], [4]) == Difference { row: 1, by_position: 5, by_key: none }
expect first_difference([], [4]) == Difference { row: 0, by_position: none, by_key: 4 }

test "each of a squad's terms counts, from its line to both boards" {
  // There's a card for each set of the labels, which the bits of its id stand for.
  words = ["web", "bug", "done"]
  var text = ""
  for card in 0..8 {
    text.add("card c{card}")
    for bit, word in words {
      if ((card >> bit) & 1) == 1 { text.add(" {word}") }
    }

    text.add("\n")
  }

  (required, excluded) = (each(0..8), each(0..8))
  text.add("squad picky")
  for bit, word in words {
    if ((required >> bit) & 1) == 1 { text.add(" {word}") }
    if ((excluded >> bit) & 1) == 1 { text.add(" -{word}") }
  }

  outcome = replay(scripts.parse(text), 8)
  expect outcome.mismatches == []
  for card in 0..8 {
    expect outcome.catalog.shown[0].has(card)
      == ((card & required) == required and (card & excluded) == 0)
  }
}

test "deleting, labeling and filtering are each compared, and take no turn and no write" {
  line = each("delete b", "label b web", "filter back")
  script = scripts.parse("{setup}\n{forty_drops}{line}")
  var run = Run.start(script)
  for step in script.steps[..40] { run.play(step, 0) }

  before = run.outcome
  run.play(script.steps[40], 8)
  expect run.outcome.mismatches == [] and run.outcome.boards_compared == before.boards_compared + 2
  expect run.outcome.tally.key_cost == before.tally.key_cost
  expect run.outcome.tally.position_cost == before.tally.position_cost
}

test "a squad that's declared late is compared by that filter until it's replaced" {
  _ = replay_lines("delete a\nsquad late api\nfilter late web", 8)
  boards = Legacy.view.calls.map(call => call.result)
  expect boards[2] == [1, 2] and boards[5] == [1, 2] and boards[8] == [2, 3]
}

test "a create is followed by a turn, and the boards are compared again if that wrote" {
  lines = List.filled_by(40, at => "create front n{at} after a").join("\n")
  outcome = replay_lines(lines, 1)
  expect outcome.mismatches == [] and outcome.tally.key_cost.by_renumbering > 0
  expect outcome.tally.key_cost.by_new_cards == 40 and outcome.tally.key_cost.most_at_once == 1
  expect outcome.boards_compared == 2 * (1 + 40 + outcome.tally.key_cost.by_renumbering)
}

test "a restore is followed by a turn, and the boards are compared again if that wrote" {
  script = scripts.parse("{setup}\n{forty_drops}delete b\nrestore b")
  var run = Run.start(script)
  for step in script.steps[..41] { run.play(step, 0) }

  compared = run.outcome.boards_compared
  run.play(script.steps[41], 1)
  expect run.outcome.mismatches == [] and run.outcome.boards_compared == compared + 2 * 2
  expect run.outcome.tally.key_cost
    == Cost { by_drags: 40, by_new_cards: 1, by_renumbering: 1, most_at_once: 1 }
}

test "a restore that Go refuses is one mismatch, which names no squad" {
  Legacy.restore.answer_next(glue.LibraryError { message: "no" })
  outcome = replay_lines("delete e\nrestore e", 8)
  expect outcome.mismatches
    == [Mismatch { after: :change(9), squad: none, finding: :refused("no") }]
  expect outcome.backlog.rows.size == 5
}

// The rules for scripts on a plain list of names, with no keys, positions, numbers or parser.
type Model {
  order: List<Text> = [],
  labels: Map<Text, Set<Text>> = Map(),
  filters: Map<Text, List<Text>> = Map(),
  deleted: Set<Text> = Set(),  // These are only hidden from every board.
}

fn Model.board(self, squad: Str) -> List<Text> {
  @order.filter(
    card => not @deleted.has(card) and @filters[squad].all(term => {
      @labels[card].has(term.trim_prefix("-")) != term.starts_with("-")
    })
  )
}

fn Model.play(edit self, line: Str) {
  words = line.words().map(word => copy word)
  match words {
    ["card", card, ..] => {
      @order.push(card)
      @labels[card] = Set.of(words[2..])
    }
    ["squad" | "filter", squad, ..] => @filters[squad] = words[2..]
    ["drag", squad, card, ..] => @put(squad, card, words[3..])
    ["create", squad, card, side, ..] => {
      @put(squad, card, words[3..])
      listed = if side is "top" | "bottom" { words[4..] } else { words[5..] }
      @labels[card] = Set.of(@filters[squad].filter(term => not term.starts_with("-")) + listed)
    }
    ["delete", card] => @deleted.add(card)
    ["restore", card] => @deleted.swap_remove(card)
    ["label", card, ..] => for term in words[2..] {
      if term.starts_with("-") {
        @labels[card].swap_remove(term[1..])
      } else {
        @labels[card].add(term)
      }
    }
    else => expect words[0] == "spread"
  }
}

fn Model.put(edit self, squad: Str, card: Str, place: [Text]) {
  board = @board(squad)
  if board.is_empty() { return @order.push(card) }

  (anchor, is_above) = match place[0] {
    "top" => (board[0], true)
    "bottom" => (board[board.size - 1], false)
    else => (place[1], place[0] == "before")
  }

  row = board.find(anchor) else panic("the script is valid")
  if anchor == card or board.get(if is_above { row - 1 } else { row + 1 }) == card { return }
  @order.retain(other => other != card)
  at = @order.find(anchor) else panic("the anchor is still there")
  @order.insert(if is_above { at } else { at + 1 }, card)
}

// Checks every board after every step. The script's cards and squads have to come first.
fn play_beside_model(text: Str, pace: Size) -> Outcome {
  script = scripts.parse(text)
  lines = text.lines()
  var run = Run.start(script), model = Model {}
  for line in lines[..lines.size - script.steps.size] { model.play(line) }
  for step in script.steps {
    run.play(step, pace)
    model.play(lines[step.line_number - 1])
    for at, squad in script.squads {
      board = run.outcome.backlog.view(run.outcome.catalog.shown[at])
      expect board.map(card => script.card_name(card)) == model.board(squad.name)
    }
  }

  expect run.outcome.mismatches == []
  run.outcome
}

type Few = Int where 1 <= it <= 4

test "at each line of a made-up script, both sides' boards are a plain list's" (
  cards: Few,
  squads: Few,
  pace: Few,
  seed: Int,
) {
  var text = ""
  Workload { cards, squads, drags: 100, changes: 60, seed }.write(line => text.add(line))
  _ = play_beside_model(text, pace - 1)
}

test "any change can interrupt a renumbering after any write" {
  crowd = List.filled_by(40, at => "create front n{at} after a\n").join("")
  interrupted = "{setup}\n{crowd}spread {each(1..8)}\n"
  expect play_beside_model(interrupted, 0).backlog.longest_key().size > order_keys.short_size(45)

  change = each(
    "create front new before n35 api",
    "create back new top web",
    List.filled_by(20, at => "delete n{20 + at}").join("\n"),
    "delete n35\nfilter back",
    "delete n35\nspread 2\nrestore n35",
    "delete n35\ndelete n38\nspread 1000\nrestore n38\nrestore n35",
    "label n35 -web\nspread 2\nlabel n35 api",
    "filter front api\nspread 2\nfilter front web",
  )
  outcome = play_beside_model("{interrupted}{change}\nspread 1\nspread 1000", 0)
  expect outcome.backlog.longest_key().size <= order_keys.short_size(45)
}

// Makes up a valid line. Most drops land right after the board's first card, so both sides
// renumber while cards are deleted.
fn Model.any_line(self, edit rng: random.Rng) -> Text {
  squad = if rng.below(3) == 0 { "front" } else { "all" }
  board = @board(squad)
  card = rng.choice(board) else return "create {squad} n{@order.size} top"
  anchor = board[rng.below(board.size)]
  places: List<Text> = ["top", "bottom", "before {anchor}", "after {anchor}"]
  place = if rng.below(4) > 0 { "after {board[0]}" } else { places[rng.below(4)] }
  match rng.below(12) {
    0 | 1 => "delete {card}"
    2 | 3 if not @deleted.is_empty() => "restore {@deleted.key_at(rng.below(@deleted.size))}"
    4 => "create {squad} n{@order.size} {place}"
    5 => "label {card} {if rng.below(2) == 0 { "web" } else { "-web" }}"
    else => "drag {squad} {card} {place}"
  }
}

test "a restored card is where it would be had it only been hidden" (pace: Few, seed: Int) {
  var text = "{setup}\nsquad all\n", model = Model {}, rng = random.new(seed)
  for line in text.lines() { model.play(line) }
  for _ in 0..200 {
    line = model.any_line(edit rng)
    model.play(line)
    text.add("{line}\n")
  }

  outcome = play_beside_model(text, pace - 1)
  added = text.count("create ") + text.count("restore ")
  expect outcome.tally.key_cost.by_new_cards == added
    and outcome.tally.position_cost.by_new_cards == added
}
