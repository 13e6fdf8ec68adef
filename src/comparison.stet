// Plays a script on both backlogs, and compares every squad's two boards after each operation.
import ./backlog { CardId, Place }
import ./keyed { KeyedBacklog }
import ./legacy { OldBacklog }
import ./scripts { Script }
import ./spreading { Spreader }

// The operation that came just before a comparison.
pub type Operation = migration | drag(line_number: Size) | spread(line_number: Size)

// The first row at which two boards differ. A card is none if its board has ended.
pub data Difference { row: Size, by_position: CardId?, by_key: CardId? }
pub data Mismatch { after: Operation, squad: Size, difference: Difference }

// The records that one backlog rewrote.
pub data Cost { by_drags: Size = 0, by_renumbering: Size = 0, most_at_once: Size = 0 }

fn Cost.add(edit self, dragged: Size, renumbered: Size) {
  @by_drags += dragged
  @by_renumbering += renumbered
  @most_at_once = max(@most_at_once, dragged + renumbered)
}

pub data Outcome {
  backlog: KeyedBacklog,
  shown: List<Set<CardId>>,  // The cards that each squad sees.
  mismatches: List<Mismatch> = [],
  boards_compared: Size = 0,
  position_cost: Cost = Cost {},
  key_cost: Cost = Cost {},
  full_renumberings: Size = 0,
  longest_key_ever: Size = 0,
}

// Each drag is followed by a turn of renumbering, which may rewrite up to `pace` keys.
pub fn replay(script: Script, pace: Size) -> Outcome {
  // The keys' costs are exactly the writes that were made.
  claim if succeeds {
    result.key_cost.by_renumbering == KeyedBacklog.rekey.calls.size
  }

  claim if succeeds {
    result.key_cost.by_drags == KeyedBacklog.drag.calls.count(call => call.result is some(some(_)))
  }

  var run = Run.start(script)
  run.compare(:migration)
  for step in script.steps {
    match step.action {
      :drag(squad, card, place) => {
        run.drag(squad, card, place)
        run.compare(:drag(step.line_number))
        if run.spread(pace) > 0 { run.compare(:spread(step.line_number)) }
      }
      :spread(allowance) => {
        _ = run.spread(allowance)
        run.compare(:spread(step.line_number))
      }
    }
  }

  run.outcome
}

type Run { script: read Script, old_backlog: OldBacklog, spreader: Spreader, outcome: Outcome }

// Stores the cards in the old backlog, and gives them keys in the order that it reports.
fn Run.start(script: Script) -> Run {
  var old_backlog = OldBacklog.new()
  var shown = List.filled(script.squads.size, Set<CardId>())
  for card in script.cards {
    id = old_backlog.add(card.labels)
    for at, squad in script.squads {
      if squad.filter.shows(card.labels) { shown[at].add(id) }
    }
  }

  migrated = KeyedBacklog.from_order(old_backlog.view(backlog.Filter {}))
  Run { script, old_backlog, spreader: Spreader(), outcome: Outcome { backlog: migrated, shown } }
}

fn Run.drag(edit self, squad: Size, card: CardId, place: Place) {
  before = @old_backlog.writes()
  @old_backlog.drag(@script.squads[squad].filter, card, place)
  after = @old_backlog.writes()
  @outcome.position_cost.add(after.dragged - before.dragged, after.renumbered - before.renumbered)
  @outcome.full_renumberings = after.renumberings

  if @outcome.backlog.drag(@outcome.shown[squad], card, place) is not none {
    @outcome.key_cost.add(dragged: 1, renumbered: 0)
  }
}

fn Run.spread(edit self, allowance: Size) -> Size {
  rewritten = @spreader.spread(edit @outcome.backlog, allowance)
  @outcome.key_cost.add(dragged: 0, renumbered: rewritten)
  rewritten
}

fn Run.compare(edit self, after: Operation) {
  edit outcome = @outcome
  outcome.longest_key_ever = max(outcome.longest_key_ever, outcome.backlog.longest_key().size)
  for at, squad in @script.squads {
    by_position = @old_backlog.view(squad.filter)
    by_key = outcome.backlog.view(outcome.shown[at])
    outcome.boards_compared += 1
    if first_difference(by_position, by_key) is some(difference) {
      outcome.mismatches.push(Mismatch { after, squad: at, difference })
    }
  }
}

fn first_difference(by_position: [CardId], by_key: [CardId]) -> Difference? {
  claim (result is none) == (by_position == by_key)

  for row in 0..max(by_position.size, by_key.size) {
    invariant row <= min(by_position.size, by_key.size) and by_position[..row] == by_key[..row]

    if by_position.get(row) != by_key.get(row) {
      return Difference { row, by_position: by_position.get(row), by_key: by_key.get(row) }
    }
  }

  none
}
