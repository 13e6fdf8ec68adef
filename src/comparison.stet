// Plays a script on both backlogs, and compares every squad's two boards after each operation.
part boards, updates, proofs/comparison

import io
import ./backlog { CardId, Place }
import ./catalog { Catalog, matches }
import ./keyed { KeyedBacklog }
import ./legacy { Legacy, OldBacklog }
import ./mismatches { Difference, Finding, Mismatch, Operation }
import ./scripts { Script, Step, Update }
import ./spreading { Spreader }
import ./tally { Cost, Tally }

pub data Outcome {
  backlog: KeyedBacklog,
  catalog: Catalog,
  mismatches: List<Mismatch> = [],
  boards_compared: Size = 0,
  tally: Tally,
}

// Prints each mismatch as it's found.
// A turn of renumbering follows each drag, create or restore, and may rewrite up to `pace` keys.
pub fn replay(script: Script, pace: Size) -> Outcome {
  // Every step is played once, in order, and at this pace.
  claim before Run.play(_, step, given) {
    script.steps.get(Run.play.calls.size) == step and given == pace
  }

  claim if succeeds { Run.play.calls.size == script.steps.size }
  claim never uses Run.update except [Run.play]
  claim never uses Run.spread except [Run.play]
  claim never uses Legacy.drag except [Run.update]
  claim never uses KeyedBacklog.drag except [Run.update]

  // No answer from Go can cut the replay short.
  claim if fails { io.write_stdout failed }

  // Any call of Go may be the last, so every mismatch is printed before the next one.
  claim before Legacy.view { is_all_printed() }
  claim before Legacy.drag { is_all_printed() }
  claim before Legacy.create { is_all_printed() }
  claim before Legacy.delete { is_all_printed() }
  claim before Legacy.restore { is_all_printed() }
  claim before Legacy.relabel { is_all_printed() }
  claim before Legacy.writes { is_all_printed() }

  // What's printed is each mismatch's line.
  claim if succeeds { has_printed(script, result.mismatches) }

  // The boards are compared after each operation, before the next one and before the end.
  claim before Run.update { is_compared() }
  claim before Run.spread { is_compared() }
  claim if succeeds { is_compared() }

  // Each comparison covers every squad, and no difference or refusal is dropped later.
  claim if succeeds {
    result.boards_compared == Run.compare.calls.size * script.squads.size
  }

  claim if succeeds { result.mismatches.size == differences_found() + refusals() }

  // The keys' costs are exactly the writes that were made.
  claim if succeeds {
    result.tally.key_cost.by_renumbering == KeyedBacklog.rekey.calls.size
  }

  claim if succeeds { result.tally.key_cost.by_drags == cards_moved() }
  claim if succeeds { result.tally.key_cost.by_new_cards == cards_added() }

  // Between any two steps, and at the end, no board has lost a card or has one that it shouldn't.
  claim before Run.play(current, _, _) { current.outcome.has_exact_boards() }
  claim if succeeds { result.has_exact_boards() }

  var run = Run.start(script)
  run.compare(:migration)
  for at, step in script.steps {
    invariant Run.play.calls.size == at
    invariant run.script == script and is_compared()
    invariant io.write_stdout.calls.size == run.outcome.mismatches.size
    invariant has_printed(script, run.outcome.mismatches)
    invariant run.outcome.boards_compared == Run.compare.calls.size * script.squads.size
    invariant is_all_printed()
    invariant run.outcome.tally.key_cost.by_renumbering == KeyedBacklog.rekey.calls.size
    invariant run.outcome.tally.key_cost.by_drags == cards_moved()
    invariant run.outcome.tally.key_cost.by_new_cards == cards_added()
    invariant have_same_cards(run.outcome.backlog, run.outcome.catalog)

    proof boards_are_exact(run.outcome)
    run.play(step, pace)
  }

  proof boards_are_exact(run.outcome)
  run.outcome
}

type Run { script: read Script, old_backlog: OldBacklog, spreader: Spreader, outcome: Outcome }

// Gives each backlog the script's cards. Neither copies the other, since that would hide a mistake.
fn Run.start(script: Script) -> Run {
  // Whatever Go answers, the keyed backlog has the script's cards in the script's order, and each
  // squad sees just those that its filter shows.
  claim result.outcome.backlog.rows.size == script.cards.size
  claim every at, row in result.outcome.backlog.rows { row.card == at }
  claim result.outcome.catalog.shown.size == script.squads.size
  claim every at, squad in script.squads {
    every id, card in script.cards {
      result.outcome.catalog.shown[at].has(id) == squad.filter.shows(card.labels)
    }
  }

  claim result.outcome.catalog.filters == script.squads.map(squad => squad.filter)
  claim every id, card in script.cards { result.outcome.catalog.labels[id] == card.labels }
  claim have_same_cards(result.outcome.backlog, result.outcome.catalog)

  var old_backlog = OldBacklog.new()
  for card in script.cards { _ = old_backlog.add(card.labels) }

  var catalog = Catalog()
  for id, card in script.cards {
    invariant catalog.labels.size == id and catalog.filters.size == 0
    invariant every done in 0..id { catalog.labels[done] == script.cards[done].labels }

    _ = catalog.add_card(card.labels)
  }

  spec labels = catalog.labels
  for at, squad in script.squads {
    invariant catalog.labels == labels
    invariant catalog.filters == script.squads[..at].map(done => done.filter)

    catalog.add_squad(squad.filter)
  }

  ids = List.filled_by(script.cards.size, id => CardId(id))
  migrated = KeyedBacklog.from_order(ids)
  tally = Tally { longest_key_ever: migrated.longest_key().size }
  outcome = Outcome { backlog: migrated, catalog, tally }
  Run { script, old_backlog, spreader: Spreader(), outcome }
}

fn Run.play(edit self, step: Step, pace: Size) {
  // A drag or a change is played once, and only a change alters a label or a filter.
  claim if succeeds {
    Run.update.calls.size == if step.action is :update(_) { 1 } else { 0 }
  }

  claim before Run.update(current, line_number, update) {
    step == Step { line_number, action: :update(update) }
      and identical(current.outcome.catalog, old @outcome.catalog)
  }

  claim if step.action is :update(:drag(_, _, _)) | :spread(_) {
    identical(@outcome.catalog, old @outcome.catalog)
  }

  claim if succeeds and have_same_cards(old @outcome.backlog, old @outcome.catalog) {
    have_same_cards(@outcome.backlog, @outcome.catalog)
  }

  // A deleted card comes back only by `restore`, and until then its key is remembered.
  claim every card, key in old @outcome.backlog.deleted {
    step.action == :update(:restore(card)) or @outcome.backlog.deleted.get(card) == key
  }

  // Only a card that's dragged or created gets a new place among the others, deleted or not.
  spec lineup = old @outcome.backlog.lineup
  claim if succeeds {
    match step.action {
      :update(:drag(_, card, _)) => @outcome.backlog.lineup.keeps_others(lineup, card)
      :update(:create(_, _, _)) =>
        @outcome.backlog.lineup.keeps_others(lineup, old @outcome.catalog.labels.size)
      else => identical(@outcome.backlog.lineup, lineup)
    }
  }

  // A drag, a create, a restore or a spread has one turn, with the allowance that was asked for.
  spec has_turn =
    step.action is :update(:drag(_, _, _) | :create(_, _, _) | :restore(_)) | :spread(_)
  claim if succeeds {
    Spreader.spread.calls.size == if has_turn { 1 } else { 0 }
  }

  claim before Spreader.spread(_, _, allowance) {
    allowance == if step.action is :spread(count) { count } else { pace }
  }

  // Each difference or refusal is kept and printed.
  claim @script == old @script and (old @outcome.mismatches).is_prefix_of(@outcome.mismatches)
  claim if succeeds { @has_reported_since(old @outcome.mismatches) }
  claim before Legacy.view { is_all_printed() }
  claim before Legacy.drag { is_all_printed() }
  claim if succeeds { is_all_printed() }
  claim if succeeds { is_compared() }
  claim if fails { io.write_stdout failed }
  claim if succeeds {
    @outcome.boards_compared
      == old @outcome.boards_compared + Run.compare.calls.size * @script.squads.size
  }

  claim if succeeds {
    counts_writes(old @outcome.tally.key_cost, @outcome.tally.key_cost)
  }

  match step.action {
    :update(update) => {
      @update(step.line_number, update)
      @compare(operation_of(step.line_number, update))
      if is_followed_by_turn(update) and @spread(pace) > 0 { @compare(:spread(step.line_number)) }
    }
    :spread(allowance) => {
      _ = @spread(allowance)
      @compare(:spread(step.line_number))
    }
  }
}

// These are the updates that give a card a key, which may be long.
fn is_followed_by_turn(update: Update) -> Bool {
  update is :drag(_, _, _) | :create(_, _, _) | :restore(_)
}

fn Run.spread(edit self, allowance: Size) -> Size {
  claim counts_writes(old @outcome.tally.key_cost, @outcome.tally.key_cost)
  claim result == KeyedBacklog.rekey.calls.size

  rewritten = @spreader.spread(edit @outcome.backlog, allowance)
  @outcome.tally.count_turn(rewritten, @outcome.backlog.longest_key())
  rewritten
}
