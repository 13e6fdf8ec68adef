// Plays a script on both backlogs, and compares every squad's two boards after each operation.
import io
import ./backlog { CardId, Place }
import ./catalog { Catalog, matches }
import ./keyed { KeyedBacklog }
import ./legacy { Legacy, OldBacklog }
import ./mismatches { Difference, Finding, Mismatch, Operation }
import ./scripts { Script, Step, Update }
import ./spreading { Spreader }
import ./tally { Cost, Tally }

pub data Outcome {
  backlog: KeyedBacklog,
  catalog: Catalog,
  mismatches: List<Mismatch> = [],
  boards_compared: Size = 0,
  tally: Tally,
}

// Prints each mismatch as it's found.
// A turn of renumbering follows each drag, create or restore, and may rewrite up to `pace` keys.
pub fn replay(script: Script, pace: Size) -> Outcome {
  // Every step is played once, in order, and at this pace.
  claim before Run.play(_, step, given) {
    script.steps.get(Run.play.calls.size) == step and given == pace
  }

  claim if succeeds { Run.play.calls.size == script.steps.size }
  claim never uses Run.update except [Run.play]
  claim never uses Run.spread except [Run.play]
  claim never uses Legacy.drag except [Run.update]
  claim never uses KeyedBacklog.drag except [Run.update]

  // No answer from Go can cut the replay short.
  claim if fails { io.write_stdout failed }

  // Any call of Go may be the last, so every mismatch is printed before the next one.
  claim before Legacy.view { is_all_printed() }
  claim before Legacy.drag { is_all_printed() }
  claim before Legacy.create { is_all_printed() }
  claim before Legacy.delete { is_all_printed() }
  claim before Legacy.restore { is_all_printed() }
  claim before Legacy.relabel { is_all_printed() }
  claim before Legacy.writes { is_all_printed() }

  // What's printed is each mismatch's line.
  claim if succeeds { has_printed(script, result.mismatches) }

  // The boards are compared after each operation, before the next one and before the end.
  claim before Run.update { is_compared() }
  claim before Run.spread { is_compared() }
  claim if succeeds { is_compared() }

  // Each comparison covers every squad, and no difference or refusal is dropped later.
  claim if succeeds {
    result.boards_compared == Run.compare.calls.size * script.squads.size
  }

  claim if succeeds { result.mismatches.size == differences_found() + refusals() }

  // The keys' costs are exactly the writes that were made.
  claim if succeeds {
    result.tally.key_cost.by_renumbering == KeyedBacklog.rekey.calls.size
  }

  claim if succeeds { result.tally.key_cost.by_drags == cards_moved() }
  claim if succeeds { result.tally.key_cost.by_new_cards == cards_added() }

  // Between any two steps, and at the end, no board has lost a card or has one that it shouldn't.
  claim before Run.play(current, _, _) { current.outcome.has_exact_boards() }
  claim if succeeds { result.has_exact_boards() }

  var run = Run.start(script)
  run.compare(:migration)
  for at, step in script.steps {
    invariant Run.play.calls.size == at
    invariant run.script == script and is_compared()
    invariant io.write_stdout.calls.size == run.outcome.mismatches.size
    invariant has_printed(script, run.outcome.mismatches)
    invariant run.outcome.boards_compared == Run.compare.calls.size * script.squads.size
    invariant is_all_printed()
    invariant run.outcome.tally.key_cost.by_renumbering == KeyedBacklog.rekey.calls.size
    invariant run.outcome.tally.key_cost.by_drags == cards_moved()
    invariant run.outcome.tally.key_cost.by_new_cards == cards_added()
    invariant have_same_cards(run.outcome.backlog, run.outcome.catalog)

    proof boards_are_exact(run.outcome)
    run.play(step, pace)
  }

  proof boards_are_exact(run.outcome)
  run.outcome
}

// Whether each keyed board has just the cards that exist and match its squad's filter.
spec fn Outcome.has_exact_boards(self) -> Bool {
  every squad, filter in @catalog.filters {
    every card: CardId {
      @backlog.view(@catalog.shown[squad]).has(card) == matches(@catalog.labels, card, filter)
    }
  }
}

spec fn have_same_cards(keys: KeyedBacklog, cards: Catalog) -> Bool {
  every card: CardId { keys.order().has(card) == cards.has(card) }
}

proof fn boards_are_exact(outcome: Outcome) {
  require have_same_cards(outcome.backlog, outcome.catalog)

  claim outcome.has_exact_boards()
}

// Whether the boards have been compared since either backlog last changed.
spec fn is_compared() -> Bool {
  Run.compare called
    and (after Run.update returned _ { Run.compare called })
    and (after KeyedBacklog.rekey returned _ { Run.compare called })
}

spec fn is_all_printed() -> Bool {
  io.write_stdout.calls.size == differences_found() + refusals()
}

spec fn has_printed(script: Script, found: [Mismatch]) -> Bool {
  every mismatch in found {
    any io.write_stdout(printed) returned _ { printed == mismatch.line(script).bytes }
  }
}

// Whether a line has been printed for each mismatch after the earlier ones, and nothing else has.
spec fn Run.has_reported_since(self, earlier: [Mismatch]) -> Bool {
  @outcome.mismatches.size == earlier.size + io.write_stdout.calls.size
    and has_printed(@script, @outcome.mismatches[earlier.size..])
}

spec fn differences_found() -> Int {
  first_difference.calls.count(call => call.result is some(some(_)))
}

spec fn refusals() -> Int {
  Run.update_positions.calls.count(call => call.result is none)
}

spec fn cards_moved() -> Int {
  KeyedBacklog.drag.calls.count(call => call.result is some(some(_)))
}

spec fn cards_added() -> Int {
  KeyedBacklog.create.calls.size + KeyedBacklog.restore.calls.size
}

// Whether the keys' cost has grown by just the writes that were made.
spec fn counts_writes(earlier: Cost, cost: Cost) -> Bool {
  cost.by_drags == earlier.by_drags + cards_moved()
    and cost.by_new_cards == earlier.by_new_cards + cards_added()
    and cost.by_renumbering == earlier.by_renumbering + KeyedBacklog.rekey.calls.size
}

type Run { script: read Script, old_backlog: OldBacklog, spreader: Spreader, outcome: Outcome }

// Gives each backlog the script's cards. Neither copies the other, since that would hide a mistake.
fn Run.start(script: Script) -> Run {
  // Whatever Go answers, the keyed backlog has the script's cards in the script's order, and each
  // squad sees just those that its filter shows.
  claim result.outcome.backlog.rows.size == script.cards.size
  claim every at, row in result.outcome.backlog.rows { row.card == at }
  claim result.outcome.catalog.shown.size == script.squads.size
  claim every at, squad in script.squads {
    every id, card in script.cards {
      result.outcome.catalog.shown[at].has(id) == squad.filter.shows(card.labels)
    }
  }

  claim result.outcome.catalog.filters == script.squads.map(squad => squad.filter)
  claim every id, card in script.cards { result.outcome.catalog.labels[id] == card.labels }
  claim have_same_cards(result.outcome.backlog, result.outcome.catalog)

  var old_backlog = OldBacklog.new()
  for card in script.cards { _ = old_backlog.add(card.labels) }

  var catalog = Catalog()
  for id, card in script.cards {
    invariant catalog.labels.size == id and catalog.filters.size == 0
    invariant every done in 0..id { catalog.labels[done] == script.cards[done].labels }

    _ = catalog.add_card(card.labels)
  }

  spec labels = catalog.labels
  for at, squad in script.squads {
    invariant catalog.labels == labels
    invariant catalog.filters == script.squads[..at].map(done => done.filter)

    catalog.add_squad(squad.filter)
  }

  ids = List.filled_by(script.cards.size, id => CardId(id))
  migrated = KeyedBacklog.from_order(ids)
  tally = Tally { longest_key_ever: migrated.longest_key().size }
  outcome = Outcome { backlog: migrated, catalog, tally }
  Run { script, old_backlog, spreader: Spreader(), outcome }
}

fn Run.play(edit self, step: Step, pace: Size) {
  // A drag or a change is played once, and only a change alters a label or a filter.
  claim if succeeds {
    Run.update.calls.size == if step.action is :update(_) { 1 } else { 0 }
  }

  claim before Run.update(current, line_number, update) {
    step == Step { line_number, action: :update(update) }
      and identical(current.outcome.catalog, old @outcome.catalog)
  }

  claim if step.action is :update(:drag(_, _, _)) | :spread(_) {
    identical(@outcome.catalog, old @outcome.catalog)
  }

  claim if succeeds and have_same_cards(old @outcome.backlog, old @outcome.catalog) {
    have_same_cards(@outcome.backlog, @outcome.catalog)
  }

  // A deleted card comes back only by `restore`, and until then its key is remembered.
  claim every card, key in old @outcome.backlog.deleted {
    step.action == :update(:restore(card)) or @outcome.backlog.deleted.get(card) == key
  }

  // Only a card that's dragged or created gets a new place among the others, deleted or not.
  spec lineup = old @outcome.backlog.lineup
  claim if succeeds {
    match step.action {
      :update(:drag(_, card, _)) => @outcome.backlog.lineup.keeps_others(lineup, card)
      :update(:create(_, _, _)) =>
        @outcome.backlog.lineup.keeps_others(lineup, old @outcome.catalog.labels.size)
      else => identical(@outcome.backlog.lineup, lineup)
    }
  }

  // A drag, a create, a restore or a spread has one turn, with the allowance that was asked for.
  spec has_turn =
    step.action is :update(:drag(_, _, _) | :create(_, _, _) | :restore(_)) | :spread(_)
  claim if succeeds {
    Spreader.spread.calls.size == if has_turn { 1 } else { 0 }
  }

  claim before Spreader.spread(_, _, allowance) {
    allowance == if step.action is :spread(count) { count } else { pace }
  }

  // Each difference or refusal is kept and printed.
  claim @script == old @script and (old @outcome.mismatches).is_prefix_of(@outcome.mismatches)
  claim if succeeds { @has_reported_since(old @outcome.mismatches) }
  claim before Legacy.view { is_all_printed() }
  claim before Legacy.drag { is_all_printed() }
  claim if succeeds { is_all_printed() }
  claim if succeeds { is_compared() }
  claim if fails { io.write_stdout failed }
  claim if succeeds {
    @outcome.boards_compared
      == old @outcome.boards_compared + Run.compare.calls.size * @script.squads.size
  }

  claim if succeeds {
    counts_writes(old @outcome.tally.key_cost, @outcome.tally.key_cost)
  }

  match step.action {
    :update(update) => {
      @update(step.line_number, update)
      @compare(operation_of(step.line_number, update))
      if is_followed_by_turn(update) and @spread(pace) > 0 { @compare(:spread(step.line_number)) }
    }
    :spread(allowance) => {
      _ = @spread(allowance)
      @compare(:spread(step.line_number))
    }
  }
}

// These are the updates that give a card a key, which may be long.
fn is_followed_by_turn(update: Update) -> Bool {
  update is :drag(_, _, _) | :create(_, _, _) | :restore(_)
}

fn operation_of(line_number: Size, update: Update) -> Operation {
  if update is :drag(_, _, _) { :drag(line_number) } else { :change(line_number) }
}

// The squad on whose board a card is dropped, if one is.
fn squad_of(update: Update) -> Size? {
  if update is :drag(squad, _, _) | :create(squad, _, _) { squad } else { none }
}

fn Run.update(edit self, line_number: Size, update: Update) {
  // Both backlogs get the update, even if Go refuses it.
  claim if succeeds {
    Run.update_positions.calls.size == 1 and Run.update_keys.calls.size == 1
  }

  claim before Run.update_positions(_, given) { given == update and Run.update_keys never called }
  claim before Run.update_keys(_, given) { given == update }

  // Both backlogs get a drag just as it's written, on the board of its squad.
  spec drags = if update is :drag(_, _, _) { 1 } else { 0 }
  claim if succeeds {
    Legacy.drag.calls.size == drags and KeyedBacklog.drag.calls.size == drags
  }

  claim before Legacy.drag(_, filter, card, place) {
    update is :drag(squad, _, _)
      and update == :drag(squad, card, place)
      and (old @outcome.catalog.filters).get(squad) == filter
  }

  claim before KeyedBacklog.drag(_, shown, card, place) {
    update is :drag(squad, _, _)
      and update == :drag(squad, card, place)
      and (old @outcome.catalog.shown).get(squad) == shown
  }

  // A refusal is kept and printed.
  claim @outcome.mismatches.size == old @outcome.mismatches.size + refusals()
  claim io.write_stdout.calls.size == refusals()
  claim (old @outcome.mismatches).is_prefix_of(@outcome.mismatches)
  claim if succeeds { @has_reported_since(old @outcome.mismatches) }
  claim if fails { io.write_stdout failed }

  claim counts_writes(old @outcome.tally.key_cost, @outcome.tally.key_cost)

  before = @old_backlog.writes()
  @update_positions(update) catch refusal {
    after = operation_of(line_number, update)
    @report(Mismatch { after, squad: squad_of(update), finding: :refused(refusal.message) })
  }

  @outcome.tally.count_positions(before, @old_backlog.writes())
  @update_keys(update)
}

fn Run.update_positions(edit self, update: Update) {
  claim Legacy.drag.calls.size
      + Legacy.create.calls.size
      + Legacy.delete.calls.size
      + Legacy.restore.calls.size
      + Legacy.relabel.calls.size
    == if update is :filter(_, _) { 0 } else { 1 }
  claim fails
    == (Legacy.drag failed
      or Legacy.create failed
      or Legacy.delete failed
      or Legacy.restore failed
      or Legacy.relabel failed)
  claim before Legacy.delete(_, card) { update == :delete(card) }
  claim before Legacy.restore(_, card) { update == :restore(card) }
  claim before Legacy.relabel(_, card, edits) { update == :label(card, edits) }
  claim before Legacy.create(_, filter, card, place, listed) {
    update is :create(squad, _, _)
      and update == :create(squad, place, listed)
      and (old @outcome.catalog.filters).get(squad) == filter
      and card == old @outcome.catalog.labels.size
  }

  match update {
    :drag(squad, card, place) => @old_backlog.drag(@outcome.catalog.filters[squad], card, place)
    :create(squad, place, listed) => {
      card = @outcome.catalog.labels.size
      @old_backlog.create(@outcome.catalog.filters[squad], card, place, listed)
    }
    :delete(card) => @old_backlog.delete(card)
    :restore(card) => @old_backlog.restore(card)
    :label(card, edits) => @old_backlog.relabel(card, edits)
    :filter(_, _) => {}  // Go is given the squad's filter with each call.
  }
}

fn Run.update_keys(edit self, update: Update) {
  // All other cards keep their order and their keys, and so does one that's relabeled.
  spec rows = old @outcome.backlog.rows
  spec earlier = old @outcome.catalog
  claim match update {
    :drag(_, card, _) =>
      @outcome.backlog.rows.filter(row => row.card != card) == rows.filter(row => row.card != card)
    :create(_, _, _) => @outcome.backlog.rows.filter(row => row.card != earlier.labels.size) == rows
    :delete(card) => @outcome.backlog.rows == rows.filter(row => row.card != card)
    :restore(card) => @outcome.backlog.rows.filter(row => row.card != card) == rows
    :label(_, _) | :filter(_, _) => @outcome.backlog.rows == rows
  }

  // No other card's place changes, even while it's deleted, so a restore puts it back where it was.
  spec lineup = old @outcome.backlog.lineup
  claim match update {
    :drag(_, card, _) => @outcome.backlog.lineup.keeps_others(lineup, card)
    :create(_, _, _) => @outcome.backlog.lineup.keeps_others(lineup, earlier.labels.size)
    else => identical(@outcome.backlog.lineup, lineup)
  }

  // The cards, labels and filters change just as the line says.
  claim @outcome.catalog.filters
    == if update is :filter(squad, filter) {
      earlier.filters.with_item_at(squad, filter)
    } else {
      earlier.filters
    }

  claim match update {
    :drag(_, _, _) => identical(@outcome.catalog, earlier)
    :create(squad, _, listed) =>
      @outcome.catalog.is_added_to(earlier, earlier.filters[squad].required + listed)
    :delete(card) => @outcome.catalog.labels == earlier.labels.with_item_at(card, none)
    :restore(card) => @outcome.catalog.is_restored(earlier, card)
    :label(card, edits) => @outcome.catalog.is_relabeled(earlier, card, edits)
    :filter(_, _) => @outcome.catalog.labels == earlier.labels
  }

  claim if update is :delete(card) { @outcome.catalog.remembers(earlier, card) }
  claim every card, key in old @outcome.backlog.deleted {
    update == :restore(card) or @outcome.backlog.deleted.get(card) == key
  }

  // A new card is dropped as it's written, on the board of its squad.
  claim before KeyedBacklog.create(_, shown, card, place) {
    update is :create(squad, written, _)
      and place == written
      and (old @outcome.catalog.shown).get(squad) is some(board)
      and every other in 0..card { shown.has(other) == board.has(other) }
  }

  claim if have_same_cards(old @outcome.backlog, earlier) {
    have_same_cards(@outcome.backlog, @outcome.catalog)
  }

  claim counts_writes(old @outcome.tally.key_cost, @outcome.tally.key_cost)

  match update {
    :drag(squad, card, place) => {
      // The parser isn't proved, so the drag checks that the backlog has the cards that it names.
      // allow(slow-guard): that's far less work than comparing the boards afterward.
      key = @outcome.backlog.drag(@outcome.catalog.shown[squad], card, place) else return
      @outcome.tally.count_drag(key)
    }
    :create(squad, place, listed) => {
      card = @outcome.catalog.create(squad, listed)

      // allow(slow-guard): as for a drag, it's less work than the comparison that follows.
      key = @outcome.backlog.create(@outcome.catalog.shown[squad], card, place)
      @outcome.tally.count_new_card(key)

      // The first claim names the new card by this number, and is slow to prove without it.
      prove card == earlier.labels.size
      prove @outcome.backlog.rows.filter(row => row.card != earlier.labels.size) == rows
    }
    :delete(card) => {
      // allow(slow-guard): as above.
      @outcome.backlog.delete(card)
      @outcome.catalog.delete(card)
    }
    :restore(card) => {
      key = @outcome.backlog.restore(card)
      @outcome.catalog.restore(card)
      @outcome.tally.count_new_card(key)
    }
    :label(card, edits) => @outcome.catalog.relabel(card, edits)
    :filter(squad, filter) => @outcome.catalog.set_filter(squad, filter)
  }
}

fn Run.spread(edit self, allowance: Size) -> Size {
  claim counts_writes(old @outcome.tally.key_cost, @outcome.tally.key_cost)
  claim result == KeyedBacklog.rekey.calls.size

  rewritten = @spreader.spread(edit @outcome.backlog, allowance)
  @outcome.tally.count_turn(rewritten, @outcome.backlog.longest_key())
  rewritten
}

fn Run.compare(edit self, after: Operation) {
  // Go is asked for each squad's board in turn, by that squad's filter.
  claim if succeeds { Legacy.view.calls.size == @script.squads.size }
  claim every squad, call in Legacy.view.calls {
    call.args.filter == @outcome.catalog.filters[squad]
  }

  // A mismatch is added for just the squads whose two boards differ.
  claim (old @outcome.mismatches).is_prefix_of(@outcome.mismatches)
  claim every squad, call in Legacy.view.calls {
    (call.result != @outcome.backlog.view(@outcome.catalog.shown[squad]))
      == @outcome.mismatches[old @outcome.mismatches.size..].any(added => added.squad == squad)
  }

  claim every added in @outcome.mismatches[old @outcome.mismatches.size..] { added.after == after }
  claim @outcome.mismatches.size == old @outcome.mismatches.size + differences_found()
  claim @outcome.boards_compared == old @outcome.boards_compared + Legacy.view.calls.size

  // Each one is printed.
  claim if succeeds { @has_reported_since(old @outcome.mismatches) }
  claim if fails { io.write_stdout failed }
  claim io.write_stdout.calls.size == differences_found()
  claim before Legacy.view { io.write_stdout.calls.size == differences_found() }

  // Comparing changes neither the keyed backlog nor the tally.
  claim identical(@outcome.backlog, old @outcome.backlog)
  claim @outcome.tally == old @outcome.tally
  claim @script == old @script and identical(@outcome.catalog, old @outcome.catalog)

  spec earlier = @outcome.mismatches
  for at in 0..@script.squads.size {
    invariant Legacy.view.calls.size == at and earlier.is_prefix_of(@outcome.mismatches)
    invariant every added in @outcome.mismatches[earlier.size..] {
      added.squad is some(squad) and squad < at and added.after == after
    }

    invariant io.write_stdout.calls.size == differences_found()
    invariant has_printed(@script, @outcome.mismatches[earlier.size..])

    // Of the squads that are done, those whose boards differed have a new mismatch.
    invariant every done, call in Legacy.view.calls {
      (call.result != @outcome.backlog.view(@outcome.catalog.shown[done]))
        == @outcome.mismatches[earlier.size..].any(added => added.squad == done)
    }

    by_position = @old_backlog.view(@outcome.catalog.filters[at])
    by_key = @outcome.backlog.view(@outcome.catalog.shown[at])
    @outcome.boards_compared += 1
    if first_difference(by_position, by_key) is some(difference) {
      @report(Mismatch { after, squad: at, finding: :boards_differ(difference) })
    }
  }
}

fn Run.report(edit self, mismatch: Mismatch) {
  @outcome.mismatches.push(mismatch)
  io.write_stdout(mismatch.line(@script))
}

fn first_difference(by_position: [CardId], by_key: [CardId]) -> Difference? {
  claim (result is none) == (by_position == by_key)
  claim if result is some(found) {
    found.by_position == by_position.get(found.row)
      and found.by_key == by_key.get(found.row)
      and found.by_position != found.by_key
      and by_position[..found.row] == by_key[..found.row]
  }

  for row in 0..max(by_position.size, by_key.size) {
    invariant row <= min(by_position.size, by_key.size) and by_position[..row] == by_key[..row]

    if by_position.get(row) != by_key.get(row) {
      return Difference { row, by_position: by_position.get(row), by_key: by_key.get(row) }
    }
  }

  none
}
