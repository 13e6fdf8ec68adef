// The terms in which a replay's claims are stated. Most are about the calls made so far.
part of comparison

// Whether each keyed board has just the cards that exist and match its squad's filter.
spec fn Outcome.has_exact_boards(self) -> Bool {
  every squad, filter in @catalog.filters {
    every card: CardId {
      @backlog.view(@catalog.shown[squad]).has(card) == matches(@catalog.labels, card, filter)
    }
  }
}

spec fn have_same_cards(keys: KeyedBacklog, cards: Catalog) -> Bool {
  every card: CardId { keys.order().has(card) == cards.has(card) }
}

proof fn boards_are_exact(outcome: Outcome) {
  require have_same_cards(outcome.backlog, outcome.catalog)

  claim outcome.has_exact_boards()
}

// Whether the boards have been compared since either backlog last changed.
spec fn is_compared() -> Bool {
  Run.compare called
    and (after Run.update returned _ { Run.compare called })
    and (after KeyedBacklog.rekey returned _ { Run.compare called })
}

// Whether a line has been printed for each difference and refusal so far.
spec fn is_all_printed() -> Bool {
  io.write_stdout.calls.size == differences_found() + refusals()
}

spec fn has_printed(script: Script, found: [Mismatch]) -> Bool {
  every mismatch in found {
    any io.write_stdout(printed) returned _ { printed == mismatch.line(script).bytes }
  }
}

// Whether a line has been printed for each mismatch after the earlier ones, and nothing else has.
spec fn Run.has_reported_since(self, earlier: [Mismatch]) -> Bool {
  @outcome.mismatches.size == earlier.size + io.write_stdout.calls.size
    and has_printed(@script, @outcome.mismatches[earlier.size..])
}

spec fn differences_found() -> Int {
  first_difference.calls.count(call => call.result is some(some(_)))
}

spec fn refusals() -> Int {
  Run.update_positions.calls.count(call => call.result is none)
}

spec fn cards_moved() -> Int {
  KeyedBacklog.drag.calls.count(call => call.result is some(some(_)))
}

spec fn cards_added() -> Int {
  KeyedBacklog.create.calls.size + KeyedBacklog.restore.calls.size
}

// Whether the keys' cost has grown by just the writes that were made.
spec fn counts_writes(earlier: Cost, cost: Cost) -> Bool {
  cost.by_drags == earlier.by_drags + cards_moved()
    and cost.by_new_cards == earlier.by_new_cards + cards_added()
    and cost.by_renumbering == earlier.by_renumbering + KeyedBacklog.rekey.calls.size
}
