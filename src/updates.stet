// Gives a drag or a change to both backlogs.
part of comparison

fn Run.update(edit self, line_number: Size, update: Update) {
  // Both backlogs get the update, even if Go refuses it.
  claim if succeeds {
    Run.update_positions.calls.size == 1 and Run.update_keys.calls.size == 1
  }

  claim before Run.update_positions(_, given) { given == update and Run.update_keys never called }
  claim before Run.update_keys(_, given) { given == update }

  // Both backlogs get a drag just as it's written, on the board of its squad.
  spec drags = if update is :drag(_, _, _) { 1 } else { 0 }
  claim if succeeds {
    Legacy.drag.calls.size == drags and KeyedBacklog.drag.calls.size == drags
  }

  claim before Legacy.drag(_, filter, card, place) {
    update is :drag(squad, _, _)
      and update == :drag(squad, card, place)
      and (old @outcome.catalog.filters).get(squad) == filter
  }

  claim before KeyedBacklog.drag(_, shown, card, place) {
    update is :drag(squad, _, _)
      and update == :drag(squad, card, place)
      and (old @outcome.catalog.shown).get(squad) == shown
  }

  // A refusal is kept and printed.
  claim @outcome.mismatches.size == old @outcome.mismatches.size + refusals()
  claim io.write_stdout.calls.size == refusals()
  claim (old @outcome.mismatches).is_prefix_of(@outcome.mismatches)
  claim if succeeds { @has_reported_since(old @outcome.mismatches) }
  claim if fails { io.write_stdout failed }

  claim counts_writes(old @outcome.tally.key_cost, @outcome.tally.key_cost)

  before = @old_backlog.writes()
  @update_positions(update) catch refusal {
    after = operation_of(line_number, update)
    @report(Mismatch { after, squad: squad_of(update), finding: :refused(refusal.message) })
  }

  @outcome.tally.count_positions(before, @old_backlog.writes())
  @update_keys(update)
}

fn operation_of(line_number: Size, update: Update) -> Operation {
  if update is :drag(_, _, _) { :drag(line_number) } else { :change(line_number) }
}

// The squad on whose board a card is dropped, if one is.
fn squad_of(update: Update) -> Size? {
  if update is :drag(squad, _, _) | :create(squad, _, _) { squad } else { none }
}

fn Run.update_positions(edit self, update: Update) {
  claim Legacy.drag.calls.size
      + Legacy.create.calls.size
      + Legacy.delete.calls.size
      + Legacy.restore.calls.size
      + Legacy.relabel.calls.size
    == if update is :filter(_, _) { 0 } else { 1 }
  claim fails
    == (Legacy.drag failed
      or Legacy.create failed
      or Legacy.delete failed
      or Legacy.restore failed
      or Legacy.relabel failed)
  claim before Legacy.delete(_, card) { update == :delete(card) }
  claim before Legacy.restore(_, card) { update == :restore(card) }
  claim before Legacy.relabel(_, card, edits) { update == :label(card, edits) }
  claim before Legacy.create(_, filter, card, place, listed) {
    update is :create(squad, _, _)
      and update == :create(squad, place, listed)
      and (old @outcome.catalog.filters).get(squad) == filter
      and card == old @outcome.catalog.labels.size
  }

  match update {
    :drag(squad, card, place) => @old_backlog.drag(@outcome.catalog.filters[squad], card, place)
    :create(squad, place, listed) => {
      card = @outcome.catalog.labels.size
      @old_backlog.create(@outcome.catalog.filters[squad], card, place, listed)
    }
    :delete(card) => @old_backlog.delete(card)
    :restore(card) => @old_backlog.restore(card)
    :label(card, edits) => @old_backlog.relabel(card, edits)
    :filter(_, _) => {}  // Go is given the squad's filter with each call.
  }
}

fn Run.update_keys(edit self, update: Update) {
  // All other cards keep their order and their keys, and so does one that's relabeled.
  spec rows = old @outcome.backlog.rows
  spec earlier = old @outcome.catalog
  claim match update {
    :drag(_, card, _) =>
      @outcome.backlog.rows.filter(row => row.card != card) == rows.filter(row => row.card != card)
    :create(_, _, _) => @outcome.backlog.rows.filter(row => row.card != earlier.labels.size) == rows
    :delete(card) => @outcome.backlog.rows == rows.filter(row => row.card != card)
    :restore(card) => @outcome.backlog.rows.filter(row => row.card != card) == rows
    :label(_, _) | :filter(_, _) => @outcome.backlog.rows == rows
  }

  // No other card's place changes, deleted or not, so a restored card is back where it was.
  spec lineup = old @outcome.backlog.lineup
  claim match update {
    :drag(_, card, _) => @outcome.backlog.lineup.keeps_others(lineup, card)
    :create(_, _, _) => @outcome.backlog.lineup.keeps_others(lineup, earlier.labels.size)
    else => identical(@outcome.backlog.lineup, lineup)
  }

  // The cards, labels and filters change just as the line says.
  claim @outcome.catalog.filters
    == if update is :filter(squad, filter) {
      earlier.filters.with_item_at(squad, filter)
    } else {
      earlier.filters
    }

  claim match update {
    :drag(_, _, _) => identical(@outcome.catalog, earlier)
    :create(squad, _, listed) =>
      @outcome.catalog.is_added_to(earlier, earlier.filters[squad].required + listed)
    :delete(card) => @outcome.catalog.labels == earlier.labels.with_item_at(card, none)
    :restore(card) => @outcome.catalog.is_restored(earlier, card)
    :label(card, edits) => @outcome.catalog.is_relabeled(earlier, card, edits)
    :filter(_, _) => @outcome.catalog.labels == earlier.labels
  }

  claim if update is :delete(card) { @outcome.catalog.remembers(earlier, card) }
  claim every card, key in old @outcome.backlog.deleted {
    update == :restore(card) or @outcome.backlog.deleted.get(card) == key
  }

  // A new card is dropped as it's written, on the board of its squad.
  claim before KeyedBacklog.create(_, shown, card, place) {
    update is :create(squad, written, _)
      and place == written
      and (old @outcome.catalog.shown).get(squad) is some(board)
      and every other in 0..card { shown.has(other) == board.has(other) }
  }

  claim if have_same_cards(old @outcome.backlog, earlier) {
    have_same_cards(@outcome.backlog, @outcome.catalog)
  }

  claim counts_writes(old @outcome.tally.key_cost, @outcome.tally.key_cost)

  match update {
    :drag(squad, card, place) => {
      // The parser isn't proved, so the drag checks that the backlog has the cards that it names.
      // allow(slow-guard): that's far less work than comparing the boards afterward.
      key = @outcome.backlog.drag(@outcome.catalog.shown[squad], card, place) else return
      @outcome.tally.count_drag(key)
    }
    :create(squad, place, listed) => {
      card = @outcome.catalog.create(squad, listed)

      // allow(slow-guard): as for a drag, it's less work than the comparison that follows.
      key = @outcome.backlog.create(@outcome.catalog.shown[squad], card, place)
      @outcome.tally.count_new_card(key)

      // The first claim names the new card by this number, and is slow to prove without it.
      prove card == earlier.labels.size
      prove @outcome.backlog.rows.filter(row => row.card != earlier.labels.size) == rows
    }
    :delete(card) => {
      // allow(slow-guard): as above.
      @outcome.backlog.delete(card)
      @outcome.catalog.delete(card)
    }
    :restore(card) => {
      key = @outcome.backlog.restore(card)
      @outcome.catalog.restore(card)
      @outcome.tally.count_new_card(key)
    }
    :label(card, edits) => @outcome.catalog.relabel(card, edits)
    :filter(squad, filter) => @outcome.catalog.set_filter(squad, filter)
  }
}
