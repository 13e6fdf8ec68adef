// Compares each squad's two boards, and reports the mismatches.
part of comparison

fn Run.compare(edit self, after: Operation) {
  // Go is asked for each squad's board in turn, by that squad's filter.
  claim if succeeds { Legacy.view.calls.size == @script.squads.size }
  claim every squad, call in Legacy.view.calls {
    call.args.filter == @outcome.catalog.filters[squad]
  }

  // A mismatch is added for just the squads whose two boards differ.
  claim (old @outcome.mismatches).is_prefix_of(@outcome.mismatches)
  claim every squad, call in Legacy.view.calls {
    (call.result != @outcome.backlog.view(@outcome.catalog.shown[squad]))
      == @outcome.mismatches[old @outcome.mismatches.size..].any(added => added.squad == squad)
  }

  claim every added in @outcome.mismatches[old @outcome.mismatches.size..] { added.after == after }
  claim @outcome.mismatches.size == old @outcome.mismatches.size + differences_found()
  claim @outcome.boards_compared == old @outcome.boards_compared + Legacy.view.calls.size

  // Each one is printed.
  claim if succeeds { @has_reported_since(old @outcome.mismatches) }
  claim if fails { io.write_stdout failed }
  claim io.write_stdout.calls.size == differences_found()
  claim before Legacy.view { io.write_stdout.calls.size == differences_found() }

  // Comparing changes neither the keyed backlog nor the tally.
  claim identical(@outcome.backlog, old @outcome.backlog)
  claim @outcome.tally == old @outcome.tally
  claim @script == old @script and identical(@outcome.catalog, old @outcome.catalog)

  spec earlier = @outcome.mismatches
  for at in 0..@script.squads.size {
    invariant Legacy.view.calls.size == at and earlier.is_prefix_of(@outcome.mismatches)
    invariant every added in @outcome.mismatches[earlier.size..] {
      added.squad is some(squad) and squad < at and added.after == after
    }

    invariant io.write_stdout.calls.size == differences_found()
    invariant has_printed(@script, @outcome.mismatches[earlier.size..])

    // Of the squads that are done, those whose boards differed have a new mismatch.
    invariant every done, call in Legacy.view.calls {
      (call.result != @outcome.backlog.view(@outcome.catalog.shown[done]))
        == @outcome.mismatches[earlier.size..].any(added => added.squad == done)
    }

    by_position = @old_backlog.view(@outcome.catalog.filters[at])
    by_key = @outcome.backlog.view(@outcome.catalog.shown[at])
    @outcome.boards_compared += 1
    if first_difference(by_position, by_key) is some(difference) {
      @report(Mismatch { after, squad: at, finding: :boards_differ(difference) })
    }
  }
}

fn Run.report(edit self, mismatch: Mismatch) {
  @outcome.mismatches.push(mismatch)
  io.write_stdout(mismatch.line(@script))
}

fn first_difference(by_position: [CardId], by_key: [CardId]) -> Difference? {
  claim (result is none) == (by_position == by_key)
  claim if result is some(found) {
    found.by_position == by_position.get(found.row)
      and found.by_key == by_key.get(found.row)
      and found.by_position != found.by_key
      and by_position[..found.row] == by_key[..found.row]
  }

  for row in 0..max(by_position.size, by_key.size) {
    invariant row <= min(by_position.size, by_key.size) and by_position[..row] == by_key[..row]

    if by_position.get(row) != by_key.get(row) {
      return Difference { row, by_position: by_position.get(row), by_key: by_key.get(row) }
    }
  }

  none
}
