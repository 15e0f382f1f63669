// Lemmas that the rules of nesting keep a report well nested.
part of outline

pub proof fn opening_keeps_nesting(seen: Outline, run: Ledger, suite: Size) {
  require seen.is_nested(run.nodes) and seen.can_open(run.nodes, suite)
  claim seen.after_opening(suite).is_nested(run.nodes)
}

pub proof fn writing_keeps_nesting(seen: Outline, run: Ledger, test: Size) {
  require seen.is_nested(run.nodes) and seen.can_write(run.nodes, test)
  claim seen.after_result(test).is_nested(run.nodes)
}

pub proof fn closing_keeps_nesting(seen: Outline, run: Ledger, suite: Size) {
  require seen.is_nested(run.nodes) and seen.can_close(run.nodes, suite)

  spec closed = seen.after_closing(suite)
  claim closed.is_nested(run.nodes)
  claim every each: Size {
    closed.open.has(each) == (seen.open.has(each) and each != suite)
  }

  claim every each: Size {
    closed.times_written(each) == seen.times_written(each) + Int(each == suite)
  }

  claim every each: Size {
    closed.results_in(each) == seen.results_in(each) + Int(each == closed.innermost())
  }
}

pub proof fn results_are_limited(seen: Outline, run: Ledger) {
  require seen.is_nested(run.nodes)
  claim seen.results.size < run.nodes.size and seen.open.size < run.nodes.size

  pigeonhole_in_range(seen.results, each => each.node, 1, run.nodes.size)
}

// Once everything is complete, a report that holds nothing back is whole.
pub proof fn nothing_is_left(seen: Outline, run: Ledger) {
  require seen.is_nested(run.nodes) and seen.is_up_to_date(run.nodes) and run.is_all_complete()
  claim seen.is_whole(run.nodes)

  prove every node in 0..run.nodes.size { ledger.is_within(run.nodes, node, root) }
}

// So is one that has written the root's members, since a suite only closes after its own.
pub proof fn root_holds_all(seen: Outline, run: Ledger) {
  require seen.is_nested(run.nodes)
    and seen.open.is_empty()
    and seen.has_members_of(run.nodes, root)
  claim seen.is_whole(run.nodes)

  prove every node in 1..run.nodes.size { seen.times_written(node) == 1 }
}

pub proof fn starting_holds_nothing(seen: Outline, before: Ledger, after: Ledger) {
  require seen.is_up_to_date(before.nodes) and ledger.is_continued_by(before.nodes, after.nodes)
  require ledger.lists_completed([], before.nodes, after.nodes)
  claim seen.is_up_to_date(after.nodes)
}
