// Lemmas about how counts and results reach the root.
part of ledger

// Once everything is complete, the root's totals are those of the whole run.
pub proof fn root_counts_every_test(run: Ledger) {
  require run.is_all_complete()
  claim run.is_counted_in(run.nodes[root].totals)

  prove every status: Status { sum_of_incomplete(run.nodes[1..], status) == 0 }

  statuses_add_up(run.nodes)
}

// A node that isn't complete keeps each suite around it from being complete.
pub proof fn root_waits_for_all(run: Ledger) {
  claim (run.nodes[root].incomplete_members == 0) == run.is_all_complete()

  // The prover can find this by itself here, but not in an importer.
  prove every at in 1..run.nodes.size {
    run.nodes[root].incomplete_members > 0 or run.nodes[at].status is not none
  } by {
    node_reaches_root(run, at)
  }
}

// A bad result anywhere reaches the root, through each suite around it.
pub proof fn root_knows_of_bad_results(run: Ledger) {
  require run.is_all_complete()
  claim run.nodes[root].has_bad_member
    == not (run.nodes[root].totals.is_ok() and has_no_unfinished_suite(run.nodes))

  prove every at in 1..run.nodes.size {
    run.nodes[root].has_bad_member or run.nodes[at].status is some(:passed | :skipped)
  } by {
    node_reaches_root(run, at)
  }
}

// The root waits for a node that isn't complete, and in the end knows of one that's bad.
proof fn node_reaches_root(run: Ledger, at: Size) {
  require root < at < run.nodes.size
  claim run.nodes[root].incomplete_members > 0 or run.nodes[at].status is not none
  claim if run.is_all_complete() {
    run.nodes[root].has_bad_member or run.nodes[at].status is some(:passed | :skipped)
  }

  decreases at

  // Each suite on the way up counts the node below it.
  if run.nodes[at].parent is some(parent) {
    member_is_counted(run.nodes, parent, at)
    if parent != root { node_reaches_root(run, parent) }
  }
}

// This takes just the nodes, since a Ledger's many claims would make the search long.
proof fn member_is_counted(nodes: [Node], suite: Size, member: Size) {
  require member < nodes.size and nodes[member].parent == suite
  claim if nodes[member].status is none { incomplete_in(nodes, suite) > 0 }
  claim if nodes[member].status is some(:failed | :unfinished) { bad_members(nodes, suite) > 0 }
}

proof fn totals_are_limited(run: Ledger, at: Size) {
  require at < run.nodes.size and run.nodes[at].status is none

  spec counts = run.nodes[at].totals
  claim counts.passed <= run.nodes.size and counts.failed <= run.nodes.size
  claim counts.skipped <= run.nodes.size and counts.unfinished <= run.nodes.size

  prove every status: Status { counts.count(status) <= sum_of_incomplete(run.nodes, status) }
}

proof fn statuses_add_up(nodes: [Node]) {
  require every node in nodes { node.kind is :suite or node.status is not none }
  claim test_count(nodes)
    == tests_with(nodes, :passed)
      + tests_with(nodes, :failed)
      + tests_with(nodes, :skipped)
      + tests_with(nodes, :unfinished)

  if nodes.size > 0 { statuses_add_up(nodes[..nodes.size - 1]) }
}
