// How far the walk through the run's suites has got.
part of junit

// The rest of the suite's list has just those of its members that haven't been begun.
spec fn OpenSuite.has_the_rest(self, members: [List<Size>], nodes: [Node], seen: Outline) -> Bool {
  @node < members.size and @next_member <= members[@node].size and every node: Size {
    members[@node][@next_member..].count_of(node) == Int(
      node < nodes.size
        and nodes[node].parent == @node
        and seen.times_written(node) == 0
        and not seen.open.has(node)
    )
  }
}

spec fn tests_written(seen: Outline, nodes: [Node], status: Status) -> Int {
  seen.results.count(each => is_test_with(nodes, each.node, status))
}

spec fn is_test_with(nodes: [Node], at: Int, status: Status) -> Bool {
  0 <= at < nodes.size and nodes[at].kind is :test and nodes[at].status == status
}

// A whole document has the tests that the run's totals count.
proof fn every_test_is_written(seen: Outline, run: Ledger) {
  require seen.is_whole(run.nodes) and run.is_all_complete()
  claim every status: Status {
    tests_written(seen, run.nodes, status) == run.nodes[root].totals.count(status)
  }

  ledger.root_counts_every_test(run)
  prove every status: Status {
    tests_written(seen, run.nodes, status) == ledger.tests_with(run.nodes, status)
  } by {
    first_tests_are_written(seen, run, status, run.nodes.size)
  }
}

proof fn first_tests_are_written(seen: Outline, run: Ledger, status: Status, end: Int) {
  require seen.is_whole(run.nodes) and 1 <= end <= run.nodes.size
  claim tests_written(seen, run.nodes[..end], status) == ledger.tests_with(run.nodes[..end], status)
  decreases end

  if end > 1 {
    first_tests_are_written(seen, run, status, end - 1)
    last_node_adds_its_results(seen, run.nodes[..end], status)
  }
}

proof fn last_node_adds_its_results(seen: Outline, nodes: [Node], status: Status) {
  require nodes.size > 0

  spec last = nodes.size - 1
  claim tests_written(seen, nodes, status)
    == tests_written(seen, nodes[..last], status)
      + if is_test_with(nodes, last, status) { seen.times_written(last) } else { 0 }
}
