// Why the search of a suite finds all that's left in it, and each suite that has a running test.
part of ledger

// The node isn't complete, and is a member of one of the suites.
spec fn is_left_under(nodes: [Node], at: Size, suites: [Size]) -> Bool {
  at < nodes.size
    and nodes[at].status is none
    and nodes[at].parent is some(suite)
    and suites.count_of(suite) > 0
}

spec fn is_suite_with_running_test(nodes: [Node], at: Size) -> Bool {
  at < nodes.size
    and nodes[at].kind is :suite
    and nodes[at].incomplete_members > 0
    and holds_running_test(nodes, at)
}

// If a listed node is a test or has been found, then the suite that it's in has been found.
spec fn is_passed_up(nodes: [Node], listed: [Size], found: Set<Size>) -> Bool {
  every at in listed {
    at < nodes.size
      and nodes[at].parent is some(parent)
      and (found.has(parent) or (nodes[at].kind is :suite and not found.has(at)))
  }
}

// A search that follows the incomplete members of all that it finds misses nothing that's left.
proof fn all_are_found(run: Ledger, suite: Size, found: [Size], at: Size) {
  require every each: Size {
    found.count_of(each) == Int(each == suite or is_left_under(run.nodes, each, found))
  }

  claim if is_left_in(run.nodes, at, suite) { found.count_of(at) == 1 }
  decreases at

  if at < run.nodes.size and run.nodes[at].parent is some(parent) {
    all_are_found(run, suite, found, parent)
  }
}

proof fn running_test_is_in_parent(run: Ledger, node: Size) {
  require root < node < run.nodes.size and run.nodes[node].status is none
  claim if run.nodes[node].kind is :test or holds_running_test(run.nodes, node) {
    run.nodes[node].parent is some(parent) and is_suite_with_running_test(run.nodes, parent)
  }

  if run.nodes[node].parent is some(parent) {
    member_is_counted(run.nodes, parent, node)
    prove is_left_in(run.nodes, node, parent)

    // Whatever is inside the node is inside its suite.
    prove every at in 0..run.nodes.size {
      if is_within(run.nodes, at, node) { is_within(run.nodes, at, parent) }
    } by {
      within_is_transitive(run.nodes, at, node, parent)  // This is the induction that it takes.
    }
  }
}

proof fn no_holder_is_missed(run: Ledger, suite: Size, inside: [Size], found: Set<Size>) {
  require every each: Size {
    inside.count_of(each) == Int(is_left_in(run.nodes, each, suite))
  }

  require is_passed_up(run.nodes, inside, found)
  claim every holder in inside {
    every at, node in run.nodes {
      if node.kind is :test and is_left_in(run.nodes, at, holder) {
        at == holder or found.has(holder)
      }
    }
  } by {
    passing_up_reaches(run, suite, inside, found, holder, at)
  }
}

// What's passed up from each node to its suite gets to every suite around it.
proof fn passing_up_reaches(
  run: Ledger,
  suite: Size,
  inside: [Size],
  found: Set<Size>,
  holder: Size,
  at: Size,
) {
  require every each: Size {
    inside.count_of(each) == Int(is_left_in(run.nodes, each, suite))
  }

  require is_passed_up(run.nodes, inside, found) and is_within(run.nodes, holder, suite)
  claim if is_left_in(run.nodes, at, holder) and (run.nodes[at].kind is :test or found.has(at)) {
    at == holder or found.has(holder)
  }

  decreases at

  if at != holder and is_left_in(run.nodes, at, holder) and run.nodes[at].parent is some(parent) {
    within_is_transitive(run.nodes, at, holder, suite)
    member_is_counted(run.nodes, parent, at)
    passing_up_reaches(run, suite, inside, found, holder, parent)
  }
}

proof fn within_is_transitive(nodes: [Node], at: Size, inner: Size, outer: Size) {
  claim if is_within(nodes, at, inner) and is_within(nodes, inner, outer) {
    is_within(nodes, at, outer)
  }

  decreases at

  if at < nodes.size and nodes[at].parent is some(parent) and parent < at {
    within_is_transitive(nodes, parent, inner, outer)
  }
}
