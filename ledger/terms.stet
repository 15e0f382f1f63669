// The definitions that the ledger's claims are written in. None of this is ever run.
part of ledger

// What a ledger counts.

// Each suite's list has its members, once each.
spec fn lists_members(members: [List<Size>], nodes: [Node]) -> Bool {
  members.size == nodes.size and every suite, list in members {
    every node: Size {
      list.count_of(node) == Int(node < nodes.size and nodes[node].parent == suite)
    }
  }
}

pub spec fn test_count(nodes: [Node]) -> Int { nodes.count(node => node.kind is :test) }

pub spec fn tests_with(nodes: [Node], status: Status) -> Int {
  nodes.count(node => node.kind is :test and node.status == status)
}

// The totals have every test that was started, once, and under its own status.
pub spec fn Ledger.is_counted_in(self, counts: Totals) -> Bool {
  counts.passed + counts.failed + counts.skipped + counts.unfinished == test_count(@nodes)
    and every status: Status { counts.count(status) == tests_with(@nodes, status) }
}

spec fn incomplete_in(nodes: [Node], suite: Int) -> Int {
  nodes.count(node => node.parent is some(parent) and parent == suite and node.status is none)
}

spec fn Node.is_complete_in(self, suite: Int) -> Bool {
  @parent is some(parent) and parent == suite and @status is not none
}

spec fn sum_of_members(nodes: [Node], suite: Int, status: Status) -> Int {
  nodes.sum(node => if node.is_complete_in(suite) { node.totals.count(status) } else { 0 })
}

spec fn time_of_members(nodes: [Node], suite: Int) -> Int {
  nodes.sum(node => if node.is_complete_in(suite) { node.time else 0 } else { 0 })
}

spec fn timed_members(nodes: [Node], suite: Int) -> Int {
  nodes.count(node => node.is_complete_in(suite) and node.time is not none)
}

spec fn bad_members(nodes: [Node], suite: Int) -> Int {
  nodes.count(node => node.is_complete_in(suite) and node.status is some(:failed | :unfinished))
}

spec fn sum_of_incomplete(nodes: [Node], status: Status) -> Int {
  nodes.sum(node => if node.status is none { node.totals.count(status) } else { 0 })
}

// Where a node is, and whether it's complete.

pub spec fn is_complete(nodes: [Node], at: Size) -> Bool {
  at < nodes.size and nodes[at].status is not none
}

// Whether the node is the suite, or is inside it at any depth.
pub spec fn is_within(nodes: [Node], node: Int, suite: Int) -> Bool {
  claim if result { node >= suite }
  decreases node

  node == suite
    or (0 <= node < nodes.size
      and nodes[node].parent is some(parent)
      and parent < node
      and is_within(nodes, parent, suite))
}

// The node isn't complete, and is the suite or is inside it.
spec fn is_left_in(nodes: [Node], at: Size, suite: Size) -> Bool {
  at < nodes.size and nodes[at].status is none and is_within(nodes, at, suite)
}

// Whether the node is a running test, or has one inside it at any depth.
spec fn holds_running_test(nodes: [Node], node: Size) -> Bool {
  any at, each in nodes { each.kind is :test and is_left_in(nodes, at, node) }
}

pub spec fn Ledger.has_nothing_due(self, except_for: Size?) -> Bool {
  every at, node in @nodes {
    except_for == at or node.status is not none or not node.has_ended or node.incomplete_members > 0
  }
}

pub spec fn Ledger.is_all_complete(self) -> Bool {
  every at in 1..@nodes.size { @nodes[at].status is not none }
}

pub spec fn has_no_unfinished_suite(nodes: [Node]) -> Bool {
  every node in nodes { node.kind is :test or node.status != :unfinished }
}

// What an event changes, and what it leaves alone.

// No node has moved or changed its kind, and a complete one hasn't changed or gained a member.
pub spec fn is_continued_by(before: [Node], after: [Node]) -> Bool {
  before.size <= after.size and every at, node in after {
    if at >= before.size {
      node.parent is some(suite) and (suite >= before.size or before[suite].status is none)
    } else if before[at].status is none {
      node.kind == before[at].kind and node.parent == before[at].parent
    } else {
      node == before[at]
    }
  }
}

// The list has each node that became complete, once, and no others.
pub spec fn lists_completed(listed: [Size], before: [Node], after: [Node]) -> Bool {
  every at: Size {
    listed.count_of(at) == Int(is_complete(after, at) and not is_complete(before, at))
  }
}

// That node has ended, and no other has been ended along with it.
pub spec fn ends_only(ended: Size?, before: [Node], after: [Node]) -> Bool {
  after.size == before.size
    and every at, node in before { after[at].has_ended == (node.has_ended or ended == at) }
}

// The nodes are of the same kinds, and no test's status differs, apart from `changed`.
pub spec fn has_same_tests(before: [Node], after: [Node], changed: Size?) -> Bool {
  after.size == before.size and every at, node in before {
    after[at].kind == node.kind
      and (node.kind is :suite or changed == at or after[at].status == node.status)
  }
}

pub spec fn adds_no_unfinished_suite(before: [Node], after: [Node]) -> Bool {
  every at, node in after {
    node.kind is :test or node.status != :unfinished or is_complete(before, at)
  }
}

// What happens to times.

// The test has gained the time from its attempt's beginning to `now`, if both are known.
pub spec fn Node.has_ended_attempt(self, before: Node, now: Duration?) -> Bool {
  @began_at is none
    and if before.began_at is some(start) and now is some(end) {
      @time is some(time)
        and time == timing.limited((before.time else 0) + max(end.micros() - start.micros(), 0))
    } else {
      @time == before.time
    }
}

spec fn Node.is_timed_as(self, other: Node) -> Bool {
  @time == other.time and @began_at == other.began_at
}

// No test's time or beginning differs, apart from those of `changed`.
pub spec fn has_same_times(before: [Node], after: [Node], changed: Size?) -> Bool {
  before.size <= after.size and every at, node in before {
    node.kind is :suite or changed == at or after[at].is_timed_as(node)
  }
}

pub spec fn changes_only_times_of(test: Size?, before: [Node], after: [Node]) -> Bool {
  after.size == before.size and every at, node in before {
    after[at]
      == if test == at {
        Node { ..node, time: after[at].time, began_at: after[at].began_at }
      } else {
        node
      }
  }
}

// What the two cuts do.

// From `first` on, whatever had no status is now unfinished, and each such test ended its attempt
// at `now`. All other statuses, and all other tests' times, are as they were.
pub spec fn is_run_cut_from(first: Int, before: [Node], after: [Node], now: Duration?) -> Bool {
  after.size == before.size and every at, node in before {
    after[at].kind == node.kind
      and if at >= first and node.status is none {
        after[at].status == :unfinished
          and (node.kind is :suite or after[at].has_ended_attempt(node, now))
      } else {
        after[at].status == node.status and (node.kind is :suite or after[at].is_timed_as(node))
      }
  }
}

// Whatever was left in the suite has been cut short at `now`, and nothing else has.
pub spec fn is_suite_cut(suite: Size, before: [Node], after: [Node], now: Duration?) -> Bool {
  after.size == before.size and every at, node in before {
    if is_left_in(before, at, suite) {
      after[at].is_cut_from(node, holds_running_test(before, at), now)
    } else {
      after[at].is_spared_from(node)
    }
  }
}

// A test is unfinished. So is a suite, unless the cut ended a test in it, and then it fails.
spec fn Node.is_cut_from(self, before: Node, had_running_test: Bool, now: Duration?) -> Bool {
  match before.kind {
    :test => @status == :unfinished and @has_ended_attempt(before, now)
    :suite => @status == if had_running_test { :failed } else { :unfinished }
  }
}

// A test or a complete suite is just as it was. Any other suite may have closed, if it had ended.
spec fn Node.is_spared_from(self, before: Node) -> Bool {
  if before.kind is :test or before.status is not none {
    self == before
  } else {
    @has_ended == before.has_ended and @status != :unfinished
  }
}

// The node is the suite or a test in it, and has just become unfinished.
pub spec fn marks_suite_cut(at: Size, suite: Size, before: [Node], after: [Node]) -> Bool {
  is_left_in(before, at, suite)
    and (at == suite or before[at].kind is :test)
    and at < after.size
    and after[at].status == :unfinished
}
