// The tree of a run's suites and tests, with what has become of each, and the totals and times. It
// knows nothing of names, output or formats.
//
// A node is a test or a suite, and is known by its position in the list. It's *complete* once it
// has a status, and its totals and time are added to its parent's at that moment, which happens
// only once.
//
// This file has the tree and its ordinary events. ledger/ has the two cuts, the search that a
// suite's cut needs, and the terms that claims use. Every lemma is in proofs/, along with the
// definitions that only a proof's steps use.
part ledger/cuts, ledger/search, ledger/terms
part proofs/ledger, proofs/cuts, proofs/search

import ./timing { Time }
import ./totals { Status, Totals }

// The suite that stands for the whole run. It has no parent, and is never complete.
pub const root = 0

pub type Kind = test | suite

pub data Node {
  kind: Kind,
  parent: Size?,
  status: Status? = none,
  totals: Totals = Totals {},

  // The sum over a test's attempts that have ended, or over a suite's complete members.
  time: Time? = none,

  // When a test's current attempt began, if it has.
  began_at: Duration? = none,

  // Whether the caller has ended it. A suite that has ended may still be waiting for its members.
  has_ended: Bool = false,

  // Whether the run's cut completed it, and not an outcome or a suite's cut.
  is_cut_with_run: Bool = false,
  incomplete_members: Size = 0,

  // Whether a complete member failed or is unfinished. The totals don't always show this, since
  // they only count tests.
  has_bad_member: Bool = false,
}

internal fn Node.final_status(self) -> Status {
  proved require @status is not none

  @status else panic("only complete nodes are reported")
}

pub type Ledger {
  pub readonly nodes: List<Node>,

  // For each node, the nodes that are directly inside it, in the order that they started.
  pub readonly members: List<List<Size>>,
}
  // The nodes form a tree, in which each comes after the suite that it's in.
  claim @nodes.size > 0 and @nodes[root].kind is :suite
  claim @nodes[root].parent is none and @nodes[root].status is none and not @nodes[root].has_ended
  claim every at in 1..@nodes.size {
    @nodes[at].parent is some(parent) and parent < at and @nodes[parent].kind is :suite
  }
  claim lists_members(@members, @nodes)
  // A suite isn't complete until all of its members are.
  claim every at, node in @nodes { node.incomplete_members == incomplete_in(@nodes, at) }
  claim every node in @nodes {
    if node.status is not none { node.has_ended and node.incomplete_members == 0 }
  }
  // A test counts once, under its own status, and not at all while it runs.
  claim every node in @nodes {
    if node.kind is :test {
      every status: Status { node.totals.count(status) == Int(node.status == status) }
    }
  }
  // A suite's totals are the sum of its complete members' totals.
  claim every at, node in @nodes {
    if node.kind is :suite {
      every status: Status {
        node.totals.count(status) == sum_of_members(@nodes, at, status)
      }
    }
  }
  // Between them, the suites that aren't complete count each test that has ended exactly once.
  claim every status: Status {
    sum_of_incomplete(@nodes, status) == tests_with(@nodes, status)
  }
  // A suite's time is the sum of its complete members' times, and it has none if they have none.
  claim every at, node in @nodes {
    if node.kind is :suite {
      (node.time else 0) == timing.limited(time_of_members(@nodes, at))
        and (node.time is none) == (timed_members(@nodes, at) == 0)
    }
  }
  // A suite has a bad member if any test in it is bad. The only other cause is an unfinished suite.
  claim every at, node in @nodes { node.has_bad_member == (bad_members(@nodes, at) > 0) }
  claim every node in @nodes {
    node.kind is :test or node.has_bad_member or node.totals.is_ok()
  }
  claim if has_no_unfinished_suite(@nodes) {
    every node in @nodes { not node.has_bad_member or not node.totals.is_ok() }
  }
  // Nothing passes that has a failed or unfinished test or suite in it.
  claim every node in @nodes {
    if node.status == :passed {
      node.totals.failed == 0 and node.totals.unfinished == 0 and not node.has_bad_member
    }
  }
  // A suite only fails because of one of its members, and is never skipped.
  claim every node in @nodes {
    if node.kind is :suite {
      node.status != :skipped and (node.status != :failed or node.has_bad_member)
    }
  }
  // A suite is only unfinished if it or the run was cut short.
  claim every method except [cut_suite, cut_one, cut_run, complete] {
    adds_no_unfinished_suite(old @nodes, @nodes)
  }
  // Only an attempt's beginning or its end changes a test's time.
  claim every method except [begin_attempt, end_attempt, end_test, cut_suite, cut_one, cut_run] {
    has_same_times(old @nodes, @nodes, none)
  }
  // A result is final, so it can be printed at once.
  claim every method { is_continued_by(old @nodes, @nodes) }
  // A suite is complete as soon as it has ended and its members are complete.
  claim every pub method {
    if (old self).has_nothing_due(none) { @has_nothing_due(none) }
  }

pub fn Ledger.new() -> Ledger {
  Ledger { nodes: [Node { kind: :suite, parent: none }], members: [[]] }
}

pub fn Ledger.parent_of(self, node: Size) -> Size {
  require root < node < @nodes.size
  claim @nodes[node].parent == result and result < node

  @nodes[node].parent else panic("only the root has no parent")
}

// Adds a test or a suite to a suite that hasn't ended, and returns its position.
pub fn Ledger.start(edit self, kind: Kind, parent: Size) -> Size {
  require parent < @nodes.size and @nodes[parent].kind is :suite and not @nodes[parent].has_ended
  claim result == old @nodes.size and @nodes.size == result + 1
  claim @nodes[result] == Node { kind, parent }

  @nodes[parent].incomplete_members += 1
  @members[parent].push(@nodes.size)
  @members.push([])
  @nodes.push(Node { kind, parent })
  @nodes.size - 1
}

// Records when a running test's current attempt begins.
pub fn Ledger.begin_attempt(edit self, test: Size, now: Duration) {
  require test < @nodes.size and @nodes[test].kind is :test and @nodes[test].status is none
  claim @nodes[test].began_at == now and @nodes[test].time == (old @nodes)[test].time
  claim changes_only_times_of(test, old @nodes, @nodes)

  @nodes[test].began_at = now
}

// Adds the current attempt's time to its test's. The next attempt hasn't begun.
pub fn Ledger.end_attempt(edit self, test: Size, now: Duration?) {
  require test < @nodes.size and @nodes[test].kind is :test and @nodes[test].status is none
  claim @nodes[test].has_ended_attempt((old @nodes)[test], now)
  claim changes_only_times_of(test, old @nodes, @nodes)

  node = @nodes[test]
  time = timing.plus(node.time, timing.between(node.began_at, now))
  @nodes[test] = Node { ..node, time, began_at: none }
}

// Ends a running test. Returns the nodes that this completes: the test, and then each suite around
// it that was waiting for nothing else.
pub fn Ledger.end_test(edit self, test: Size, status: Status, now: Duration?) -> List<Size> {
  require test < @nodes.size and @nodes[test].kind is :test and @nodes[test].status is none
  claim lists_completed(result, old @nodes, @nodes) and ends_only(test, old @nodes, @nodes)
  claim @nodes[test].status == status and has_same_tests(old @nodes, @nodes, test)
  claim every each: Status {
    tests_with(@nodes, each) == tests_with(old @nodes, each) + Int(each == status)
  }

  claim @nodes[test].has_ended_attempt((old @nodes)[test], now)
  claim has_same_times(old @nodes, @nodes, test)

  @end_attempt(test, now)
  parent = @complete(test, status)
  [test] + @complete_suites_from(parent)
}

// Records that nothing more will start in a suite. Returns the nodes that this completes.
pub fn Ledger.end_suite(edit self, suite: Size) -> List<Size> {
  require root < suite < @nodes.size and @nodes[suite].kind is :suite
  claim has_same_tests(old @nodes, @nodes, none)
  claim lists_completed(result, old @nodes, @nodes) and ends_only(suite, old @nodes, @nodes)

  @nodes[suite].has_ended = true
  @complete_suites_from(suite)
}

fn Ledger.complete_suites_from(edit self, innermost: Size) -> List<Size> {
  require innermost < @nodes.size and @nodes[innermost].kind is :suite
  claim has_same_tests(old @nodes, @nodes, none)
  claim lists_completed(result, old @nodes, @nodes) and ends_only(none, old @nodes, @nodes)
  claim every at, node in old @nodes { node.kind is :suite or @nodes[at] == node }
  claim if (old self).has_nothing_due(innermost) { @has_nothing_due(none) }

  var completed = List<Size>(), suite = innermost
  while suite != root and @nodes[suite].is_due() {
    decreases suite

    completed.push(suite)
    suite = @complete(suite, if @nodes[suite].has_bad_member { :failed } else { :passed })
  }

  completed
}

fn Node.is_due(self) -> Bool { @has_ended and @incomplete_members == 0 and @status is none }

// Gives a node its status and adds its totals and time to its parent's. Returns that parent.
fn Ledger.complete(edit self, at: Size, status: Status) -> Size {
  require root < at < @nodes.size and @nodes[at].status is none
  require @nodes[at].incomplete_members == 0
  require status is not :passed or not @nodes[at].has_bad_member
  proved require @nodes[at].kind is :test
    or (status is not :skipped and (status is not :failed or @nodes[at].has_bad_member))

  node = @nodes[at]
  parent = @parent_of(at)
  prove @nodes[parent].incomplete_members > 0
  proof totals_are_limited(self, at)
  proof totals_are_limited(self, parent)
  counted = if node.kind is :test { totals.of_test(status) } else { node.totals }
  @nodes[at] = Node { ..node, status, totals: counted, has_ended: true }
  @nodes[parent] = Node {
    ..@nodes[parent],
    totals: @nodes[parent].totals.plus(counted),
    time: timing.plus(@nodes[parent].time, node.time),
    incomplete_members: @nodes[parent].incomplete_members - 1,
    has_bad_member: @nodes[parent].has_bad_member or not status.is_ok,
  }

  parent
}
