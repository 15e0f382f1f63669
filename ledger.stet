// The tree of a run's suites and tests, with what has become of each, and the totals and times. It
// knows nothing of names, output or formats.
//
// A node is a test or a suite, and is known by its position in the list. It's *complete* once it
// has a status, and its totals and time are added to its parent's at that moment, which happens
// only once.
part ledger/cuts, ledger/search
part proofs/ledger, proofs/cuts, proofs/search

import ./timing { Time }
import ./totals { Status, Totals }

// The suite that stands for the whole run. It has no parent, and is never complete.
pub const root = 0

pub type Kind = test | suite

pub data Node {
  kind: Kind,
  parent: Size?,
  status: Status? = none,
  totals: Totals = Totals {},

  // The sum over a test's attempts that have ended, or over a suite's complete members.
  time: Time? = none,

  // When a test's current attempt began, if it has.
  began_at: Duration? = none,

  // Whether the caller has ended it. A suite that has ended may still be waiting for its members.
  has_ended: Bool = false,

  // Whether the run's cut completed it, and not an outcome or a suite's cut.
  is_cut_with_run: Bool = false,
  incomplete_members: Size = 0,

  // Whether a complete member failed or is unfinished. The totals don't always show this, since
  // they only count tests.
  has_bad_member: Bool = false,
}

internal fn Node.final_status(self) -> Status {
  proved require @status is not none

  @status else panic("only complete nodes are reported")
}

pub type Ledger {
  pub readonly nodes: List<Node>,

  // For each node, the nodes that are directly inside it, in the order that they started.
  pub readonly members: List<List<Size>>,
}
  // The nodes form a tree, in which each comes after the suite that it's in.
  claim @nodes.size > 0 and @nodes[root].kind is :suite
  claim @nodes[root].parent is none and @nodes[root].status is none and not @nodes[root].has_ended
  claim every at in 1..@nodes.size {
    @nodes[at].parent is some(parent) and parent < at and @nodes[parent].kind is :suite
  }
  claim lists_members(@members, @nodes)
  // A suite isn't complete until all of its members are.
  claim every at, node in @nodes { node.incomplete_members == incomplete_in(@nodes, at) }
  claim every node in @nodes {
    if node.status is not none { node.has_ended and node.incomplete_members == 0 }
  }
  // A test counts once, under its own status, and not at all while it runs.
  claim every node in @nodes {
    if node.kind is :test {
      every status: Status { node.totals.count(status) == Int(node.status == status) }
    }
  }
  // A suite's totals are the sum of its complete members' totals.
  claim every at, node in @nodes {
    if node.kind is :suite {
      every status: Status {
        node.totals.count(status) == sum_of_members(@nodes, at, status)
      }
    }
  }
  // Between them, the suites that aren't complete count each test that has ended exactly once.
  claim every status: Status {
    sum_of_incomplete(@nodes, status) == tests_with(@nodes, status)
  }
  // A suite's time is the sum of its complete members' times, and it has none if they have none.
  claim every at, node in @nodes {
    if node.kind is :suite {
      (node.time else 0) == timing.limited(time_of_members(@nodes, at))
        and (node.time is none) == (timed_members(@nodes, at) == 0)
    }
  }
  // A suite has a bad member if any test in it is bad. The only other cause is an unfinished suite.
  claim every at, node in @nodes { node.has_bad_member == (bad_members(@nodes, at) > 0) }
  claim every node in @nodes {
    node.kind is :test or node.has_bad_member or node.totals.is_ok()
  }
  claim if has_no_unfinished_suite(@nodes) {
    every node in @nodes { not node.has_bad_member or not node.totals.is_ok() }
  }
  // Nothing passes that has a failed or unfinished test or suite in it.
  claim every node in @nodes {
    if node.status == :passed {
      node.totals.failed == 0 and node.totals.unfinished == 0 and not node.has_bad_member
    }
  }
  // A suite only fails because of one of its members, and is never skipped.
  claim every node in @nodes {
    if node.kind is :suite {
      node.status != :skipped and (node.status != :failed or node.has_bad_member)
    }
  }
  // A suite is only unfinished if it or the run was cut short.
  claim every method except [cut_suite, cut_one, cut_run, complete] {
    adds_no_unfinished_suite(old @nodes, @nodes)
  }
  // Only an attempt's beginning or its end changes a test's time.
  claim every method except [begin_attempt, end_attempt, end_test, cut_suite, cut_one, cut_run] {
    has_same_times(old @nodes, @nodes, none)
  }
  // A result is final, so it can be printed at once.
  claim every method { is_continued_by(old @nodes, @nodes) }
  // A suite is complete as soon as it has ended and its members are complete.
  claim every pub method {
    if (old self).has_nothing_due(none) { @has_nothing_due(none) }
  }

pub fn Ledger.new() -> Ledger {
  Ledger { nodes: [Node { kind: :suite, parent: none }], members: [[]] }
}

pub fn Ledger.parent_of(self, node: Size) -> Size {
  require root < node < @nodes.size
  claim @nodes[node].parent == result and result < node

  @nodes[node].parent else panic("only the root has no parent")
}

// Adds a test or a suite to a suite that hasn't ended, and returns its position.
pub fn Ledger.start(edit self, kind: Kind, parent: Size) -> Size {
  require parent < @nodes.size and @nodes[parent].kind is :suite and not @nodes[parent].has_ended
  claim result == old @nodes.size and @nodes.size == result + 1
  claim @nodes[result] == Node { kind, parent }

  @nodes[parent].incomplete_members += 1
  @members[parent].push(@nodes.size)
  @members.push([])
  @nodes.push(Node { kind, parent })
  @nodes.size - 1
}

// Records when a running test's current attempt begins.
pub fn Ledger.begin_attempt(edit self, test: Size, now: Duration) {
  require test < @nodes.size and @nodes[test].kind is :test and @nodes[test].status is none
  claim @nodes[test].began_at == now and @nodes[test].time == (old @nodes)[test].time
  claim changes_only_times_of(test, old @nodes, @nodes)

  @nodes[test].began_at = now
}

// Adds the current attempt's time to its test's. The next attempt hasn't begun.
pub fn Ledger.end_attempt(edit self, test: Size, now: Duration?) {
  require test < @nodes.size and @nodes[test].kind is :test and @nodes[test].status is none
  claim @nodes[test].has_ended_attempt((old @nodes)[test], now)
  claim changes_only_times_of(test, old @nodes, @nodes)

  node = @nodes[test]
  time = timing.plus(node.time, timing.between(node.began_at, now))
  @nodes[test] = Node { ..node, time, began_at: none }
}

// Ends a running test. Returns the nodes that this completes: the test, and then each suite around
// it that was waiting for nothing else.
pub fn Ledger.end_test(edit self, test: Size, status: Status, now: Duration?) -> List<Size> {
  require test < @nodes.size and @nodes[test].kind is :test and @nodes[test].status is none
  claim lists_completed(result, old @nodes, @nodes) and ends_only(test, old @nodes, @nodes)
  claim @nodes[test].status == status and has_same_tests(old @nodes, @nodes, test)
  claim every each: Status {
    tests_with(@nodes, each) == tests_with(old @nodes, each) + Int(each == status)
  }

  claim @nodes[test].has_ended_attempt((old @nodes)[test], now)
  claim has_same_times(old @nodes, @nodes, test)

  @end_attempt(test, now)
  parent = @complete(test, status)
  [test] + @complete_suites_from(parent)
}

// Records that nothing more will start in a suite. Returns the nodes that this completes.
pub fn Ledger.end_suite(edit self, suite: Size) -> List<Size> {
  require root < suite < @nodes.size and @nodes[suite].kind is :suite
  claim has_same_tests(old @nodes, @nodes, none)
  claim lists_completed(result, old @nodes, @nodes) and ends_only(suite, old @nodes, @nodes)

  @nodes[suite].has_ended = true
  @complete_suites_from(suite)
}

fn Ledger.complete_suites_from(edit self, innermost: Size) -> List<Size> {
  require innermost < @nodes.size and @nodes[innermost].kind is :suite
  claim has_same_tests(old @nodes, @nodes, none)
  claim lists_completed(result, old @nodes, @nodes) and ends_only(none, old @nodes, @nodes)
  claim every at, node in old @nodes { node.kind is :suite or @nodes[at] == node }
  claim if (old self).has_nothing_due(innermost) { @has_nothing_due(none) }

  var completed = List<Size>(), suite = innermost
  while suite != root and @nodes[suite].is_due() {
    decreases suite

    completed.push(suite)
    suite = @complete(suite, if @nodes[suite].has_bad_member { :failed } else { :passed })
  }

  completed
}

fn Node.is_due(self) -> Bool { @has_ended and @incomplete_members == 0 and @status is none }

// Gives a node its status and adds its totals and time to its parent's. Returns that parent.
fn Ledger.complete(edit self, at: Size, status: Status) -> Size {
  require root < at < @nodes.size and @nodes[at].status is none
  require @nodes[at].incomplete_members == 0
  require status is not :passed or not @nodes[at].has_bad_member
  proved require @nodes[at].kind is :test
    or (status is not :skipped and (status is not :failed or @nodes[at].has_bad_member))

  node = @nodes[at]
  parent = @parent_of(at)
  prove @nodes[parent].incomplete_members > 0
  proof totals_are_limited(self, at)
  proof totals_are_limited(self, parent)
  counted = if node.kind is :test { totals.of_test(status) } else { node.totals }
  @nodes[at] = Node { ..node, status, totals: counted, has_ended: true }
  @nodes[parent] = Node {
    ..@nodes[parent],
    totals: @nodes[parent].totals.plus(counted),
    time: timing.plus(@nodes[parent].time, node.time),
    incomplete_members: @nodes[parent].incomplete_members - 1,
    has_bad_member: @nodes[parent].has_bad_member or not status.is_ok,
  }

  parent
}

// Each suite's list has its members, once each.
spec fn lists_members(members: [List<Size>], nodes: [Node]) -> Bool {
  members.size == nodes.size and every suite, list in members {
    every node: Size {
      list.count_of(node) == Int(node < nodes.size and nodes[node].parent == suite)
    }
  }
}

// No node has moved or changed its kind, and a complete one hasn't changed or gained a member.
pub spec fn is_continued_by(before: [Node], after: [Node]) -> Bool {
  before.size <= after.size and every at, node in after {
    if at >= before.size {
      node.parent is some(suite) and (suite >= before.size or before[suite].status is none)
    } else if before[at].status is none {
      node.kind == before[at].kind and node.parent == before[at].parent
    } else {
      node == before[at]
    }
  }
}

// The list has each node that became complete, once, and no others.
pub spec fn lists_completed(listed: [Size], before: [Node], after: [Node]) -> Bool {
  every at: Size {
    listed.count_of(at) == Int(is_complete(after, at) and not is_complete(before, at))
  }
}

pub spec fn is_complete(nodes: [Node], at: Size) -> Bool {
  at < nodes.size and nodes[at].status is not none
}

// Whether the node is the suite, or is inside it at any depth.
pub spec fn is_within(nodes: [Node], node: Int, suite: Int) -> Bool {
  claim if result { node >= suite }
  decreases node

  node == suite
    or (0 <= node < nodes.size
      and nodes[node].parent is some(parent)
      and parent < node
      and is_within(nodes, parent, suite))
}

// The node isn't complete, and is the suite or is inside it.
spec fn is_left_in(nodes: [Node], at: Size, suite: Size) -> Bool {
  at < nodes.size and nodes[at].status is none and is_within(nodes, at, suite)
}

// That node has ended, and no other has been ended along with it.
pub spec fn ends_only(ended: Size?, before: [Node], after: [Node]) -> Bool {
  after.size == before.size
    and every at, node in before { after[at].has_ended == (node.has_ended or ended == at) }
}

// The nodes are of the same kinds, and no test's status differs, apart from `changed`.
pub spec fn has_same_tests(before: [Node], after: [Node], changed: Size?) -> Bool {
  after.size == before.size and every at, node in before {
    after[at].kind == node.kind
      and (node.kind is :suite or changed == at or after[at].status == node.status)
  }
}

// The test has gained the time from its attempt's beginning to `now`, if both are known.
pub spec fn Node.has_ended_attempt(self, before: Node, now: Duration?) -> Bool {
  @began_at is none
    and if before.began_at is some(start) and now is some(end) {
      @time is some(time)
        and time == timing.limited((before.time else 0) + max(end.micros() - start.micros(), 0))
    } else {
      @time == before.time
    }
}

spec fn Node.is_timed_as(self, other: Node) -> Bool {
  @time == other.time and @began_at == other.began_at
}

// No test's time or beginning differs, apart from those of `changed`.
pub spec fn has_same_times(before: [Node], after: [Node], changed: Size?) -> Bool {
  before.size <= after.size and every at, node in before {
    node.kind is :suite or changed == at or after[at].is_timed_as(node)
  }
}

pub spec fn changes_only_times_of(test: Size?, before: [Node], after: [Node]) -> Bool {
  after.size == before.size and every at, node in before {
    after[at]
      == if test == at {
        Node { ..node, time: after[at].time, began_at: after[at].began_at }
      } else {
        node
      }
  }
}

// From `first` on, whatever had no status is now unfinished, and each such test ended its attempt
// at `now`. All other statuses, and all other tests' times, are as they were.
pub spec fn is_run_cut_from(first: Int, before: [Node], after: [Node], now: Duration?) -> Bool {
  after.size == before.size and every at, node in before {
    after[at].kind == node.kind
      and if at >= first and node.status is none {
        after[at].status == :unfinished
          and (node.kind is :suite or after[at].has_ended_attempt(node, now))
      } else {
        after[at].status == node.status and (node.kind is :suite or after[at].is_timed_as(node))
      }
  }
}

// Whatever was left in the suite has been cut short at `now`, and nothing else has.
pub spec fn is_suite_cut(suite: Size, before: [Node], after: [Node], now: Duration?) -> Bool {
  after.size == before.size and every at, node in before {
    if is_left_in(before, at, suite) {
      after[at].is_cut_from(node, holds_running_test(before, at), now)
    } else {
      after[at].is_spared_from(node)
    }
  }
}

// The node is the suite or a test in it, and has just become unfinished.
pub spec fn marks_suite_cut(at: Size, suite: Size, before: [Node], after: [Node]) -> Bool {
  is_left_in(before, at, suite)
    and (at == suite or before[at].kind is :test)
    and at < after.size
    and after[at].status == :unfinished
}

// Whether the node is a running test, or has one inside it at any depth.
spec fn holds_running_test(nodes: [Node], node: Size) -> Bool {
  any at, each in nodes { each.kind is :test and is_left_in(nodes, at, node) }
}

// A test is unfinished. So is a suite, unless the cut ended a test in it, and then it fails.
spec fn Node.is_cut_from(self, before: Node, had_running_test: Bool, now: Duration?) -> Bool {
  match before.kind {
    :test => @status == :unfinished and @has_ended_attempt(before, now)
    :suite => @status == if had_running_test { :failed } else { :unfinished }
  }
}

// A test or a complete suite is just as it was. Any other suite may have closed, if it had ended.
spec fn Node.is_spared_from(self, before: Node) -> Bool {
  if before.kind is :test or before.status is not none {
    self == before
  } else {
    @has_ended == before.has_ended and @status != :unfinished
  }
}

pub spec fn has_no_unfinished_suite(nodes: [Node]) -> Bool {
  every node in nodes { node.kind is :test or node.status != :unfinished }
}

pub spec fn adds_no_unfinished_suite(before: [Node], after: [Node]) -> Bool {
  every at, node in after {
    node.kind is :test or node.status != :unfinished or is_complete(before, at)
  }
}

pub spec fn Ledger.has_nothing_due(self, except_for: Size?) -> Bool {
  every at, node in @nodes {
    except_for == at or node.status is not none or not node.has_ended or node.incomplete_members > 0
  }
}

pub spec fn Ledger.is_all_complete(self) -> Bool {
  every at in 1..@nodes.size { @nodes[at].status is not none }
}

// The totals have every test that was started, once, and under its own status.
pub spec fn Ledger.is_counted_in(self, counts: Totals) -> Bool {
  counts.passed + counts.failed + counts.skipped + counts.unfinished == test_count(@nodes)
    and every status: Status { counts.count(status) == tests_with(@nodes, status) }
}

pub spec fn test_count(nodes: [Node]) -> Int { nodes.count(node => node.kind is :test) }

spec fn incomplete_in(nodes: [Node], suite: Int) -> Int {
  nodes.count(node => node.parent is some(parent) and parent == suite and node.status is none)
}

spec fn sum_of_members(nodes: [Node], suite: Int, status: Status) -> Int {
  nodes.sum(node => {
    is_counted = node.parent is some(parent) and parent == suite and node.status is not none
    if is_counted { node.totals.count(status) } else { 0 }
  })
}

spec fn time_of_members(nodes: [Node], suite: Int) -> Int {
  nodes.sum(node => if node.is_complete_in(suite) { node.time else 0 } else { 0 })
}

spec fn timed_members(nodes: [Node], suite: Int) -> Int {
  nodes.count(node => node.is_complete_in(suite) and node.time is not none)
}

spec fn bad_members(nodes: [Node], suite: Int) -> Int {
  nodes.count(node => node.is_complete_in(suite) and node.status is some(:failed | :unfinished))
}

spec fn Node.is_complete_in(self, suite: Int) -> Bool {
  @parent is some(parent) and parent == suite and @status is not none
}

spec fn sum_of_incomplete(nodes: [Node], status: Status) -> Int {
  nodes.sum(node => if node.status is none { node.totals.count(status) } else { 0 })
}

pub spec fn tests_with(nodes: [Node], status: Status) -> Int {
  nodes.count(node => node.kind is :test and node.status == status)
}
