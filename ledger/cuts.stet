// The two cuts. One closes a suite while the run goes on, and the other ends the whole run.
part of ledger

// Completes a suite and all that's in it, and marks its running tests as unfinished. Returns the
// nodes that this completes: those in starting order, and then each suite around them that was
// waiting for nothing else.
pub fn Ledger.cut_suite(edit self, suite: Size, now: Duration?) -> List<Size> {
  require root < suite < @nodes.size
    and @nodes[suite].kind is :suite
    and @nodes[suite].status is none
  claim is_suite_cut(suite, old @nodes, @nodes, now) and lists_completed(result, old @nodes, @nodes)

  inside = @incomplete_within(suite)
  with_running_test = @suites_with_running_tests(suite, inside)

  // Going backward completes each suite's members before the suite.
  for position, at in reverse inside {
    invariant is_suite_cut_at(inside[position..], old @nodes, @nodes, now)
    invariant is_continued_by(old @nodes, @nodes)
    invariant lists_completed(inside[position..], old @nodes, @nodes)
    invariant if (old self).has_nothing_due(none) {
      every each, node in @nodes {
        inside.count_of(each) > 0 or (old @nodes)[suite].parent == each or not node.is_due()
      }
    }

    proof members_come_later(old self, suite, inside, position)
    prove @nodes[at].status is none
    prove every node in @nodes { node.parent != at or node.status is not none }
    prove if with_running_test.has(at) { @nodes[at].has_bad_member } by {
      cut_members_are_bad(old self, self, at)
    }

    // A suite that's cut short mustn't pass, and has to give the reason if no test in it will.
    @cut_one(at, if with_running_test.has(at) { :failed } else { :unfinished }, now)
  }

  prove inside[0..] == inside
  prove is_suite_cut(suite, old @nodes, @nodes, now)
  inside + @complete_suites_from(@parent_of(suite))
}

// Marks every test and suite that isn't complete as unfinished. Returns them in starting order.
pub fn Ledger.cut_run(edit self, now: Duration?) -> List<Size> {
  claim is_run_cut_from(1, old @nodes, @nodes, now)
  claim if (old self).is_all_complete() { self == old self }
  claim lists_completed(result, old @nodes, @nodes)

  var completed = List<Size>()

  // Going backward completes each suite's members before the suite.
  for at in reverse 1..@nodes.size {
    invariant is_run_cut_from(at, old @nodes, @nodes, now)

    if @nodes[at].status is none {
      @nodes[at].is_cut_with_run = true
      @cut_one(at, :unfinished, now)
      completed.push(at)
    }
  }

  completed.reversed()
}

// Completes a node for either kind of cut, once its members are complete.
fn Ledger.cut_one(edit self, at: Size, status: Status, now: Duration?) {
  require root < at < @nodes.size and @nodes[at].status is none
  require @nodes[at].incomplete_members == 0
  proved require status is :unfinished or (status is :failed and @nodes[at].has_bad_member)
  claim @nodes.size == old @nodes.size and @nodes[at].status == status
  claim if (old @nodes)[at].kind is :test { @nodes[at].has_ended_attempt((old @nodes)[at], now) }
  claim every other, node in old @nodes {
    other == at
      or @nodes[other] == node
      or ((old @nodes)[at].parent == other
        and @nodes[other].status is none
        and @nodes[other].has_ended == node.has_ended)
  }

  if @nodes[at].kind is :test { @end_attempt(at, now) }
  _ = @complete(at, status)
}
