// Turns interleaved events from parallel tests into a nested TAP report and a JUnit XML summary.
//
// Tell a Report when each suite and test starts and ends, in whatever order that happens, and print
// what `take_lines` returns. Then call `finish`, or `cut_short` if the run was interrupted. You
// choose the ids, which have to be unique within the run. If just one suite's worker dies, call
// `cut_suite_short`, and carry on. If workers share a report, print as `take_lines` says.
//
// To get times in the reports, call `begin_attempt` when a test really begins, and use the calls
// that end in `_at`. Their `now` is the time since a zero of your own choosing. They're separate
// methods because a port that shares a Report doesn't have its methods' default arguments.

pub module

import ./details { Details }
import ./junit
import ./ledger { Kind, Ledger, Node, root }
import ./order { Order }
import ./outline
import ./tap
import ./totals

pub type Status = totals.Status
pub type Totals = totals.Totals

// How a test ended, and why. Use `unfinished` for one whose worker died or was given up on.
pub type Outcome = passed | failed(Text) | skipped(Text) | unfinished(Text)

// An event that doesn't fit the earlier ones, and so would have made the counts wrong. It has
// changed nothing, and the report can carry on.
pub data Refused { id: Text, reason: Refusal }

pub table Refusal | explanation: Str {
  duplicate_id    | "has already been started"
  unknown_id      | "was never started"
  not_a_test      | "is a suite, and not a test"
  not_a_suite     | "is a test, and not a suite"
  already_ended   | "has already ended"
  run_is_over     | "was reported after the run was over"
  already_begun   | "has already begun this attempt"
}

Refused is Shown {
  fn text(self) -> Text { "\"{@id}\" {@reason.explanation}" }
}

// What's left to do once a run is over.
pub data Summary {
  // The end of the line report, including any lines that hadn't been taken.
  lines: Text,

  // The whole run, as JUnit XML.
  xml: Text,
  totals: Totals,

  // This is `unfinished` if the run was cut short, and otherwise `passed` or `failed`.
  status: Status,
}

// The report of one run. It's unique, since a copy would write the same results again.
pub unique type Report {
  run: Ledger,
  order: Order,
  nodes_by_id: Map<Text, Size>,

  // This has an item for each of the ledger's nodes.
  details: List<Details>,
  line_report: tap.Writer,

  // This is none until the run is over.
  run_status: Status? = none,
}
  claim @details.size == @run.nodes.size
  claim every _, node in @nodes_by_id { root < node < @run.nodes.size }
  claim if @run_status is not none { @run.is_all_complete() }
  claim if @run_status == :passed { not @run.nodes[root].has_bad_member }
  claim if @run_status == :failed { @run.nodes[root].has_bad_member }
  // A run is never skipped, which `is_ok` would take for a success.
  claim @run_status != :skipped
  // A suite is only unfinished if it or the run was cut short.
  claim every pub method except [cut_suite_short, cut_suite_short_at] {
    @run_status == :unfinished or ledger.adds_no_unfinished_suite(old @run.nodes, @run.nodes)
  }
  // The line report is well nested, and holds back nothing that it could write.
  claim @run.has_nothing_due(none)
  claim @order.is_tracking(@run.nodes, @line_report.seen, [])
  claim @line_report.seen.is_up_to_date(@run.nodes)
  // It ends when the run does, with each result once, inside its own suite, and every suite closed.
  claim @line_report.ending == @run_status
  claim if @run_status is not none { @line_report.seen.is_whole(@run.nodes) }
  // Only the two endings end the run, and nothing then changes how it ended.
  claim every pub method except [finish, finish_at, cut_short, cut_short_at] {
    @run_status == old @run_status
  }
  claim every pub method { old @run_status is none or @run_status == old @run_status }
  // An id keeps its node, a node keeps its name and its suite, and a result is final.
  claim every pub method { @continues(old self) }
  // An event has no say in what another id may do: nothing starts or ends unless it's asked to.
  claim every pub method except [start_suite, start_test] { @adds_only(none, old self) }
  claim every pub method except [
    end_test,
    end_test_at,
    end_suite,
    cut_suite_short,
    cut_suite_short_at,
    finish,
    finish_at,
    cut_short,
    cut_short_at,
  ] {
    every at, node in old @run.nodes { @run.nodes[at].has_ended == node.has_ended }
  }
  // Lines only leave by being returned.
  claim every pub method except [take_lines, finish, finish_at, cut_short, cut_short_at] {
    @line_report.taken == old @line_report.taken
  }
  // Only `start_test` adds a test, and only its outcome can make one pass, fail or be skipped.
  claim every pub method except [start_test] { @tests_started() == (old self).tests_started() }
  claim every pub method except [end_test, end_test_at] {
    every status: Status {
      status is :unfinished or @tests_with(status) == (old self).tests_with(status)
    }
  }
  // Only an attempt's beginning or its end changes a test's time.
  claim every pub method except [
    begin_attempt,
    retry,
    retry_at,
    end_test,
    end_test_at,
    cut_suite_short,
    cut_suite_short_at,
    finish,
    finish_at,
    cut_short,
    cut_short_at,
  ] { ledger.has_same_times(old @run.nodes, @run.nodes, none) }

// The name is that of the outermost suite in the XML.
pub fn Report.new(name: Str = "tests") -> Report {
  claim result.run.nodes.size == 1 and result.nodes_by_id.is_empty() and result.run_status is none
  claim result.tests_started() == 0

  Report {
    run: Ledger(),
    order: Order(),
    nodes_by_id: Map(),
    details: [Details { name }],
    line_report: tap.Writer(),
  }
}

// Starts a suite inside another, or at the top. The reports show its name, or else its id.
pub fn Report.start_suite(edit self, id: Str, parent: Str? = none, name: Str? = none)
    fails Refused {
  claim succeeds == (old self).can_start(id, parent)
  claim if fails { identical(self, old self) }
  claim if succeeds {
    @is_running(id, :suite) and @is_newest(id, parent, name else id) and @adds_only(id, old self)
  }

  @start(:suite, id, parent, name else id)
}

// Starts a test inside a suite, or at the top. The reports show its name, or else its id.
pub fn Report.start_test(edit self, id: Str, parent: Str? = none, name: Str? = none) fails Refused {
  claim succeeds == (old self).can_start(id, parent)
  claim if fails { identical(self, old self) }
  claim if succeeds {
    @is_running(id, :test)
      and @tests_started() == (old self).tests_started() + 1
      and @is_newest(id, parent, name else id)
      and @adds_only(id, old self)
  }

  claim if succeeds {
    @node_for(id) is some(test) and test.time is none and test.began_at is none
  }

  @start(:test, id, parent, name else id)
}

// Adds to what a test or a suite has printed. It can be any bytes, cut anywhere.
pub fn Report.add_output(edit self, id: Str, output: [u8]) fails Refused {
  claim if (old self).is_running(id, :test) or (old self).is_running(id, :suite) { succeeds }
  claim succeeds == (old @run_status is none and (old self).is_incomplete(id))
  claim if succeeds {
    every at, about in old @details {
      @details[at].output == about.output + if @nodes_by_id.get(id) == at { output } else { [] }
    }
  }

  claim if fails { identical(self, old self) }

  node = @find(id)
  if @run.nodes[node].status is not none { fail Refused { id, reason: :already_ended } }
  @details[node].output.extend(output)
}

// Says that a test's current attempt begins. An attempt that never begins has no time.
pub fn Report.begin_attempt(edit self, id: Str, now: Duration) fails Refused {
  claim succeeds == ((old self).is_running(id, :test) and (old self).node_for(id)?.began_at is none)
  claim if fails { identical(self, old self) } else { @node_for(id)?.began_at == now }
  claim @node_for(id)?.time == (old self).node_for(id)?.time
  claim ledger.changes_only_times_of(@nodes_by_id.get(id), old @run.nodes, @run.nodes)

  test = @find_running(id, :test)
  if @run.nodes[test].began_at is not none { fail Refused { id, reason: :already_begun } }
  @run.begin_attempt(test, now)
  proof order.growth_keeps_tracking(@order, @line_report.seen, old @run, @run, [])
  proof outline.starting_holds_nothing(@line_report.seen, old @run, @run)
}

// Records that an attempt at a test failed, and that it will be run again. Call this in place of
// `end_test` for every attempt but the last.
pub fn Report.retry(edit self, id: Str, reason: Str) fails Refused {
  claim succeeds == (old self).is_running(id, :test)
  claim if fails { identical(self, old self) } else { @is_running(id, :test) }
  claim if succeeds { @has_ended_attempt(id, none, old self) }

  @retry_at(id, reason, none)
}

// Does what `retry` does, and says when the attempt ended.
pub fn Report.retry_at(edit self, id: Str, reason: Str, now: Duration?) fails Refused {
  claim succeeds == (old self).is_running(id, :test)
  claim if fails { identical(self, old self) } else { @is_running(id, :test) }
  claim if succeeds { @has_ended_attempt(id, now, old self) }

  test = @find_running(id, :test)
  @details[test].begin_next_attempt(reason)
  @run.end_attempt(test, now)
  proof order.growth_keeps_tracking(@order, @line_report.seen, old @run, @run, [])
}

// Gives a test its final outcome.
pub fn Report.end_test(edit self, id: Str, outcome: Outcome) fails Refused {
  claim succeeds == (old self).is_running(id, :test)
  claim if fails { identical(self, old self) } else { not @is_running(id, :test) }
  claim if succeeds {
    @has_counted(id, outcome, old self) and @has_ended_attempt(id, none, old self)
  }

  @end_test_at(id, outcome, none)
}

// Does what `end_test` does, and says when the last attempt ended.
pub fn Report.end_test_at(edit self, id: Str, outcome: Outcome, now: Duration?) fails Refused {
  claim succeeds == (old self).is_running(id, :test)
  claim if fails { identical(self, old self) } else { not @is_running(id, :test) }
  claim if succeeds {
    @has_counted(id, outcome, old self) and @has_ended_attempt(id, now, old self)
  }

  test = @find_running(id, :test)
  @details[test].reason = outcome.reason()
  completed = @run.end_test(test, outcome.status(), now)
  proof order.growth_keeps_tracking(@order, @line_report.seen, old @run, @run, completed)
  write(completed, @run, edit @order, edit @line_report, edit @details)
}

// Says that nothing more will start in a suite. It closes once all of its members have ended too.
pub fn Report.end_suite(edit self, id: Str) fails Refused {
  claim succeeds == (old self).is_running(id, :suite)
  claim if fails { identical(self, old self) } else { not @is_running(id, :suite) }
  claim if succeeds {
    ledger.ends_only(@nodes_by_id.get(id), old @run.nodes, @run.nodes)
  }

  suite = @find_running(id, :suite)
  completed = @run.end_suite(suite)
  proof order.growth_keeps_tracking(@order, @line_report.seen, old @run, @run, completed)
  write(completed, @run, edit @order, edit @line_report, edit @details)
}

// Closes a suite whose worker died, and the suites in it, while the run goes on. Each test in them
// that hasn't ended is ended as unfinished. None of those suites passes, even if all its tests did,
// and one in which this ends no test is itself marked as unfinished, with the reason.
pub fn Report.cut_suite_short(edit self, id: Str, reason: Str) fails Refused {
  claim succeeds == (old self).is_open_suite(id)
  claim if fails { identical(self, old self) } else { @has_cut_suite(id, none, old self) }
  claim if succeeds { @gives_reason(id, reason, old self) }

  @cut_suite_short_at(id, reason, none)
}

// Does what `cut_suite_short` does, and says when the attempts that are still running in it ended.
pub fn Report.cut_suite_short_at(edit self, id: Str, reason: Str, now: Duration?) fails Refused {
  claim succeeds == (old self).is_open_suite(id)
  claim if fails { identical(self, old self) } else { @has_cut_suite(id, now, old self) }
  claim if succeeds { @gives_reason(id, reason, old self) }

  suite = @find(id)
  if @run.nodes[suite].kind is :test { fail Refused { id, reason: :not_a_suite } }
  if @run.nodes[suite].status is not none { fail Refused { id, reason: :already_ended } }

  completed = @run.cut_suite(suite, now)
  give_reason(reason, completed, @run.nodes, edit @details)

  // Without these two steps, the search for `gives_reason` is long.
  proof ledger.suite_cut_leaves_a_mark(suite, old @run.nodes, @run.nodes, now)
  prove every at, node in old @run.nodes {
    node.status is not none or @run.nodes[at].status != :unfinished or @details[at].reason == reason
  }

  proof order.growth_keeps_tracking(@order, @line_report.seen, old @run, @run, completed)
  write(completed, @run, edit @order, edit @line_report, edit @details)
}

// Returns the whole lines that have become ready since the last call, which may be none. If workers
// share the report through a port, take and print the lines in one step, or another core may print
// later ones first: `atomic Reporter { Stdout.write(Reporter.take_lines()) }`.
pub fn Report.take_lines(edit self) -> Text {
  claim @has_returned_all(old @line_report.taken + result)

  @line_report.take_ready()
}

// Ends the run. If any test or suite hasn't ended, the run counts as cut short.
pub fn Report.finish(edit self) -> Summary {
  claim @is_summed_up_in(result, none, old self)
  claim result.xml == junit.summary(@run, @details, result.status)
  claim (old self).may_finish_with(result)

  @finish_at(none)
}

// Does what `finish` does, and says when the attempts that are still running ended.
pub fn Report.finish_at(edit self, now: Duration?) -> Summary {
  claim @is_summed_up_in(result, now, old self)
  claim result.xml == junit.summary(@run, @details, result.status)
  claim (old self).may_finish_with(result)

  proof ledger.root_waits_for_all(@run)
  if @run.nodes[root].incomplete_members > 0 { return @cut_short_at("the run ended early", now) }

  proof ledger.root_knows_of_bad_results(@run)
  @end_run(if @run.nodes[root].has_bad_member { :failed } else { :passed }, "", now)
}

// Ends a run that was interrupted. It closes every open suite, and marks those suites and the tests
// that haven't ended as unfinished.
pub fn Report.cut_short(edit self, reason: Str) -> Summary {
  claim @is_summed_up_in(result, none, old self)
  claim result.xml == junit.summary(@run, @details, result.status)
  claim result.status == (old @run_status else :unfinished)

  @cut_short_at(reason, none)
}

// Does what `cut_short` does, and says when the attempts that are still running ended.
pub fn Report.cut_short_at(edit self, reason: Str, now: Duration?) -> Summary {
  claim @is_summed_up_in(result, now, old self)
  claim result.xml == junit.summary(@run, @details, result.status)
  claim result.status == (old @run_status else :unfinished)

  @end_run(:unfinished, reason, now)
}

// Only the first ending counts, since an interruption can race with the run's own end.
fn Report.end_run(edit self, status: Status, reason: Str, now: Duration?) -> Summary {
  proved require status is :unfinished or (status is not :skipped and @run.is_all_complete())
  proved require status is :unfinished or (status is :failed) == @run.nodes[root].has_bad_member

  if @run_status is none {
    completed = @run.cut_run(now)
    give_reason(reason, completed, @run.nodes, edit @details)
    @details[root].reason = reason
    proof order.growth_keeps_tracking(@order, @line_report.seen, old @run, @run, completed)
    write(completed, @run, edit @order, edit @line_report, edit @details)
    proof outline.nothing_is_left(@line_report.seen, @run)
    @line_report.write_ending(@run, @details, @order.top_level_count(), status, reason)
    @run_status = status
  }

  proof ledger.root_counts_every_test(@run)
  first_status = @run_status else status
  Summary {
    lines: @take_lines(),
    xml: junit.summary(@run, @details, first_status),
    totals: @run.nodes[root].totals,
    status: first_status,
  }
}

fn Report.start(edit self, kind: Kind, id: Str, parent: Str?, name: Str) {
  if @run_status is not none { fail Refused { id, reason: :run_is_over } }
  if @nodes_by_id.has(id) { fail Refused { id, reason: :duplicate_id } }
  suite = if parent is some(parent_id) { @find_running(parent_id, :suite) } else { root }
  @nodes_by_id[id] = @run.start(kind, suite)
  @details.push(Details { name })
  proof order.growth_keeps_tracking(@order, @line_report.seen, old @run, @run, [])
  proof outline.starting_holds_nothing(@line_report.seen, old @run, @run)
}

fn Report.find(self, id: Str) -> Size {
  if @run_status is not none { fail Refused { id, reason: :run_is_over } }
  @nodes_by_id.get(id) else fail Refused { id, reason: :unknown_id }
}

// Returns the node for an id that has started and hasn't ended.
fn Report.find_running(self, id: Str, kind: Kind) -> Size {
  at = @find(id)
  node = @run.nodes[at]
  if node.kind != kind {
    fail Refused { id, reason: if kind is :test { :not_a_test } else { :not_a_suite } }
  }

  if node.has_ended { fail Refused { id, reason: :already_ended } }
  at
}

// Gives a cut's reason to each node that it left unfinished.
fn give_reason(reason: Str, completed: [Size], nodes: [Node], edit all_details: List<Details>) {
  proved require all_details.size == nodes.size and every node in completed { node < nodes.size }
  claim all_details.size == old all_details.size
  claim every at, about in old all_details { all_details[at].name == about.name }
  claim every node in completed {
    nodes[node].status != :unfinished or all_details[node].reason == reason
  }

  for node in completed {
    if nodes[node].status == :unfinished { all_details[node].reason = reason }
  }
}

// Queues the nodes that an event completed, and writes all that the nesting now allows.
// This isn't a method, since the Report's claims don't hold until it's done.
fn write(
  completed: [Size],
  run: Ledger,
  edit queues: Order,
  edit out: tap.Writer,
  edit all_details: List<Details>,
) {
  proved require queues.is_tracking(run.nodes, out.seen, completed) and out.ending is none
  proved require all_details.size == run.nodes.size
  claim queues.is_tracking(run.nodes, out.seen, []) and out.seen.is_up_to_date(run.nodes)
  claim out.ending is none
    and out.taken == old out.taken
    and all_details.size == old all_details.size
  claim every at, about in old all_details {
    all_details[at].name == about.name and all_details[at].reason == about.reason
  }

  queues.add(run, completed, out.seen)
  while queues.next(run, out.seen) is some(part) {
    decreases out.seen.steps_left(run.nodes)

    proof outline.results_are_limited(out.seen, run)
    out.write_part(part, run.nodes, all_details)

    // The summary has no use for this output, which would otherwise pile up in a long run.
    if part.step is not :open_suite and run.nodes[part.node].final_status().is_ok {
      all_details[part.node].drop_output()
    }
  }
}

table Outcome.status(self) -> Status {
  :passed        => :passed
  :failed(_)     => :failed
  :skipped(_)    => :skipped
  :unfinished(_) => :unfinished
}

fn Outcome.reason(self) -> Str {
  match self {
    :passed => ""
    :failed(reason) | :skipped(reason) | :unfinished(reason) => reason
  }
}

// The claims above are written in terms of these definitions.

pub spec fn Report.tests_started(self) -> Int { ledger.test_count(@run.nodes) }

pub spec fn Report.tests_with(self, status: Status) -> Int { ledger.tests_with(@run.nodes, status) }

// The text is all that has been taken, and is the whole line report so far.
spec fn Report.has_returned_all(self, text: [u8]) -> Bool {
  text == @line_report.taken and text == @line_report.whole_text()
}

// That test has ended, and no other node. It's the one more test that has this outcome.
spec fn Report.has_counted(self, id: Str, outcome: Outcome, earlier: Report) -> Bool {
  ledger.ends_only(@nodes_by_id.get(id), earlier.run.nodes, @run.nodes)
    and @node_for(id)?.status is some(given)
    and outcome.is_counted_as(given)
    and every status: Status {
      @tests_with(status) == earlier.tests_with(status) + Int(outcome.is_counted_as(status))
    }
}

// That test's attempt ended at `now`, and no other test's time has changed.
spec fn Report.has_ended_attempt(self, id: Str, now: Duration?, earlier: Report) -> Bool {
  @node_for(id) is some(test)
    and earlier.node_for(id) is some(before)
    and test.has_ended_attempt(before, now)
    and ledger.has_same_times(earlier.run.nodes, @run.nodes, @nodes_by_id.get(id))
}

// Whatever was left in that suite has been cut short at `now`, and nothing else has.
spec fn Report.has_cut_suite(self, id: Str, now: Duration?, earlier: Report) -> Bool {
  @nodes_by_id.get(id) is some(suite)
    and ledger.is_suite_cut(suite, earlier.run.nodes, @run.nodes, now)
}

// That suite or a test in it has just become unfinished for this reason, so the cut can't vanish.
spec fn Report.gives_reason(self, id: Str, reason: Str, earlier: Report) -> Bool {
  @nodes_by_id.get(id) is some(suite) and any at, about in @details {
    ledger.marks_suite_cut(at, suite, earlier.run.nodes, @run.nodes) and about.reason == reason
  }
}

// Whatever was running is unfinished and ended at `now`, and the summary has all of the run.
spec fn Report.is_summed_up_in(self, summary: Summary, now: Duration?, earlier: Report) -> Bool {
  @run.is_counted_in(summary.totals)
    and @run_status == summary.status
    and @has_returned_all(earlier.line_report.taken + summary.lines)
    and ledger.is_run_cut_from(1, earlier.run.nodes, @run.nodes, now)
}

spec fn Report.may_finish_with(self, summary: Summary) -> Bool {
  is_complete = @run.is_all_complete()
  is_ok = is_complete and summary.totals.is_ok() and ledger.has_no_unfinished_suite(@run.nodes)
  if @run_status is none {
    (summary.status is :passed) == is_ok and (summary.status is :unfinished) != is_complete
  } else {
    summary.status is not :passed or is_ok
  }
}

spec fn Report.continues(self, earlier: Report) -> Bool {
  ledger.is_continued_by(earlier.run.nodes, @run.nodes)
    and (every id, node in earlier.nodes_by_id { @nodes_by_id.get(id) == node })
    and every at, about in earlier.details { @details.get(at)?.name == about.name }
}

// There's one more node if an id is given, and otherwise none. No other id has been taken.
spec fn Report.adds_only(self, added: Str?, earlier: Report) -> Bool {
  @run.nodes.size == earlier.run.nodes.size + Int(added is not none) and every id: Text {
    added == id or @nodes_by_id.has(id) == earlier.nodes_by_id.has(id)
  }
}

// The last node has this id and name, and is inside the suite that has the parent's id.
spec fn Report.is_newest(self, id: Str, parent: Str?, name: Str) -> Bool {
  @nodes_by_id.get(id) == @run.nodes.size - 1
    and @details.last()?.name == name
    and @node_for(id)?.parent == if parent is some(suite) { @nodes_by_id.get(suite) } else { root }
}

spec fn Report.node_for(self, id: Str) -> Node? { @run.nodes.get(try @nodes_by_id.get(id)) }

spec fn Report.is_incomplete(self, id: Str) -> Bool {
  @node_for(id) is some(node) and node.status is none
}

spec fn Report.is_open_suite(self, id: Str) -> Bool {
  @run_status is none and @is_incomplete(id) and @node_for(id)?.kind == :suite
}

spec fn Report.is_running(self, id: Str, kind: Kind) -> Bool {
  @run_status is none
    and @nodes_by_id.get(id) is some(at)
    and @run.nodes.get(at) is some(node)
    and node.kind == kind
    and not node.has_ended
}

spec fn Report.can_start(self, id: Str, parent: Str?) -> Bool {
  @run_status is none
    and not @nodes_by_id.has(id)
    and if parent is some(suite) { @is_running(suite, :suite) } else { true }
}

spec fn Outcome.is_counted_as(self, status: Status) -> Bool {
  match status {
    :passed => self is :passed
    :failed => self is :failed(_)
    :skipped => self is :skipped(_)
    :unfinished => self is :unfinished(_)
  }
}
