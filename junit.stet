// Writes the XML summary, in JUnit's format. Retries are written as Maven's Surefire does.
part proofs/junit

import ./case_names { CaseName, CaseNames }
import ./details { Details }
import ./escape
import ./ledger { Ledger, Node, root }
import ./marker { Marker }
import ./markup { Attribute, Document, Element, Tag, attribute }
import ./outline { Outline }
import ./timing { Time }
import ./totals { Status, Totals }

// Returns the XML of a run that's over.
internal fn summary(run: Ledger, all_details: [Details], run_status: Status) -> Text {
  proved require run.is_all_complete() and all_details.size == run.nodes.size
  proved require run_status is not :failed or run.nodes[root].has_bad_member

  // What's returned is a finished document, which `finish` requires to be whole.
  claim any Writer.finish returned text { text == result }
  claim before start_suite(_, status, counts, time, _) {
    start_suite called
      or (status == run_status
        and counts == run.nodes[root].totals
        and time == run.nodes[root].time)
  }

  // A reader that only looks at test cases never takes a run to have passed that didn't.
  claim before Writer.finish(whole, _) {
    run_status is :passed | :skipped or whole.cases.has(:failed) or whole.cases.has(:unfinished)
  }

  // The counts that it sees at the top are those of the test cases.
  claim before Writer.finish(whole, _) {
    every status: Status { whole.counts.count(status) == whole.cases.count_of(status) }
  }

  // The marker is the only test case that isn't one of the caller's, and no other run has one.
  claim Writer.add_marker.calls.size == Int(
    run_status is :failed | :unfinished
      and ledger.tests_with(run.nodes, :failed) == 0
      and ledger.tests_with(run.nodes, :unfinished) == 0
  )

  proof ledger.root_counts_every_test(run)
  needed_marker = marker.for_run(run, all_details, run_status)
  var writer = Writer(run, all_details, run_status, has_marker: needed_marker is not none)
  add_members(edit writer, run, all_details)
  if needed_marker is some(needed) { writer.add_marker(run.nodes, all_details[root].name, needed) }
  writer.finish(run.nodes)
}

// A suite whose closing tag is still to come.
type OpenSuite { node: Size, next_member: Size = 0 }

// Writes every test and suite of the run. Each suite's members go in the order that they started.
fn add_members(edit writer: Writer, run: Ledger, all_details: [Details]) {
  proved require run.is_all_complete() and all_details.size == run.nodes.size
  proved require writer.seen == Outline {} and writer.cases.is_empty()
  claim writer.seen.is_whole(run.nodes) and writer.counts == old writer.counts
  claim every status: Status {
    writer.cases.count_of(status) == run.nodes[root].totals.count(status)
  }

  members = run.members
  var suite = OpenSuite { node: root }, outer = List<OpenSuite>()
  loop {
    invariant writer.seen.is_nested(run.nodes) and suite.node == writer.seen.innermost()
    invariant suite.has_the_rest(members, run.nodes, writer.seen)
    invariant outer.size == writer.seen.open.size
    invariant every level, each in outer {
      run.nodes[writer.seen.open[level]].parent == each.node
        and each.has_the_rest(members, run.nodes, writer.seen)
    }

    invariant writer.counts == old writer.counts
    invariant every status: Status {
      writer.cases.count_of(status) == tests_written(writer.seen, run.nodes, status)
    }

    decreases writer.seen.steps_left(run.nodes)

    proof outline.results_are_limited(writer.seen, run)
    member = members[suite.node].get(suite.next_member) else {
      done = suite.node
      suite = outer.pop() else break
      proof outline.closing_keeps_nesting(writer.seen, run, done)
      writer.close_suite(run.nodes, all_details, done)
      continue
    }

    prove members[suite.node][suite.next_member..]
      == [member] + members[suite.node][suite.next_member + 1..]
    prove members[suite.node][suite.next_member..].count_of(member) > 0
    suite.next_member += 1
    match run.nodes[member].kind {
      :test => {
        proof outline.writing_keeps_nesting(writer.seen, run, member)
        writer.add_test(run.nodes, all_details, member, own_name(run, all_details, member))
      }
      :suite => {
        proof outline.opening_keeps_nesting(writer.seen, run, member)
        writer.open_suite(run.nodes, all_details, member)
        outer.push(replace(edit suite, OpenSuite { node: member }))
      }
    }
  }

  proof outline.root_holds_all(writer.seen, run)
  proof every_test_is_written(writer.seen, run)
}

// A test keeps its own name even if it comes after others that need a number. Only a name that
// ends as a numbered one does is at risk, and skipping the rest saves much time in a large run.
fn reserved_names(run: Ledger, all_details: [Details]) -> CaseNames {
  proved require all_details.size == run.nodes.size
  claim result.given.is_empty()

  var names = CaseNames()
  for node in 1..run.nodes.size {
    if run.nodes[node].kind is :test and all_details[node].name.ends_with(")") {
      names.reserve(own_name(run, all_details, node))
    }
  }

  names
}

// A test's classname is made of the names of the suites around it, from the outermost in.
fn own_name(run: Ledger, all_details: [Details], test: Size) -> CaseName {
  proved require root < test < run.nodes.size and all_details.size == run.nodes.size

  CaseName {
    name: attribute(:name, all_details[test].name),
    classname: attribute(:classname, details.names_around(run, all_details, test).join(".")),
  }
}

// A document that only takes what keeps it well nested. Two elements stand for the whole run.
// For proofs, it also keeps the counts on <testsuites>, and the status of each test case.
type Writer {
  xml: Document,
  names: CaseNames,
  seen: ProofOnly<Outline> = proof_only(Outline {}),
  counts: ProofOnly<Totals>,
  cases: ProofOnly<List<Status>> = proof_only([]),
}
  claim @xml.open_tags.size == @seen.open.size + 2
  // Each test case was given a name, and `names` gives none twice.
  claim @names.given.size == @cases.size
  claim every method { @counts == old @counts }
  claim every method except [add_test, add_marker] { @cases == old @cases }

// Many readers ignore a test that isn't in a <testsuite>, so the run gets one of its own.
fn Writer.new(run: Ledger, all_details: [Details], run_status: Status, has_marker: Bool) -> Writer {
  proved require run.is_all_complete() and all_details.size == run.nodes.size
  claim result.counts == all_counts(run, has_marker)
  claim before Document.open(_, tag, attributes) {
    attributes == suite_attributes(
      all_details[root].name,
      if tag is :testsuites { all_counts(run, has_marker) } else { run.nodes[root].totals },
      run.nodes[root].time,
    )
  }

  node = run.nodes[root]
  about = all_details[root]
  counts = all_counts(run, has_marker)
  var xml = Document()
  xml.open(:testsuites, suite_attributes(about.name, counts, node.time))
  start_suite(edit xml, run_status, node.totals, node.time, about)
  Writer { xml, names: reserved_names(run, all_details), counts: proof_only(counts) }
}

// Only <testsuites> counts the marker.
fn all_counts(run: Ledger, has_marker: Bool) -> Totals {
  proved require run.is_all_complete()

  proof ledger.root_counts_every_test(run)
  if has_marker { run.nodes[root].totals.plus(marker.counts) } else { run.nodes[root].totals }
}

fn Writer.open_suite(edit self, nodes: [Node], all_details: [Details], suite: Size) {
  proved require @seen.can_open(nodes, suite) and nodes[suite].status is not none
  proved require all_details.size == nodes.size
  claim @seen == (old @seen).after_opening(suite)
  claim start_suite.calls.size == 1
  claim before start_suite(_, status, counts, time, _) {
    nodes[suite].status == status and counts == nodes[suite].totals and time == nodes[suite].time
  }

  node = nodes[suite]
  start_suite(edit @xml, node.final_status(), node.totals, node.time, all_details[suite])
  @seen = proof_only(@seen.after_opening(suite))
}

fn Writer.add_test(
  edit self,
  nodes: [Node],
  all_details: [Details],
  test: Size,
  take own: CaseName,
) {
  proved require @seen.can_write(nodes, test) and all_details.size == nodes.size
  claim @seen == (old @seen).after_result(test)
  claim nodes[test].status is some(status) and @cases == old @cases + [status]
  claim Document.add_parent.calls.size == 1
  claim before Document.add_parent(_, tag, _, children) {
    tag is :testcase and nodes[test].status is some(status) and shows_status(children, status)
  }

  claim before Document.add_parent(_, _, attributes, _) { shows_time(attributes, nodes[test].time) }

  children = test_elements(nodes[test].final_status(), all_details[test])
  add_case(edit @xml, edit @names, own, nodes[test].time, children)
  @seen = proof_only(@seen.after_result(test))
  @cases = proof_only(@cases + [nodes[test].final_status()])
}

fn Writer.close_suite(edit self, nodes: [Node], all_details: [Details], suite: Size) {
  proved require @seen.can_close(nodes, suite) and all_details.size == nodes.size
  claim @seen == (old @seen).after_closing(suite)

  for element in output_elements(all_details[suite].output) { @xml.add(element) }
  @xml.close()
  @seen = proof_only(@seen.after_closing(suite))
}

// The marker's suite comes after the run's own, whose counts stay exact, and is left for `finish`
// to close.
fn Writer.add_marker(edit self, nodes: [Node], run_name: Str, needed: Marker) {
  proved require @seen.is_whole(nodes)
  claim @seen == old @seen and @cases == old @cases + [:unfinished]
  claim Document.add_parent.calls.size == 1
  claim before Document.add_parent(xml, tag, _, children) {
    xml.open_tags.size == 2 and tag is :testcase and shows_status(children, :unfinished)
  }

  claim before Document.add_parent(_, _, attributes, _) { shows_time(attributes, none) }

  // It's in a suite of its own, which counts just the marker.
  claim Document.open(tag: :testsuite) called
  claim before Document.open(_, tag, attributes) {
    tag is :testcase or attributes == suite_attributes("cut short", Totals { unfinished: 1 }, none)
  }

  @xml.close()
  @xml.open(:testsuite, suite_attributes(marker.suite_name, marker.counts, none))
  own = CaseName { name: attribute(:name, needed.name), classname: attribute(:classname, run_name) }
  add_case(edit @xml, edit @names, own, none, outcome_elements(:unfinished, needed.reason))
  @cases = proof_only(@cases + [:unfinished])
}

fn Writer.finish(take self, nodes: [Node]) -> Text {
  proved require @seen.is_whole(nodes)

  Writer { xml, .. } = take self
  var whole = xml
  whole.close()
  whole.close()
  whole.into_text()
}

fn add_case(
  edit xml: Document,
  edit names: CaseNames,
  take own: CaseName,
  time: Time?,
  children: [Element],
) {
  claim xml.open_tags == old xml.open_tags and names.given.size == old names.given.size + 1
  claim before Document.add_parent(_, _, attributes, _) {
    last CaseNames.give returned given
      and attributes == [given.name, given.classname] + time_attributes(time)
  }

  CaseName { name, classname } = names.give(own)
  xml.add_parent(:testcase, with_time([name, classname], time), children)
}

fn start_suite(edit xml: Document, status: Status, counts: Totals, time: Time?, suite: Details) {
  claim xml.open_tags == old xml.open_tags + [:testsuite]
  claim before Document.open(_, _, attributes) {
    attributes == suite_attributes(suite.name, counts, time)
  }

  claim (Document.add called) == (status is :unfinished)

  xml.open(:testsuite, suite_attributes(suite.name, counts, time))
  if status is :unfinished {
    mark = [attribute(:name, "unfinished"), attribute(:value, suite.reason)]
    xml.add(markup.parent_element(:properties, [], [markup.empty_element(:property, mark)]))
  }
}

fn suite_attributes(name: Str, counts: Totals, time: Time?) -> List<Attribute> {
  claim result.has(
    attribute(:tests, "{counts.passed + counts.failed + counts.skipped + counts.unfinished}")
  )
  claim result.has(attribute(:failures, "{counts.failed}"))
  claim result.has(attribute(:errors, "{counts.unfinished}"))
  claim result.has(attribute(:skipped, "{counts.skipped}"))
  claim shows_time(result, time)

  attributes: List<Attribute> = [
    attribute(:name, name),
    attribute(:tests, "{counts.tests()}"),
    attribute(:failures, "{counts.failed}"),
    attribute(:errors, "{counts.unfinished}"),
    attribute(:skipped, "{counts.skipped}"),
  ]

  with_time(attributes, time)
}

// An element's time, if it has one, is its last attribute.
fn with_time(take attributes: List<Attribute>, time: Time?) -> List<Attribute> {
  claim result == attributes + time_attributes(time)

  if time is some(known) { attributes.push(time_attribute(known)) }
  attributes
}

fn time_attribute(time: Time) -> Attribute {
  claim result == attribute(:time, timing.in_seconds(time))

  attribute(:time, timing.in_seconds(time))
}

fn test_elements(status: Status, test: Details) -> List<Element> {
  claim shows_status(result, status)

  outcome_elements(status, test.reason)
    + retry_elements(status, test)
    + output_elements(test.output)
}

// A reader takes a test that has none of these elements to have passed.
fn outcome_elements(status: Status, reason: Str) -> List<Element> {
  claim result.is_empty() == (status is :passed)

  match status {
    :passed => []
    :failed => [markup.text_element(:failure, [message(reason)], reason)]
    :skipped => [markup.text_element(:skipped, [message(reason)], reason)]
    :unfinished => [
      markup.text_element(:error, [attribute(:type, "unfinished"), message(reason)], reason),
    ]
  }
}

fn retry_elements(status: Status, test: Details) -> List<Element> {
  tag: Tag = if status.is_ok { :flaky_failure } else { :rerun_failure }
  test.earlier_attempts.map(attempt => {
    children =
      [markup.text_element(:stack_trace, [], attempt.reason)] + output_elements(attempt.output)
    markup.parent_element(tag, [message(attempt.reason)], children)
  })
}

fn output_elements(output: [u8]) -> List<Element> {
  if output.is_empty() { [] } else { [markup.text_element(:system_out, [], output)] }
}

// The message is the reason's first line that holds something other than spaces and tabs.
fn message(reason: Str) -> Attribute {
  first = escape.lines(reason).first_where(line => line.bytes.any(byte => byte is not ' ' | '\t'))
  attribute(:message, first else "")
}

// A reader of a test's elements sees its status, and no sign of another. A <flakyFailure> says that
// the test didn't fail in the end, and a <rerunFailure> that it did.
spec fn shows_status(elements: [Element], status: Status) -> Bool {
  is_bad = status is :failed | :unfinished
  count_of(elements, :failure) == Int(status is :failed)
    and count_of(elements, :skipped) == Int(status is :skipped)
    and count_of(elements, :error) == Int(status is :unfinished)
    and count_of(elements, if is_bad { :flaky_failure } else { :rerun_failure }) == 0
    and count_of(elements, :testcase) == 0
}

// The last attribute is the time, if there is one, and no other is a time.
spec fn shows_time(attributes: [Attribute], time: Time?) -> Bool {
  attributes.count(each => each.name is :time) == Int(time is not none)
    and if time is some(known) { attributes.last() == time_attribute(known) } else { true }
}

spec fn time_attributes(time: Time?) -> [Attribute] {
  if time is some(known) { [time_attribute(known)] } else { [] }
}

spec fn count_of(elements: [Element], tag: Tag) -> Int { elements.count(each => each.tag == tag) }
