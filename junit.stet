// Writes the XML summary, in JUnit's format. Retries are written as Maven's Surefire does.
import ./details { Details }
import ./escape
import ./ledger { Ledger, root }
import ./markup { Attribute, Document, Element, Tag, attribute }
import ./totals { Status, Totals }

// A suite whose closing tag is still to come. Its path is the `classname` of its tests.
type OpenSuite { node: Size, path: Text, next_member: Size = 0 }

// Every node but the root has to be complete. Members are written in the order that they started.
pub fn summary(run: Ledger, all_details: [Details], run_status: Status) -> Text {
  var members = List.filled(run.nodes.size, List<Size>())
  for node in 1..run.nodes.size { members[run.parent_of(node)].push(node) }

  // Many readers ignore a test that isn't in a <testsuite>, so the run gets one of its own.
  var xml = Document()
  run_totals = run.nodes[root].totals
  xml.open(:testsuites, suite_attributes(all_details[root].name, run_totals))
  open_suite(edit xml, run_status, run_totals, all_details[root])

  var open: List<OpenSuite> = [OpenSuite { node: root, path: all_details[root].name }]
  while open.pop() is some(suite) {
    invariant xml.open_tags.size == open.size + 1

    member = members[suite.node].get(suite.next_member) else {
      close_suite(edit xml, all_details[suite.node])
      continue
    }

    open.push(OpenSuite { ..suite, next_member: suite.next_member + 1 })
    node = run.nodes[member]
    about = all_details[member]
    match node.kind {
      :test => add_test(edit xml, suite.path, node.final_status(), about)
      :suite => {
        open_suite(edit xml, node.final_status(), node.totals, about)
        open.push(OpenSuite { node: member, path: "{suite.path}.{about.name}" })
      }
    }
  }

  xml.close()
  xml.into_text()
}

fn suite_attributes(name: Str, counts: Totals) -> List<Attribute> {
  [
    attribute(:name, name),
    attribute(:tests, "{counts.tests()}"),
    attribute(:failures, "{counts.failed}"),
    attribute(:errors, "{counts.unfinished}"),
    attribute(:skipped, "{counts.skipped}"),
  ]
}

fn open_suite(edit xml: Document, status: Status, counts: Totals, suite: Details) {
  xml.open(:testsuite, suite_attributes(suite.name, counts))
  if status is :unfinished {
    mark = [attribute(:name, "unfinished"), attribute(:value, suite.reason)]
    xml.add(markup.parent_element(:properties, [], [markup.empty_element(:property, mark)]))
  }
}

fn close_suite(edit xml: Document, suite: Details) {
  proved require not xml.open_tags.is_empty()

  for element in output_elements(suite.output) { xml.add(element) }
  xml.close()
}

fn add_test(edit xml: Document, suite_path: Str, status: Status, test: Details) {
  attributes = [attribute(:name, test.name), attribute(:classname, suite_path)]
  xml.add_parent(:testcase, attributes, test_elements(status, test))
}

fn test_elements(status: Status, test: Details) -> List<Element> {
  claim shows_status(result, status)

  outcome_elements(status, test.reason)
    + retry_elements(status, test)
    + output_elements(test.output)
}

// A reader takes a test that has none of these elements to have passed.
fn outcome_elements(status: Status, reason: Str) -> List<Element> {
  claim result.is_empty() == (status is :passed)

  match status {
    :passed => []
    :failed => [markup.text_element(:failure, [message(reason)], reason)]
    :skipped => [markup.text_element(:skipped, [message(reason)], reason)]
    :unfinished => [
      markup.text_element(:error, [attribute(:type, "unfinished"), message(reason)], reason),
    ]
  }
}

fn retry_elements(status: Status, test: Details) -> List<Element> {
  tag: Tag = if status.is_ok { :flaky_failure } else { :rerun_failure }
  test.earlier_attempts.map(attempt => {
    children =
      [markup.text_element(:stack_trace, [], attempt.reason)] + output_elements(attempt.output)
    markup.parent_element(tag, [message(attempt.reason)], children)
  })
}

fn output_elements(output: [u8]) -> List<Element> {
  if output.is_empty() { [] } else { [markup.text_element(:system_out, [], output)] }
}

// The message is the first line of the reason.
fn message(reason: Str) -> Attribute { attribute(:message, escape.lines(reason).first() else "") }

// A reader of a test's elements sees its status, and no sign of another. A <flakyFailure> says that
// the test didn't fail in the end, and a <rerunFailure> that it did.
spec fn shows_status(elements: [Element], status: Status) -> Bool {
  is_bad = status is :failed | :unfinished
  count_of(elements, :failure) == Int(status is :failed)
    and count_of(elements, :skipped) == Int(status is :skipped)
    and count_of(elements, :error) == Int(status is :unfinished)
    and count_of(elements, if is_bad { :flaky_failure } else { :rerun_failure }) == 0
    and count_of(elements, :testcase) == 0
}

spec fn count_of(elements: [Element], tag: Tag) -> Int { elements.count(each => each.tag == tag) }
