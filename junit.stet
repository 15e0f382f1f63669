// Writes the XML summary, in JUnit's format. Retries are written as Maven's Surefire does.
import ./details { Details }
import ./escape
import ./ledger { Ledger, root }
import ./totals { Status, Totals }

// A suite whose closing tag is still to come. Its path is the `classname` of its tests.
type OpenSuite { node: Size, path: Text, next_member: Size = 0 }

// Every node but the root has to be complete. Members are written in the order that they started.
pub fn summary(run: Ledger, all_details: [Details], run_status: Status) -> Text {
  var members = List.filled(run.nodes.size, List<Size>())
  for node in 1..run.nodes.size { members[run.parent_of(node)].push(node) }

  // Many readers ignore a test that isn't in a <testsuite>, so the run gets one of its own.
  var xml = `<?xml version="1.0" encoding="UTF-8"?>` + "\n"
  run_totals = run.nodes[root].totals
  add_line(edit xml, 0, "<testsuites {suite_attributes(all_details[root].name, run_totals)}>")
  open_suite(edit xml, 1, run_status, run_totals, all_details[root])

  var open: List<OpenSuite> = [OpenSuite { node: root, path: all_details[root].name }]
  while open.pop() is some(suite) {
    depth = open.size + 1
    member = members[suite.node].get(suite.next_member) else {
      close_suite(edit xml, depth, all_details[suite.node])
      continue
    }

    open.push(OpenSuite { ..suite, next_member: suite.next_member + 1 })
    node = run.nodes[member]
    about = all_details[member]
    match node.kind {
      :test => add_test(edit xml, depth + 1, suite.path, node.final_status(), about)
      :suite => {
        open_suite(edit xml, depth + 1, node.final_status(), node.totals, about)
        open.push(OpenSuite { node: member, path: "{suite.path}.{about.name}" })
      }
    }
  }

  add_line(edit xml, 0, "</testsuites>")
  xml
}

fn suite_attributes(name: Str, counts: Totals) -> Text {
  attributes = [
    attribute("name", name),
    attribute("tests", "{counts.tests()}"),
    attribute("failures", "{counts.failed}"),
    attribute("errors", "{counts.unfinished}"),
    attribute("skipped", "{counts.skipped}"),
  ]

  attributes.join(" ")
}

fn open_suite(edit xml: Text, depth: Size, status: Status, counts: Totals, suite: Details) {
  add_line(edit xml, depth, "<testsuite {suite_attributes(suite.name, counts)}>")
  if status is :unfinished {
    property = "<property {attribute("name", "unfinished")} {attribute("value", suite.reason)}/>"
    add_line(edit xml, depth + 1, "<properties>{property}</properties>")
  }
}

fn close_suite(edit xml: Text, depth: Size, suite: Details) {
  for element in output_elements(suite.output) { add_line(edit xml, depth + 1, element) }
  add_line(edit xml, depth, "</testsuite>")
}

fn add_test(edit xml: Text, depth: Size, suite_path: Str, status: Status, test: Details) {
  tag = "testcase {attribute("name", test.name)} {attribute("classname", suite_path)}"
  elements = outcome_elements(status, test.reason)
    + retry_elements(status, test)
    + output_elements(test.output)

  if elements.is_empty() { return add_line(edit xml, depth, "<{tag}/>") }
  add_line(edit xml, depth, "<{tag}>")
  for element in elements { add_line(edit xml, depth + 1, element) }
  add_line(edit xml, depth, "</testcase>")
}

// A reader takes a test that has none of these elements to have passed.
fn outcome_elements(status: Status, reason: Str) -> List<Text> {
  claim result.is_empty() == (status is :passed)

  match status {
    :passed => []
    :failed => ["<failure {message(reason)}>{content(reason)}</failure>"]
    :skipped => ["<skipped {message(reason)}>{content(reason)}</skipped>"]
    :unfinished => ["<error type=\"unfinished\" {message(reason)}>{content(reason)}</error>"]
  }
}

fn retry_elements(status: Status, test: Details) -> List<Text> {
  name = if status.is_ok { "flakyFailure" } else { "rerunFailure" }
  test.earlier_attempts.map(attempt => {
    reason = "<stackTrace>{content(attempt.reason)}</stackTrace>"
    output = output_elements(attempt.output).join("")
    "<{name} {message(attempt.reason)}>{reason}{output}</{name}>"
  })
}

fn output_elements(output: [u8]) -> List<Text> {
  if output.is_empty() { [] } else { ["<system-out>{content(output)}</system-out>"] }
}

// The message is the first line of the reason.
fn message(reason: Str) -> Text { attribute("message", escape.lines(reason).first() else "") }

// A reader would turn a bare tab in an attribute into a space.
fn attribute(name: Str, value: Str) -> Text {
  "{name}=\"{without_markup(escape.one_line(value)).replace("\t", "&#9;")}\""
}

fn content(raw: [u8]) -> Text {
  var joined = ""
  for line in escape.lines(raw) {
    joined.add(line)
    joined.push('\n')
  }

  without_markup(joined.trim_suffix("\n"))
}

fn without_markup(text: Str) -> Text {
  claim every byte in result.bytes { byte is not '<' | '>' | '"' }

  text.replace("&", "&amp;").replace("<", "&lt;").replace(">", "&gt;").replace("\"", "&quot;")
}

fn add_line(edit xml: Text, depth: Size, line: Str) {
  for _ in 0..depth { xml.add("  ") }
  xml.add(line)
  xml.push('\n')
}
