// Running out of memory at the end would lose the summary of the whole run.
import tasks
import testreport { Outcome, Report }

test "deep suites with long names are summed up in little memory" {
  // The names come to 1 MB, and the reports to under 4 MB.
  xml = tasks.isolated(limits: tasks.Limits { memory: 32 << 20 }, () => {
    var report = Report()
    report.start_suite("0")
    for level in 1..250 {
      report.start_suite("{level}", "{level - 1}", "x".repeat(4_000))
    }

    report.cut_short("killed").xml
  })

  // The run and its marker have a suite each.
  expect xml.count("</testsuite>") == 252
}

// Runs many suites and tests that use the text wherever they can, and returns the reports' size.
fn size_of_reports(text: Str, is_nested: Bool, outcome: Outcome?) -> Int {
  var report = Report(text)
  for at in 0..300 {
    parent: Text? = if is_nested and at > 0 { "suite {at - 1}" } else { none }
    report.start_suite("suite {at}", parent, text)
    report.add_output("suite {at}", text)

    id = "test {at}"
    report.start_test(id, "suite 0", text)
    report.add_output(id, text)
    report.retry(id, text)
    if outcome is some(last) { report.end_test(id, last) }
  }

  summary = report.cut_short(text)
  summary.lines.size + summary.xml.size
}

test "a run of any shape only takes a few times the memory of its reports" {
  text = "x".repeat(1_000)
  is_nested = each(false, true)
  outcome = each(none, some(Outcome.passed), some(Outcome.failed(text)))
  size = size_of_reports(text, is_nested, outcome)
  limits = tasks.Limits { memory: 5 * size }
  expect tasks.isolated(limits: limits, () => size_of_reports(text, is_nested, outcome)) == size
}

// To tell test cases apart, the summary keeps each one's classname, which is most of this XML.
fn size_of_xml_with_long_classnames(is_one_name: Bool) -> Int {
  var report = Report("x".repeat(4_000))
  for at in 0..500 {
    report.start_test("{at}", name: if is_one_name { "row" } else { "row ({at})" })
    report.end_test("{at}", :passed)
  }

  report.finish().xml.size
}

test "giving test cases different names only takes a few times the memory of the XML" {
  is_one_name = each(false, true)
  size = size_of_xml_with_long_classnames(is_one_name)
  limits = tasks.Limits { memory: 5 * size }
  expect tasks.isolated(limits: limits, () => size_of_xml_with_long_classnames(is_one_name)) == size
}
