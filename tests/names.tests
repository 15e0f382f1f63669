// Test cases that would look like one in the XML get different names.
import testreport { Report }
import ./read_xml { cases_in }

test "tests with one name are numbered in the order that they started, around a later name" {
  var report = Report("nightly")
  report.start_suite("math")
  for at, name in ["adds", "adds", "adds (2)", "adds"] { report.start_test("{at}", "math", name) }
  for at in reverse 0..4 {
    report.end_test("{at}", if at == 1 { :failed("") } else { :passed })
  }

  report.end_suite("math")

  summary = report.finish()
  expect cases_in(summary.xml)
    == ["adds", "adds (3)", "adds (2)", "adds (4)"].map(name => "nightly.math: {name}")
  expect summary.xml.contains("\"adds (3)\" classname=\"nightly.math\">\n        <failure ")
  expect summary.lines.lines()[2..6].map(line => line.trim())
    == ["ok 1 - adds", "ok 2 - adds (2)", "not ok 3 - adds", "ok 4 - adds"]
}

test "tests in different suites are numbered if their classnames are the same" {
  var report = Report("nightly")
  report.start_suite("a.b")
  report.start_suite("a")
  report.start_suite("b", "a")
  report.start_suite("c")

  // The XML's order decides which is first, though the tests start in the opposite one.
  for suite in ["c", "b", "a.b"] { report.start_test("{suite}/t", suite, "t") }
  expect cases_in(report.finish().xml) == ["nightly.a.b: t", "nightly.a.b: t (2)", "nightly.c: t"]
}

test "names are compared after they're escaped" {
  var report = Report("nightly")
  report.start_test("\u{1b}")
  report.start_test(`\x1b`)
  expect cases_in(report.finish().xml) == [`nightly: \x1b`, `nightly: \x1b (2)`]
}
