// The XML of a run that has a test of every kind.
import testreport { Report }

test "the XML has each test once, with output only for what went wrong" {
  var report = Report("ci")
  report.start_suite("net")
  report.add_output("net", "listening")
  for id in ["flaky", "broken", "absent", "hung"] { report.start_test(id, "net") }
  report.start_test("top", name: "<a href=\"&\">\t\u{0}")
  report.end_test("top", :passed)
  for id in ["flaky", "broken"] {
    report.add_output(id, "first")
    report.retry(id, "reset")
    report.add_output(id, "]]></system-out>\u{1b}")
  }

  report.end_test("flaky", :passed)
  report.end_test("broken", :failed("1 < 2\nat x"))
  report.end_test("absent", :skipped("no IPv6"))
  expect report.cut_short("killed").xml == golden_xml
}

const golden_xml: Str = embed "../golden/cut_short.xml"
