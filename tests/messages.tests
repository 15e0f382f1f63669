// Which line of a reason is its `message` in the XML.
import testreport { Report }

fn message_of_failure(reason: Str) -> Text? {
  var report = Report("nightly")
  report.start_test("a")
  report.end_test("a", :failed(reason))
  xml = report.finish().xml
  (try xml.cut_text(`<failure message="`).1).cut('"').0
}

test message_of_failure {
  "\nExpected: is <5>\n     but: was <3>" => "Expected: is &lt;5&gt;"
  " \n\t"                                 => ""
  "\r\tx \ry"                             => "&#9;x "
  "\n\u{c}\nx"                            => `\x0c`
  "\n\u{a0}\nx"                           => "\u{a0}"
}

test "each message passes over blank lines, which the element's text and the line report keep" {
  var report = Report("nightly")
  report.start_test("a")
  report.retry("a", "\r\n \t\n  boom\nmore")
  report.end_test("a", :skipped("\nno db"))
  summary = report.finish()
  expect summary.xml.contains(
    "<flakyFailure message=\"  boom\"><stackTrace>\n \t\n  boom\nmore</stackTrace>"
  )

  expect summary.xml.contains("<skipped message=\"no db\">\nno db</skipped>")
  expect summary.lines.lines()[1..6] == [
    `ok 1 - a # SKIP \\x0ano db`,
    "# attempt 1 failed: ",
    "# attempt 1 failed:  \t",
    "# attempt 1 failed:   boom",
    "# attempt 1 failed: more",
  ]
}
