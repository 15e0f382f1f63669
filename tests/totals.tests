// How totals are shown. tests/model.tests checks what they count.
import testreport { Report }

test "each number in the totals is plain digits" {
  var report = Report()
  for at in 0..1_200 {
    report.start_test("{at}")
    report.end_test("{at}", :passed)
  }

  summary = report.finish()
  expected = "1200 tests: 1200 passed, 0 failed, 0 skipped, 0 unfinished"
  expect "{summary.totals}" == expected and summary.lines.ends_with("\n# totals: {expected}\n")
}
