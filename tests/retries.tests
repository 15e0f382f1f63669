// Tests that are run again after a failed attempt.
import testreport { Outcome, Refused, Report }

test "a retried test has one result, followed by what happened in each attempt" {
  var report = Report()
  report.start_test("a")
  report.add_output("a", "connecting")
  report.retry("a", "refused")
  report.retry("a", "")
  report.add_output("a", "connected\n")
  report.end_test("a", :passed)
  expect report.retry("a", "late") fails Refused { id: "a", reason: :already_ended }
  expect report.add_output("a", "late") fails Refused { id: "a", reason: :already_ended }
  expect report.finish().lines == """
    TAP version 13
    ok 1 - a
    # output: connecting
    # attempt 1 failed: refused
    # attempt 2 failed: no reason given
    # output: connected
    1..1
    # totals: 1 test: 1 passed, 0 failed, 0 skipped, 0 unfinished

    """
}

// A reader takes a <flakyFailure> to mean that the test didn't fail in the end.
test "an earlier attempt is only called flaky if the test then passed or was skipped" {
  for (outcome, tag) in [
    (some(Outcome.passed), "flakyFailure"),
    (some(:skipped("")), "flakyFailure"),
    (some(:failed("")), "rerunFailure"),
    (some(:unfinished("")), "rerunFailure"),
    (none, "rerunFailure"),
  ] {
    var report = Report()
    report.start_test("a")
    report.retry("a", "reset")
    if outcome is some(last) { report.end_test("a", last) }
    xml = report.finish().xml
    expect xml.count("<{tag} ") == 1 and xml.count("Failure ") == 1
  }
}
