// Ending the run, by finishing it or by cutting it short.
import testreport { Refused, Report, Summary, Totals }
import ./read_xml { cases_in, mark_on }

test "a run that's cut short closes its suites and marks what never finished" {
  var report = Report()
  report.start_suite("outer")
  report.start_suite("inner", "outer")
  report.start_suite("held")
  for (id, parent) in [("a", "inner"), ("b", "inner"), ("c", "held")] {
    report.start_test(id, parent)
  }

  report.end_test("a", :passed)
  report.end_test("c", :passed)
  summary = report.cut_short("killed")
  expect summary.status == :unfinished and summary.totals == Totals { passed: 2, unfinished: 1 }
  expect summary.lines == """
    TAP version 13
    # Subtest: outer
        # Subtest: inner
            ok 1 - a
            not ok 2 - b # unfinished
            # unfinished: killed
            1..2
        not ok 1 - inner # unfinished
        # totals: 2 tests: 1 passed, 0 failed, 0 skipped, 1 unfinished
        1..1
    not ok 1 - outer # unfinished
    # totals: 2 tests: 1 passed, 0 failed, 0 skipped, 1 unfinished
    # Subtest: held
        ok 1 - c
        1..1
    not ok 2 - held # unfinished
    # totals: 1 test: 1 passed, 0 failed, 0 skipped, 0 unfinished
    Bail out! killed
    1..2
    # totals: 3 tests: 2 passed, 0 failed, 0 skipped, 1 unfinished

    """
}

test "a run that's cut short with nothing running still doesn't pass" {
  var report = Report()
  report.start_test("a")
  report.end_test("a", :passed)
  summary = report.cut_short("")
  expect summary.status == :unfinished and summary.lines.contains("\nBail out!\n1..1\n")
}

// TAP only allows comments after the last plan, so a reader may stop there.
test "a reader that stops at the plan sees that the run was cut short" {
  var report = Report()
  report.start_test("a")
  report.end_test("a", :passed)
  (before_plan, after_plan) = report.cut_short("killed").lines.cut_text("1..1\n")
  expect before_plan == "TAP version 13\nok 1 - a\nBail out! killed\n"
  expect after_plan == "# totals: 1 test: 1 passed, 0 failed, 0 skipped, 0 unfinished\n"
}

test "finishing with a test still running cuts the run short" {
  var report = Report()
  report.start_test("a")
  summary = report.finish()
  expect summary.status == :unfinished and summary.totals == Totals { unfinished: 1 }
  expect summary.lines.contains("\nBail out! the run ended early\n1..1\n")
}

test "a test whose worker died fails the run without cutting it short" {
  var report = Report()
  report.start_test("a")
  report.end_test("a", :unfinished("# TODO"))
  summary = report.finish()
  expect summary.status == :failed and not summary.lines.contains("Bail out!")
  expect summary.lines.contains("\nnot ok 1 - a # unfinished\n# unfinished: # TODO\n")
}

test "the first ending stands, and later events are refused" {
  var report = Report()
  first = report.finish()
  expect first.status == :passed and first.lines.contains("\n1..0\n")
  expect report.cut_short("too late") == Summary { ..first, lines: "" }
  expect report.start_test("a") fails Refused { id: "a", reason: :run_is_over }
  expect report.end_test("a", :passed) fails Refused { id: "a", reason: :run_is_over }
}

// Both suites are written after the run is cut short, since `math` holds `db` back.
test "only a suite that was itself cut short has its reason in a comment" {
  var report = Report("nightly")
  report.start_suite("math")
  report.start_test("adds", "math")
  report.end_test("adds", :passed)
  report.start_suite("db")
  report.cut_suite_short("db", "segfault")
  summary = report.cut_short("deadline")
  expect summary.lines == """
    TAP version 13
    # Subtest: math
        ok 1 - adds
        1..1
    not ok 1 - math # unfinished
    # totals: 1 test: 1 passed, 0 failed, 0 skipped, 0 unfinished
    # Subtest: db
        1..0
    not ok 2 - db # unfinished
    # unfinished: segfault
    # totals: 0 tests: 0 passed, 0 failed, 0 skipped, 0 unfinished
    Bail out! deadline
    1..2
    # totals: 1 test: 1 passed, 0 failed, 0 skipped, 0 unfinished

    """

  expect ["nightly", "math"].all(suite => mark_on(summary.xml, suite) == "deadline")
  expect mark_on(summary.xml, "db") == "segfault"
  expect cases_in(summary.xml) == ["nightly.math: adds", "nightly: the run was cut short"]
  expect summary.xml.contains(`<error type="unfinished" message="deadline">deadline</error>`)
}
