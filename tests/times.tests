// How long tests, suites and runs took.
import tasks
import testreport { Refused, Report }
import ./read_xml { times_in_xml }

fn times_in(lines: Str) -> List<Text> {
  lines.lines().filter_map(line => Text(try line.trim().strip_prefix("# time: ")))
}

fn slowest_in(lines: Str) -> List<Text> {
  lines.lines().filter_map(line => Text(try line.strip_prefix("# slowest: ")))
}

fn run_with_retry() -> Report {
  var report = Report("nightly")
  report.start_suite("math")
  for id in ["adds", "divides"] { report.start_test(id, "math") }
  for id in ["adds", "divides"] { report.begin_attempt(id, 1s) }
  report.end_test_at("adds", :passed, 1.25s)
  report.retry_at("divides", "timed out", 2s)
  report.begin_attempt("divides", 5s)
  report.end_test_at("divides", :passed, 5.5s)
  report.end_suite("math")
  report
}

test "a test's time is that of its attempts, and a suite's is that of its tests" {
  var report = run_with_retry()
  summary = report.finish()
  expect summary.lines == """
    TAP version 13
    # Subtest: math
        ok 1 - adds
        # time: 0.250000s
        ok 2 - divides
        # time: 1.500000s
        # attempt 1 failed: timed out
        1..2
    ok 1 - math
    # time: 1.750000s
    # totals: 2 tests: 2 passed, 0 failed, 0 skipped, 0 unfinished
    1..1
    # time: 1.750000s
    # slowest: 1.500000s passed: math > divides
    # slowest: 0.250000s passed: math > adds
    # totals: 2 tests: 2 passed, 0 failed, 0 skipped, 0 unfinished

    """

  expect summary.xml == """
    <?xml version="1.0" encoding="UTF-8"?>
    <testsuites name="nightly" tests="2" failures="0" errors="0" skipped="0" time="1.750000">
      <testsuite name="nightly" tests="2" failures="0" errors="0" skipped="0" time="1.750000">
        <testsuite name="math" tests="2" failures="0" errors="0" skipped="0" time="1.750000">
          <testcase name="adds" classname="nightly.math" time="0.250000"/>
          <testcase name="divides" classname="nightly.math" time="1.500000">
            <flakyFailure message="timed out"><stackTrace>timed out</stackTrace></flakyFailure>
          </testcase>
        </testsuite>
      </testsuite>
    </testsuites>

    """
}

fn run_with_hung_test() -> Report {
  var report = Report("nightly")
  for id in ["a", "b", "c"] { report.start_test(id) }
  report.begin_attempt("a", 0s)
  report.end_test_at("a", :passed, 2s)
  report.begin_attempt("b", 2s)
  report
}

const times_with_hung_test: List<Text> = [
  "testsuites nightly 60.000000",
  "testsuite nightly 60.000000",
  "testcase a 2.000000",
  "testcase b 58.000000",
]

test "a test that hung runs until the first ending, and one that never began has no time" {
  var report = run_with_hung_test()
  summary = report.cut_short_at("deadline", 60s)
  expect summary.lines == """
    TAP version 13
    ok 1 - a
    # time: 2.000000s
    not ok 2 - b # unfinished
    # time: 58.000000s
    # unfinished: deadline
    not ok 3 - c # unfinished
    # unfinished: deadline
    Bail out! deadline
    1..3
    # time: 60.000000s
    # slowest: 58.000000s unfinished: b
    # slowest: 2.000000s passed: a
    # totals: 3 tests: 1 passed, 0 failed, 0 skipped, 2 unfinished

    """

  expect times_in_xml(summary.xml) == times_with_hung_test
  expect report.cut_short_at("late", 99s).xml == summary.xml
  expect report.finish_at(99s).xml == summary.xml
}

test "finishing stops a test that hung too" {
  var report = run_with_hung_test()
  summary = report.finish_at(60s)
  expect times_in(summary.lines) == ["2.000000s", "58.000000s", "60.000000s"]
  expect times_in_xml(summary.xml) == times_with_hung_test
}

test "an ending with no time gives none to a test that hung" {
  var report = run_with_hung_test()
  summary = report.cut_short("deadline")
  expect times_in(summary.lines) == ["2.000000s", "2.000000s"]
  expect times_in_xml(summary.xml)
    == ["testsuites nightly 2.000000", "testsuite nightly 2.000000", "testcase a 2.000000"]
  expect report.cut_short_at("late", 99s).xml == summary.xml
}

test "times may be negative, go backward or be missing" {
  var report = Report("nightly")
  for id in ["x", "y", "z"] { report.start_test(id) }
  report.begin_attempt("x", 5s)
  report.end_test_at("x", :failed(""), 3s)
  report.begin_attempt("y", -2s)
  report.end_test_at("y", :skipped(""), -1.5s)
  report.begin_attempt("z", 0s)
  report.retry("z", "")
  report.begin_attempt("z", 4s)
  report.retry_at("z", "", 6s)
  report.end_test_at("z", :passed, 9s)

  summary = report.finish()
  expect summary.lines.contains("\nnot ok 1 - x\n# time: 0.000000s\n")
  expect times_in(summary.lines) == ["0.000000s", "0.500000s", "2.000000s", "2.500000s"]
  expect slowest_in(summary.lines)
    == ["2.000000s passed: z", "0.500000s skipped: y", "0.000000s failed: x"]
}

test "a beginning is refused if the attempt has begun, and wherever a retry would be" {
  var report = Report("nightly")
  report.start_suite("s")
  report.start_test("t")
  report.begin_attempt("t", 1s)
  expect report.begin_attempt("t", 2s) fails Refused { id: "t", reason: :already_begun }
  report.end_test_at("t", :passed, 4s)
  expect report.end_test_at("t", :passed, 9s) fails Refused { id: "t", reason: :already_ended }

  expect report.begin_attempt("t", 9s) fails Refused { id: "t", reason: :already_ended }
  expect report.begin_attempt("s", 9s) fails Refused { id: "s", reason: :not_a_test }
  expect report.begin_attempt("u", 9s) fails Refused { id: "u", reason: :unknown_id }
  report.start_test("u")
  report.begin_attempt("u", 9s)
  expect times_in(report.finish().lines) == ["3.000000s", "3.000000s"]
  for id in ["s", "t", "u", "v"] {
    expect report.begin_attempt(id, 9s) fails Refused { reason: :run_is_over, .. }
  }
}

test "a suite's time comes before its output" {
  var report = Report("nightly")
  report.start_suite("s")
  report.add_output("s", "time: 9s")
  report.start_test("t", "s")
  report.begin_attempt("t", 0s)
  expect report.finish_at(1s).lines.contains("\n# time: 1.000000s\n# output: time: 9s\n")
}

test "a suite and the run stop at the limit" {
  var report = Report("nightly")
  report.start_suite("s")
  for id in ["a", "b"] {
    report.start_test(id, "s")
    report.begin_attempt(id, 0s)
    report.end_test_at(id, :passed, 600_000_000s)
  }

  report.end_suite("s")
  summary = report.finish()
  expect times_in(summary.lines)
    == ["600000000.000000s", "600000000.000000s", "1000000000.000000s", "1000000000.000000s"]
  expect summary.xml.count(` time="600000000.000000"`) == 2
  expect summary.xml.count(` time="1000000000.000000"`) == 3
}

test "tests that take as long as can be stop at the limit" {
  latest = Duration.from_seconds(Int.max_value())
  var report = Report("nightly")
  for at in 0..20 {
    report.start_test("{at}")
    report.begin_attempt("{at}", -latest)
    report.end_test_at("{at}", :passed, latest)
  }

  summary = report.finish()
  expect times_in(summary.lines) == List.filled(21, "1000000000.000000s")
  expect summary.xml.count(` time="1000000000.000000"`) == 22
  expect slowest_in(summary.lines) == [0, 1, 2, 3, 4].map(at => "1000000000.000000s passed: {at}")
}

test "the five slowest tests are listed, and a tie goes to the one that was started first" {
  seconds = [1, 3, 2, 3, 1, 1, 4]
  var report = Report("nightly")
  for number in 1..=7 { report.start_test("t{number}") }
  for at, taken in reverse seconds {
    report.begin_attempt("t{at + 1}", 0s)
    report.end_test_at("t{at + 1}", :passed, taken * 1s)
  }

  lines = report.finish().lines
  expect times_in(lines).last() == "15.000000s"
  expect slowest_in(lines).map(line => line.cut_text("s passed: ").1 else "")
    == ["t7", "t2", "t4", "t3", "t1"]
}

test "a slow test's name can't add a directive or a line" {
  var report = Report("nightly")
  report.start_suite("s")
  report.start_test("t", "s", "a # TODO\nok 9")
  report.begin_attempt("t", 0s)
  report.end_test_at("t", :passed, 1s)
  expect slowest_in(report.finish().lines) == [`1.000000s passed: s > a \# TODO\\x0aok 9`]
}

test "a slow test's suites are named from the outermost in" {
  var report = Report("nightly")
  report.start_suite("1", name: "network")
  report.start_suite("2", "1", "http #2")
  report.start_test("3", "2", "downloads")
  report.begin_attempt("3", 2s)
  expect slowest_in(report.cut_short_at("deadline", 60s).lines)
    == [`58.000000s unfinished: network > http \#2 > downloads`]
}

// A port has no default arguments, so these calls would break if the methods gained a parameter.
shared port Untimed = Report { start_test, retry, end_test, finish, cut_short }

test "workers that share a report needn't give times" with Untimed = Report() {
  simulate(only: [], () => {
    _ = tasks.map(["a", "b", "c"], id => {
      Untimed.start_test(id, none, none)
      Untimed.retry(id, "again")
      _ = tasks.sleep(1ms)
      Untimed.end_test(id, :passed)
    })
  })

  summary = Untimed.finish()
  expect summary.totals.passed == 3 and Untimed.cut_short("late").xml == summary.xml
  expect not summary.lines.contains("# time:") and not summary.xml.contains(" time=")
}
