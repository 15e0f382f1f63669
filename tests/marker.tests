// The marker is the test case that keeps the XML from looking green when the run or a suite was cut
// short, and no test went wrong.
import testreport { Outcome, Report, Totals }
import ./read_xml { cases_in, times_in_xml }

// Most readers ignore the `unfinished` property, and only look at test cases.
test "a run that's cut short while a suite sets up has an error in its XML" {
  var report = Report("nightly")
  report.start_suite("math")
  report.start_test("adds", "math")
  report.end_test("adds", :passed)
  report.end_suite("math")
  report.start_suite("db")
  summary = report.cut_short("deadline")
  expect summary.xml == """
    <?xml version="1.0" encoding="UTF-8"?>
    <testsuites name="nightly" tests="2" failures="0" errors="1" skipped="0">
      <testsuite name="nightly" tests="1" failures="0" errors="0" skipped="0">
        <properties><property name="unfinished" value="deadline"/></properties>
        <testsuite name="math" tests="1" failures="0" errors="0" skipped="0">
          <testcase name="adds" classname="nightly.math"/>
        </testsuite>
        <testsuite name="db" tests="0" failures="0" errors="0" skipped="0">
          <properties><property name="unfinished" value="deadline"/></properties>
        </testsuite>
      </testsuite>
      <testsuite name="cut short" tests="1" failures="0" errors="1" skipped="0">
        <testcase name="the run was cut short" classname="nightly">
          <error type="unfinished" message="deadline">deadline</error>
        </testcase>
      </testsuite>
    </testsuites>

    """

  expect summary.status == :unfinished and summary.totals == Totals { passed: 1 }
  expect summary.lines == """
    TAP version 13
    # Subtest: math
        ok 1 - adds
        1..1
    ok 1 - math
    # totals: 1 test: 1 passed, 0 failed, 0 skipped, 0 unfinished
    # Subtest: db
        1..0
    not ok 2 - db # unfinished
    # totals: 0 tests: 0 passed, 0 failed, 0 skipped, 0 unfinished
    Bail out! deadline
    1..2
    # totals: 1 test: 1 passed, 0 failed, 0 skipped, 0 unfinished

    """
}

test "the marker of an empty run has the whole reason, and keeps it" {
  var report = Report("nightly")
  xml = report.cut_short("killed\nby signal 15").xml
  expect xml.contains(`<testsuites name="nightly" tests="1" failures="0" errors="1" skipped="0">`)
  expect xml.contains(`<testsuite name="nightly" tests="0" failures="0" errors="0" skipped="0">`)
  expect xml.contains(`<error type="unfinished" message="killed">` + "killed\nby signal 15</error>")
  expect report.finish().xml == xml
}

test "finishing with a suite still open gives a marker" {
  var report = Report("nightly")
  report.start_suite("db")
  report.start_test("a", "db")
  report.end_test("a", :skipped(""))
  xml = report.finish().xml
  expect xml.contains(`<testsuites name="nightly" tests="2" failures="0" errors="1" skipped="1">`)
  expect xml.contains(`<error type="unfinished" message="the run ended early">`)
}

test "a run that's cut short has no marker if a test failed or was unfinished" {
  var report = Report("nightly")
  report.start_test("a")
  if each(none, some(Outcome.failed("")), some(Outcome.unfinished(""))) is some(outcome) {
    report.end_test("a", outcome)
  }

  xml = report.cut_short("deadline").xml
  expect xml.count("<testsuite ") == 1 and xml.count("<testcase ") == 1
}

test "a run that got to its end has no marker, even if it's then cut short" {
  var report = Report("nightly")
  test_count = each(0, 1)
  if test_count == 1 {
    report.start_test("a")
    report.end_test("a", :passed)
  }

  xml = report.finish().xml
  expect xml.count("<testsuite ") == 1 and xml.count("<testcase ") == test_count
  expect report.cut_short("too late").xml == xml
}

test "a suite whose worker died between tests says why, and neither report looks green" {
  var report = Report("nightly")
  report.start_suite("all")
  report.start_suite("db", "all")
  report.start_test("reads", "db")
  report.end_test("reads", :passed)
  report.add_output("db", "connecting")
  report.end_suite("all")
  report.cut_suite_short("db", "worker died\nok 2")
  summary = report.finish()
  expect summary.status == :failed and summary.totals == Totals { passed: 1 }
  expect summary.lines == """
    TAP version 13
    # Subtest: all
        # Subtest: db
            ok 1 - reads
            1..1
        not ok 1 - db # unfinished
        # output: connecting
        # unfinished: worker died
        # unfinished: ok 2
        # totals: 1 test: 1 passed, 0 failed, 0 skipped, 0 unfinished
        1..1
    not ok 1 - all
    # totals: 1 test: 1 passed, 0 failed, 0 skipped, 0 unfinished
    1..1
    # totals: 1 test: 1 passed, 0 failed, 0 skipped, 0 unfinished

    """

  expect summary.xml == """
    <?xml version="1.0" encoding="UTF-8"?>
    <testsuites name="nightly" tests="2" failures="0" errors="1" skipped="0">
      <testsuite name="nightly" tests="1" failures="0" errors="0" skipped="0">
        <testsuite name="all" tests="1" failures="0" errors="0" skipped="0">
          <testsuite name="db" tests="1" failures="0" errors="0" skipped="0">
            <properties><property name="unfinished" value="worker died\\x0aok 2"/></properties>
            <testcase name="reads" classname="nightly.all.db"/>
            <system-out>connecting</system-out>
          </testsuite>
        </testsuite>
      </testsuite>
      <testsuite name="cut short" tests="1" failures="0" errors="1" skipped="0">
        <testcase name="a suite was cut short" classname="nightly">
          <error type="unfinished" message="worker died">worker died
    ok 2</error>
        </testcase>
      </testsuite>
    </testsuites>

    """
}

test "there's one marker, with the run's reason or else that of the first suite to start" {
  var report = Report("nightly")
  for id in ["db", "web"] { report.start_suite(id) }
  for id in ["web", "db"] { report.cut_suite_short(id, "{id} died") }
  is_run_cut_short = each(false, true)
  xml = if is_run_cut_short { report.cut_short("deadline").xml } else { report.finish().xml }
  reason = if is_run_cut_short { "deadline" } else { "db died" }
  expect xml.count("<testcase ") == 1 and xml.contains(">{reason}</error>")
  expect xml.contains(`"the run was cut short"`) == is_run_cut_short
  expect xml.contains(`value="db died"`) and xml.contains(`value="web died"`)
}

test "the marker's message passes over blank lines" {
  var report = Report("nightly")
  report.start_test("a")
  report.end_test("a", :passed)
  xml = report.cut_short("\ndeadline").xml
  expect xml.contains("<error type=\"unfinished\" message=\"deadline\">\ndeadline</error>")
}

test "the marker is numbered if a test has its name" {
  var report = Report("nightly")
  report.start_test("the run was cut short")
  report.end_test("the run was cut short", :passed)
  expect cases_in(report.cut_short("deadline").xml)
    == ["nightly: the run was cut short", "nightly: the run was cut short (2)"]
}

test "a suite's marker is numbered too, and is counted at the top" {
  var report = Report("nightly")
  report.start_test("a suite was cut short")
  report.end_test("a suite was cut short", :passed)
  report.start_suite("db")
  report.cut_suite_short("db", "killed")
  xml = report.finish().xml
  expect cases_in(xml) == ["nightly: a suite was cut short", "nightly: a suite was cut short (2)"]
  expect xml.contains(`<testcase name="a suite was cut short" classname="nightly"/>`)
  expect xml.contains(`<testsuites name="nightly" tests="2" failures="0" errors="1" skipped="0">`)
}

test "the marker passes over a number that a test was given or has as its own" {
  name = "the run was cut short"
  var report = Report("nightly")
  for at, own in [name[..], name, "{name} (3)"] {
    report.start_test("{at}", name: own)
    report.end_test("{at}", :passed)
  }

  expect cases_in(report.cut_short("deadline").xml)
    == ["", " (2)", " (3)", " (4)"].map(number => "nightly: {name}{number}")
}

test "the marker has no time, and nor has a suite in which nothing began" {
  var report = Report("nightly")
  for suite in ["db", "idle"] {
    report.start_suite(suite)
    report.start_test("{suite}/t", suite)
  }

  report.begin_attempt("db/t", 0s)
  report.end_test_at("db/t", :passed, 1us)
  report.end_test_at("idle/t", :passed, 7s)
  xml = report.cut_short_at("deadline", 10s).xml
  expect xml.contains(`<testsuite name="cut short" `)
  expect times_in_xml(xml) == [
    "testsuites nightly 0.000001",
    "testsuite nightly 0.000001",
    "testsuite db 0.000001",
    "testcase db/t 0.000001",
  ]
}
