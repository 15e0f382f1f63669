// Cutting one suite short, while the rest of the run goes on.
import tasks
import testreport { Refused, Report, Totals }
import ./read_xml { cases_in, mark_on, times_in_xml }

fn run_with_db() -> Report {
  var report = Report("nightly")
  report.start_suite("db")
  for id in ["reads", "writes", "locks"] { report.start_test(id, "db") }
  report.begin_attempt("reads", 0s)
  report.end_test_at("reads", :passed, 1s)
  report.begin_attempt("writes", 1s)
  report.add_output("writes", "row 7")
  report
}

fn run_with_db_cut_short() -> Report {
  var report = run_with_db()
  report.cut_suite_short_at("db", "worker died", 5s)
  report
}

test "a suite that's cut short closes at once, and fails the run without cutting it short" {
  var report = run_with_db_cut_short()
  expect report.take_lines() == """
    TAP version 13
    # Subtest: db
        ok 1 - reads
        # time: 1.000000s
        not ok 2 - writes # unfinished
        # time: 4.000000s
        # output: row 7
        # unfinished: worker died
        not ok 3 - locks # unfinished
        # unfinished: worker died
        1..3
    not ok 1 - db
    # time: 5.000000s
    # totals: 3 tests: 1 passed, 0 failed, 0 skipped, 2 unfinished

    """

  summary = report.finish()
  expect summary.status == :failed and not summary.lines.contains("Bail out!")
  expect summary.xml == """
    <?xml version="1.0" encoding="UTF-8"?>
    <testsuites name="nightly" tests="3" failures="0" errors="2" skipped="0" time="5.000000">
      <testsuite name="nightly" tests="3" failures="0" errors="2" skipped="0" time="5.000000">
        <testsuite name="db" tests="3" failures="0" errors="2" skipped="0" time="5.000000">
          <testcase name="reads" classname="nightly.db" time="1.000000"/>
          <testcase name="writes" classname="nightly.db" time="4.000000">
            <error type="unfinished" message="worker died">worker died</error>
            <system-out>row 7</system-out>
          </testcase>
          <testcase name="locks" classname="nightly.db">
            <error type="unfinished" message="worker died">worker died</error>
          </testcase>
        </testsuite>
      </testsuite>
    </testsuites>

    """
}

test "if a suite is cut short with no time, its running attempts have none" {
  var report = run_with_db()
  report.cut_suite_short("db", "worker died")
  summary = report.finish_at(60s)
  expect summary.lines.contains("\n    not ok 2 - writes # unfinished\n    # output: row 7\n")
  expect summary.lines.contains("\nnot ok 1 - db\n# time: 1.000000s\n")
  expect summary.xml.contains(`<testcase name="writes" classname="nightly.db">`)
  expect summary.xml.contains(`"db" tests="3" failures="0" errors="2" skipped="0" time="1.000000">`)
}

test "cutting a suite short gives the same reports as ending its tests by hand" {
  var by_hand = run_with_db(), cut = run_with_db_cut_short()
  for id in ["writes", "locks"] { by_hand.end_test_at(id, :unfinished("worker died"), 5s) }
  by_hand.end_suite("db")
  expect cut.finish() == by_hand.finish()
}

test "cutting a suite short lets out what it was holding back" {
  var report = Report("nightly")
  for id in ["db", "web"] { report.start_suite(id) }
  for (id, parent) in [("a", "db"), ("b", "db"), ("c", "web")] { report.start_test(id, parent) }
  for id in ["a", "c"] { report.end_test(id, :passed) }
  report.end_suite("web")
  expect report.take_lines() == "TAP version 13\n# Subtest: db\n    ok 1 - a\n"

  report.cut_suite_short("db", "killed")
  expect report.take_lines() == """
        not ok 2 - b # unfinished
        # unfinished: killed
        1..2
    not ok 1 - db
    # totals: 2 tests: 1 passed, 0 failed, 0 skipped, 1 unfinished
    # Subtest: web
        ok 1 - c
        1..1
    ok 2 - web
    # totals: 1 test: 1 passed, 0 failed, 0 skipped, 0 unfinished

    """
}

// The suite `all` has been ended, and is waiting for `inner` and `y`.
fn nested_run() -> Report {
  var report = Report("nightly")
  report.start_suite("all")
  for id in ["done", "inner"] { report.start_suite(id, "all") }
  for (id, parent) in [("y", "all"), ("w", "done"), ("x", "inner")] {
    report.start_test(id, parent)
  }

  report.end_test("w", :passed)
  report.end_suite("done")
  report.retry("x", "timed out")
  report.end_suite("all")
  report
}

test "a suite that's waiting for its members can be cut short, at any depth" {
  var report = nested_run()
  report.cut_suite_short("all", "killed")
  expect report.take_lines() == """
    TAP version 13
    # Subtest: all
        # Subtest: done
            ok 1 - w
            1..1
        ok 1 - done
        # totals: 1 test: 1 passed, 0 failed, 0 skipped, 0 unfinished
        # Subtest: inner
            not ok 1 - x # unfinished
            # attempt 1 failed: timed out
            # unfinished: killed
            1..1
        not ok 2 - inner
        # totals: 1 test: 0 passed, 0 failed, 0 skipped, 1 unfinished
        not ok 3 - y # unfinished
        # unfinished: killed
        1..3
    not ok 1 - all
    # totals: 3 tests: 1 passed, 0 failed, 0 skipped, 2 unfinished

    """
}

test "cutting an inner suite short leaves the tests around it running" {
  var report = nested_run()
  report.cut_suite_short("inner", "killed")
  expect report.take_lines().ends_with(
    "\n    not ok 2 - inner\n    # totals: 1 test: 0 passed, 0 failed, 0 skipped, 1 unfinished\n"
  )

  report.end_test("y", :passed)
  expect report.take_lines() == """
        ok 3 - y
        1..3
    not ok 1 - all
    # totals: 3 tests: 2 passed, 0 failed, 0 skipped, 1 unfinished

    """
}

test "what a dead worker still sends is refused, and so is a cut that doesn't fit" {
  var report = run_with_db_cut_short(), undisturbed = run_with_db_cut_short()
  expect report.end_test("writes", :passed) fails Refused { id: "writes", reason: :already_ended }
  expect report.add_output("writes", "x") fails Refused { id: "writes", reason: :already_ended }
  expect report.add_output("db", "x") fails Refused { id: "db", reason: :already_ended }
  expect report.begin_attempt("locks", 6s) fails Refused { id: "locks", reason: :already_ended }
  expect report.start_test("new", "db") fails Refused { id: "db", reason: :already_ended }
  expect report.end_suite("db") fails Refused { id: "db", reason: :already_ended }
  expect report.cut_suite_short("db", "x") fails Refused { id: "db", reason: :already_ended }
  expect report.cut_suite_short("reads", "x") fails Refused { id: "reads", reason: :not_a_suite }
  expect report.cut_suite_short("nobody", "x") fails Refused { id: "nobody", reason: :unknown_id }
  expect report.finish() == undisturbed.finish()
  for id in ["db", "reads", "nobody"] {
    expect report.cut_suite_short(id, "x") fails Refused { reason: :run_is_over, .. }
  }
}

test "a suite that was cut short keeps its reason and times when the run is cut short" {
  var report = run_with_db_cut_short()
  report.start_test("late")
  report.begin_attempt("late", 10s)
  summary = report.cut_short_at("deadline", 60s)
  expect summary.status == :unfinished
  expect summary.lines.contains("writes # unfinished\n    # time: 4.000000s\n")
  expect summary.lines.contains("# output: row 7\n    # unfinished: worker died\n")
  expect summary.lines.contains("late # unfinished\n# time: 50.000000s\n# unfinished: deadline\n")
  expect summary.lines.contains("\nBail out! deadline\n1..2\n# time: 55.000000s\n")
  expect summary.xml.count(`message="worker died"`) == 2
  expect summary.xml.count(`message="deadline"`) == 1
}

test "an open suite doesn't pass when the one around it is cut short, even if all its tests did" {
  var report = Report("nightly")
  report.start_suite("db")
  report.start_suite("inner", "db")
  for (id, parent) in [("a", "inner"), ("b", "db")] { report.start_test(id, parent) }
  report.end_test("a", :passed)
  report.cut_suite_short("db", "killed")
  summary = report.finish()
  expect summary.lines.contains("\n    not ok 1 - inner # unfinished\n    # unfinished: killed\n")
  expect summary.lines.contains("\nnot ok 1 - db\n") and summary.xml.count("<testcase ") == 2
}

test "a suite whose worker died after a test went wrong says so" {
  var report = Report("nightly")
  report.start_suite("db")
  report.start_test("a", "db")
  report.end_test("a", :failed("no"))
  report.cut_suite_short("db", "segfault")
  summary = report.finish()
  expect summary.status == :failed
  expect summary.lines == """
    TAP version 13
    # Subtest: db
        not ok 1 - a
        # failed: no
        1..1
    not ok 1 - db # unfinished
    # unfinished: segfault
    # totals: 1 test: 0 passed, 1 failed, 0 skipped, 0 unfinished
    1..1
    # totals: 1 test: 0 passed, 1 failed, 0 skipped, 0 unfinished

    """

  expect summary.xml == """
    <?xml version="1.0" encoding="UTF-8"?>
    <testsuites name="nightly" tests="1" failures="1" errors="0" skipped="0">
      <testsuite name="nightly" tests="1" failures="1" errors="0" skipped="0">
        <testsuite name="db" tests="1" failures="1" errors="0" skipped="0">
          <properties><property name="unfinished" value="segfault"/></properties>
          <testcase name="a" classname="nightly.db">
            <failure message="no">no</failure>
          </testcase>
        </testsuite>
      </testsuite>
    </testsuites>

    """
}

test "a test that was already unfinished keeps its reason, and its suite gives the cut's" {
  var report = Report("nightly")
  report.start_suite("db")
  report.start_test("a", "db")
  report.end_test("a", :unfinished("hung"))
  report.cut_suite_short("db", "segfault")
  summary = report.finish()
  expect summary.lines.contains("\n    not ok 1 - a # unfinished\n    # unfinished: hung\n")
  expect summary.lines.contains("\nnot ok 1 - db # unfinished\n# unfinished: segfault\n")
  expect mark_on(summary.xml, "db") == "segfault"
  expect summary.xml.contains(`message="hung"`) and summary.xml.count("<testcase ") == 1
}

test "a cut marks each open suite in which it ended no test" {
  var report = Report("nightly")
  report.start_suite("all")
  report.start_suite("inner", "all")
  for (id, parent) in [("y", "all"), ("x", "inner")] { report.start_test(id, parent) }
  report.end_test("x", :failed("no"))
  is_inner_open = each(true, false)
  if not is_inner_open { report.end_suite("inner") }
  report.cut_suite_short("all", "killed")
  summary = report.finish()
  mark = if is_inner_open { " # unfinished\n    # unfinished: killed" } else { "" }
  expect summary.lines.contains("\n    not ok 1 - inner{mark}\n    # totals: ")
  expect mark_on(summary.xml, "inner") == if is_inner_open { "killed" } else { none }
  expect summary.lines.contains("\n    not ok 2 - y # unfinished\n    # unfinished: killed\n")
  expect summary.lines.contains("\nnot ok 1 - all\n# totals: ")
  expect mark_on(summary.xml, "all") is none
}

test "a test that an earlier cut ended doesn't stand for a later one" {
  var report = Report("nightly")
  report.start_suite("all")
  report.start_suite("inner", "all")
  report.start_test("x", "inner")
  report.cut_suite_short("inner", "killed")
  report.cut_suite_short("all", "host lost")
  summary = report.finish()
  expect summary.lines.contains("not ok 1 - x # unfinished\n        # unfinished: killed\n")
  expect summary.lines.contains("\n    not ok 1 - inner\n    # totals: ")
  expect summary.lines.contains("\nnot ok 1 - all # unfinished\n# unfinished: host lost\n")
  expect mark_on(summary.xml, "inner") is none and mark_on(summary.xml, "all") == "host lost"
  expect "{summary.totals}" == "1 test: 0 passed, 0 failed, 0 skipped, 1 unfinished"
}

test "a suite that's cut short with an empty reason is still marked" {
  var report = Report("nightly")
  report.start_suite("db")
  report.cut_suite_short("db", "")
  summary = report.finish()
  expect summary.lines.contains("\nnot ok 1 - db # unfinished\n# totals: ")
  expect summary.status == :failed and mark_on(summary.xml, "db") == ""
  expect cases_in(summary.xml) == ["nightly: a suite was cut short"]
  expect summary.xml.contains(`<error type="unfinished" message=""></error>`)
}

test "tests with one name each keep their own time when their suite is cut short" {
  var report = Report("nightly")
  report.start_suite("db")
  for id in ["first", "second"] { report.start_test(id, "db", "row") }
  report.begin_attempt("first", 1s)
  report.begin_attempt("second", 0s)
  report.cut_suite_short_at("db", "killed", 3s)
  summary = report.finish()
  expect times_in_xml(summary.xml)[2..]
    == ["testsuite db 5.000000", "testcase row 2.000000", "testcase row (2) 3.000000"]
  expect summary.lines.contains(
    "\n# slowest: 3.000000s unfinished: db > row\n# slowest: 2.000000s unfinished: db > row\n"
  )
}

test "a retried test that's cut short with no time keeps its earlier attempt's time and output" {
  var report = Report("nightly")
  report.start_suite("db")
  report.start_test("a", "db")
  report.begin_attempt("a", 0s)
  report.add_output("a", "one")
  report.retry_at("a", "reset", 2s)
  report.begin_attempt("a", 3s)
  report.add_output("a", "two")
  report.cut_suite_short("db", "killed")
  summary = report.finish_at(9s)
  expect summary.lines.lines()[2..9].map(line => line.trim()) == [
    "not ok 1 - a # unfinished",
    "# time: 2.000000s",
    "# output: one",
    "# attempt 1 failed: reset",
    "# output: two",
    "# unfinished: killed",
    "1..1",
  ]

  expect summary.xml.lines()[4..9].map(line => line.trim()) == [
    `<testcase name="a" classname="nightly.db" time="2.000000">`,
    `<error type="unfinished" message="killed">killed</error>`,
    `<rerunFailure message="reset"><stackTrace>reset</stackTrace>`
      + "<system-out>one</system-out></rerunFailure>",
    "<system-out>two</system-out>",
    "</testcase>",
  ]
}

test "each of 1,000 suites can be cut short, with all of their tests started" {
  var report = Report("nightly")
  for suite in 0..1_000 { report.start_suite("{suite}") }
  for number in 0..100_000 { report.start_test("test {number}", "{number % 1_000}") }
  for suite in 0..1_000 { report.cut_suite_short("{suite}", "killed") }
  summary = report.finish()
  expect "{summary.totals}" == "100000 tests: 0 passed, 0 failed, 0 skipped, 100000 unfinished"
  expect summary.status == :failed
}

shared port Shared = Report { end_test, cut_suite_short, cut_suite_short_at, finish }

test "a cut can race with the workers that share a report" {
  simulate(only: [], () => {
    var report = Report("nightly")
    for suite in ["db", "web"] {
      report.start_suite(suite)
      for number in 1..=3 { report.start_test("{suite}/{number}", suite) }
      report.end_suite(suite)
    }

    report.start_test("other")
    with Shared = take report {
      jobs = ["db/1", "web/1", "db", "db/2", "web", "web/2", "db", "other"]
      accepted = tasks
        .map(jobs, id => {
          _ = tasks.sleep(1ms)
          match id {
            "db" => Shared.cut_suite_short(id, "killed")
            "web" => Shared.cut_suite_short_at(id, "killed", 5s)
            else => Shared.end_test(id, :passed)
          } catch refused {
            expect refused == Refused { id, reason: :already_ended }
            return none
          }

          some(Text(id))
        })
        .filter_map(id => id)

      // Each test has its worker's outcome if that came before the cut, and is otherwise
      // unfinished.
      summary = Shared.finish()
      passed = accepted.size - 2
      expect ["db", "web", "other"].all(id => accepted.count(other => other == id) == 1)
      expect summary.status == :failed
      expect summary.totals == Totals { passed, unfinished: 7 - passed }
      for id in ["db/1", "db/2", "web/1", "web/2"] {
        expect summary.lines.contains(" - {id} # unfinished\n") != accepted.has(id)
      }
    }
  })
}
