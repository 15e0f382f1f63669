# testreport
This Stet package writes the reports for a test runner. Tests that run in parallel finish in any order, and a run can be stopped halfway. Your runner tells the package what happens as it happens, and gets two reports that are well nested and count each test once:

- **The line report** is for a terminal or a log, and comes out while the tests run. It's in [TAP](https://testanything.org), a plain text format with an `ok` or `not ok` line for each test, which both people and tools such as Perl's `prove` can read.
- **The XML** comes at the end. It's JUnit XML, which CI services read to show a page of results.

If the run is cut short, the package closes every open suite and marks the tests that never finished. It does no input or output itself, so it needs no grants.

## A first report
Make a project, and add the package to it:

```sh
stet new runner tool empty
cd runner
stet add PATH_TO_THIS_FOLDER acme/testreport
```

Put this in src/main.stet. It reports a run in which one test passes on a retry, and the other is interrupted.

```stet example
import acme/testreport { Report }
import io
import tasks

fn main() -> u8 {
  var report = Report("nightly")
  report.start_suite("math")
  report.start_test("math/1", parent: "math", name: "adds")
  report.start_test("math/2", parent: "math", name: "divides")

  report.add_output("math/2", "ok 1 - not a result\n")
  report.retry("math/2", "timed out")
  report.end_test("math/2", :passed)
  Stdout.write(report.take_lines())  // Do this after any event. For workers, see Printing.

  summary = report.cut_short("interrupted")  // A run that got to its end calls `finish()`.
  Stdout.write(summary.lines)

  // This saves it even in a canceled task, however long ago its deadline passed.
  tasks.uncanceled(forever, () => io.save("report.xml", summary.xml))
  if summary.status is :passed { 0 } else { 1 }
}
```

The example saves a file, so its project has to allow that. In package.stet, add this line under `limits src/main.stet`, or run `stet needs --fix`:

```limits grant
  may edit report.xml
```

Build it with `stet build -o tmp/runner`, and run `tmp/runner`. It prints the line report, and exits with 1 because the run didn't pass:

```text example-lines
TAP version 13
# Subtest: math
    ok 1 - divides
    # output: ok 1 - not a result
    # attempt 1 failed: timed out
    not ok 2 - adds # unfinished
    # unfinished: interrupted
    1..2
not ok 1 - math # unfinished
# totals: 2 tests: 1 passed, 0 failed, 0 skipped, 1 unfinished
Bail out! interrupted
1..1
# totals: 2 tests: 1 passed, 0 failed, 0 skipped, 1 unfinished
```

It also saves this as report.xml:

```xml example-xml
<?xml version="1.0" encoding="UTF-8"?>
<testsuites name="nightly" tests="2" failures="0" errors="1" skipped="0">
  <testsuite name="nightly" tests="2" failures="0" errors="1" skipped="0">
    <properties><property name="unfinished" value="interrupted"/></properties>
    <testsuite name="math" tests="2" failures="0" errors="1" skipped="0">
      <properties><property name="unfinished" value="interrupted"/></properties>
      <testcase name="adds" classname="nightly.math">
        <error type="unfinished" message="interrupted">interrupted</error>
      </testcase>
      <testcase name="divides" classname="nightly.math">
        <flakyFailure message="timed out"><stackTrace>timed out</stackTrace></flakyFailure>
      </testcase>
    </testsuite>
  </testsuite>
</testsuites>
```

## Printing
Print the lines as you take them. If workers share a report, **take and print the lines in one `atomic` block,** which is right on any number of cores:

```stet printing
// List the calls that your runner makes. Through a port, you have to give all of their arguments.
locked port Reporter = Report {
  start_suite,
  start_test,
  end_test,
  end_suite,
  cut_suite_short,
  take_lines,
  finish,
}

// Each worker calls this after an outcome, or as often as it likes.
fn print_ready_lines() {
  atomic Reporter { Stdout.write(Reporter.take_lines()) }
}
```

Start the workers inside `with Reporter = Report("nightly") { … }`. Without `atomic`, another core can print between the two calls, and a result then lands in the wrong suite.

Print by a call that can't be canceled, such as `Stdout.write` or `Console.print`. The lines are only handed out once, and after a deadline or Ctrl-C, `io.write_stdout` would drop them.

demo/main.stet shows parallel workers that share a report, print in this way, give times and run into a deadline. Build it with `stet build demo/main.stet -o tmp/demo`, and run `tmp/demo`.

## The calls
| Call | What it does |
|-|-|
| `start_suite(id, parent, name)`, `start_test(id, parent, name)` | Starts one inside the suite whose id is `parent`, or at the top if that's left out. You choose the ids, which are unique within a run. The name defaults to the id, and needn't be unique. |
| `add_output(id, bytes)` | Adds to a test's or a suite's captured output. It can be any bytes, cut anywhere. |
| `begin_attempt(id, now)` | Says when a test's current attempt begins. Call it again after each retry. It's refused as `:already_begun` if that attempt has begun. |
| `retry(id, reason)` | Records a failed attempt at a test that will run again. Call it in place of `end_test`. |
| `end_test(id, outcome)` | Gives the final outcome: `:passed`, `:failed(why)`, `:skipped(why)`, or `:unfinished(why)`, as when its worker died. |
| `end_suite(id)` | Says that nothing more will start in the suite. It closes once its members have ended too. |
| `cut_suite_short(id, reason)` | Closes a suite whose worker died, and each suite in it, while the run goes on. Each test in them that hasn't ended is ended as `:unfinished(reason)`. It's accepted until the suite closes, even after `end_suite`. |
| `take_lines()` | Returns the lines that have become ready since the last call. Print them as [Printing](#printing) shows. |
| `finish()`, `cut_short(reason)` | Ends the run, and returns the remaining `lines`, the `xml`, the `totals` and the run's `status`. If anything hasn't ended, `finish` cuts the run short too. |
| `retry_at(id, reason, now)`, `end_test_at(id, outcome, now)`, `cut_suite_short_at(id, reason, now)`, `finish_at(now)`, `cut_short_at(reason, now)` | Each does the same as the call without `_at`, and gives its time. That may be `none`. |

### Everyday advice
- **Start each test when you queue it.** The report only knows of tests that were started, so only those can be marked as unfinished. Starting a test doesn't begin its time, and a running test holds nothing back.
- **Take your exit code from `summary.status`.** If a run is cut short between tests, Perl's `prove` exits with 255 but may still print "Result: PASS".
- **An event that doesn't fit fails with `Refused`,** as a second outcome or an unknown id does. It changes nothing, and the report can carry on.
- **Totals count tests,** and never suites or attempts. A test that passes on a retry counts as passed. One that fails or is unfinished fails its suites and the run, but doesn't cut the run short.
- **Some lines come late.** Once the report has entered a suite, results from outside it wait until it closes. It only enters a suite that has something to show.

## Times
The package reads no clock, so you supply every time. It's a `Duration` since a zero of your own choosing, and may be negative. Here the times come from the monotonic clock, which never goes backward, and the zero is the start of the run:

```stet timed-example
import acme/testreport { Report }
import tasks

fn main() {
  zero = Clock.monotonic()
  var report = Report("nightly")
  for id in ["adds", "downloads", "uploads"] { report.start_test(id) }  // They're only queued.

  report.begin_attempt("adds", Clock.monotonic() - zero)
  _ = tasks.sleep(250ms)
  report.end_test_at("adds", :passed, Clock.monotonic() - zero)

  report.begin_attempt("downloads", Clock.monotonic() - zero)
  _ = tasks.sleep(3s)  // This one hangs until the deadline.
  Stdout.write(report.cut_short_at("deadline", Clock.monotonic() - zero).lines)
}
```

It prints this, with slightly different times on each run. The test that hung has a time, and the one that never ran has none.

```text timed-lines
TAP version 13
ok 1 - adds
# time: 0.250000s
not ok 2 - downloads # unfinished
# time: 3.000000s
# unfinished: deadline
not ok 3 - uploads # unfinished
# unfinished: deadline
Bail out! deadline
1..3
# time: 3.250000s
# slowest: 3.000000s unfinished: downloads
# slowest: 0.250000s passed: adds
# totals: 3 tests: 1 passed, 0 failed, 0 skipped, 2 unfinished
```

The `# slowest:` lines name up to five tests, each after its suites, as in `network > http > downloads`. A tie goes to the test that was started first. In the XML, `<testcase>`, `<testsuite>` and `<testsuites>` get a last attribute such as `time="0.250000"`.

- **An attempt's time** runs from its beginning to its retry or outcome. If it's still running when its suite is cut short, or at the run's first ending, it ends then. It has no time if it never began, or if its end was given none. If it ends before it began, it takes 0.
- **A test's time** is the sum of its attempts' times, whatever its outcome. Waiting in a queue or between attempts doesn't count.
- **A suite's time is the work done in it,** which is the sum of the times of all tests inside it. For parallel tests, that can be more than the time that passed. So can the run's.
- **Where there's nothing to add up, no time is shown,** which differs from 0. A time that would be over 1,000,000,000 seconds is exactly that.

## Rarer cases
**A suite that was cut short never passes,** even if its worker died in set-up or after its last test. If that cut ended a test in it, at any depth, the test gives the reason, and the suite is a plain `not ok`. Otherwise its line is `not ok 1 - db # unfinished`, with the reason in a comment and in the XML's `unfinished` property, even if one of its tests had already failed. The suites around it fail, and so does the run, with no `Bail out!`.

**A CI page may show one more test than you ran.** If the run or a suite was cut short, and no test in the whole run failed or was unfinished, the XML would look green. So it gets a *marker*, which is a test case named `the run was cut short` or `a suite was cut short`. The marker has the report's name as its `classname`, an `<error type="unfinished">` with the reason, and no time. It's in a second `<testsuite>`, named `cut short`, after the run's own. The counts on `<testsuites>` include it, but the run's own suite, `summary.totals` and the line report don't.

**Tests with the same name get numbers in the XML.** Of those that would have the same `classname` and `name`, the first keeps its name, and later ones get a number, as in `adds (2)`. The line report has the names as you gave them.

**A TAP reader has to know the escape `\#`,** which is TAP 14's way to write a `#` in a name. Perl's parser does. To one that doesn't, a failed test named `x # TODO` looks excused.

**A large run needs memory,** since each test's name and outcome are kept for the XML. Its output is dropped once it's printed, unless the test failed or didn't finish. A million tests, nearly all held back, took 1 to 2 s and about 460 MB, or 490 MB with times.

**If your program has claims of its own,** Stet proves the package's again, which takes a minute or two the first time. Your own `must not panic` can't rely on the package's proofs, so write `must only panic explicitly`. For the same reason, `stet add` lists some panics, guards and loops that those proofs rule out.

## What's proved
These hold for any events, in any order, wherever the run stops. `stet prove --list-claims` gives the exact claims.

- **Counts.** Each test that was started is counted once, under its own outcome. A suite's totals are the sum of its members'.
- **Statuses.** A test only passes if you end it with `:passed`, and whatever is left when the run ends is unfinished. A run or a suite that's cut short never passes. One that gets to its end fails just when something in it failed or was unfinished.
- **A suite's cut** ends each running test in the suite as unfinished, closes each suite in it, and leaves its reason on the suite or a test in it. Every other test, and every closed suite, keeps its status and time.
- **Refusals.** An event is refused just when it doesn't fit the earlier ones, and then it changes nothing.
- **Times** add up exactly as [Times](#times) says, and the slowest tests are the right ones.
- **The line report** has one result line for each test and suite, inside its own suite, with the right number, status, time and totals. It says `Bail out!` just when the run was cut short. A result is only held back while the report is in a suite that the result isn't in. No name, reason or output can put a line feed or a carriage return inside a line, or add or hide a result's directive, such as `# SKIP`.
- **The XML** has each test and suite once, inside its own suite, with the right status for a test, the right counts for a suite, and the same times as the line report. No two test cases have the same `classname` and `name`, and a run that didn't pass has one with a failure or an error. No name, reason or output can put a bare `<`, `>` or `"` in it.
- **No call of a `Report` panics or loops forever,** unless memory runs out.

## What's only tested
- The tests check that both reports show the right names, reasons, retries and output, and all of them. That includes a cut's reason, and the marker's name and reason.
- They check the order of results and comments, that a suite is only entered when it has something to show, and which reason a refusal gives.
- The XML's proofs stop at its tags and attributes. How those are spelled is tested, and so are each `classname`, `message` and `unfinished` property, and which test case gets which number.
- The rest of the escaping is tested: Unicode's line breaks, invalid UTF-8, `&` and control characters in the XML, and `#` in `# Subtest:` and `Bail out!` lines.
- So are speed and memory, that times change nothing else in either report, and that the advice under [Printing](#printing) keeps the lines in order.

`stet prove` checks the proofs, and `stet test --scripts` runs the tests:

| Where | What it does |
|-|-|
| tests/ | Each topic has a file, and model.tests compares generated runs with a plain model. |
| test/readers.py | Python's XML parser and Perl's TAP parser read the reports of hostile runs. |
| test/large_runs.py, million.py, many_cuts.py | They try large and deep runs, of up to a million tests. |
| test/readme.py, workers.py | They run this page's examples, and its advice on printing. |
| test/release.py | It releases programs that import the package. |
| slow/release_with_proofs.py | It releases importers that have claims. Run it by hand after you change a proof. |
