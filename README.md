# testreport
A Stet package that turns interleaved events from parallel tests into a nested report. It streams [TAP](https://testanything.org) with subtests as results become ready, and gives a JUnit XML summary at the end. If the run is cut short, it closes every open suite and marks the tests that never finished. It does no input or output, so it needs no grants.

Add it with `stet add PATH_TO_THIS_FOLDER acme/testreport`, and then:

```stet example
import acme/testreport { Report }
import io
import tasks

fn main() -> u8 {
  var report = Report("nightly")
  report.start_suite("math")
  report.start_test("math/1", parent: "math", name: "adds")
  report.start_test("math/2", parent: "math", name: "divides")

  report.add_output("math/2", "ok 1 - not a result\n")
  report.retry("math/2", "timed out")
  report.end_test("math/2", :passed)
  Stdout.write(report.take_lines())  // Do this after any event. For workers, see Printing.

  summary = report.cut_short("interrupted")  // A run that got to its end calls `finish()`.
  Stdout.write(summary.lines)

  // This saves it even in a canceled task, however long ago its deadline passed.
  tasks.uncanceled(forever, () => io.save("report.xml", summary.xml))
  if summary.status is :passed { 0 } else { 1 }
}
```

The example saves a file, so its own project has to allow that. In package.stet, add this line under `limits src/main.stet`, or run `stet needs --fix`:

```limits grant
  may edit report.xml
```

It prints:

```text example-lines
TAP version 13
# Subtest: math
    ok 1 - divides
    # output: ok 1 - not a result
    # attempt 1 failed: timed out
    not ok 2 - adds # unfinished
    # unfinished: interrupted
    1..2
not ok 1 - math # unfinished
# totals: 2 tests: 1 passed, 0 failed, 0 skipped, 1 unfinished
Bail out! interrupted
1..1
# totals: 2 tests: 1 passed, 0 failed, 0 skipped, 1 unfinished
```

## Printing
Print the lines as you take them. If workers share a report, **take and print the lines in one `atomic` block,** which is right on any number of cores:

```stet printing
// List the calls that your runner makes. Through a port, you have to give all of their arguments.
locked port Reporter = Report {
  start_suite,
  start_test,
  end_test,
  end_suite,
  cut_suite_short,
  take_lines,
  finish,
}

// Each worker calls this after an outcome, or as often as it likes.
fn print_ready_lines() {
  atomic Reporter { Stdout.write(Reporter.take_lines()) }
}
```

Start the workers inside `with Reporter = Report("nightly") { … }`. Without `atomic`, another core can print between the two calls, and a result then lands in the wrong suite.

Print by a call that can't be canceled, such as `Stdout.write` or `Console.print`. The lines are only handed out once, and after a deadline or Ctrl-C, `io.write_stdout` would drop them.

demo/main.stet shows parallel workers that share a report, print in this way, give times and run into a deadline. Build it with `stet build demo/main.stet -o tmp/demo`, and run `tmp/demo`.

## Times
The package reads no clock, so you supply every time. It's a `Duration` since a zero of your own choosing, and may be negative. Here the times come from the monotonic clock, which never goes backward, and the zero is the start of the run:

```stet timed-example
import acme/testreport { Report }
import tasks

fn main() {
  zero = Clock.monotonic()
  var report = Report("nightly")
  for id in ["adds", "downloads", "uploads"] { report.start_test(id) }  // They're only queued.

  report.begin_attempt("adds", Clock.monotonic() - zero)
  _ = tasks.sleep(250ms)
  report.end_test_at("adds", :passed, Clock.monotonic() - zero)

  report.begin_attempt("downloads", Clock.monotonic() - zero)
  _ = tasks.sleep(3s)  // This one hangs until the deadline.
  Stdout.write(report.cut_short_at("deadline", Clock.monotonic() - zero).lines)
}
```

It prints this, with slightly different times on each run. The test that hung has a time, and the one that never ran has none.

```text timed-lines
TAP version 13
ok 1 - adds
# time: 0.250000s
not ok 2 - downloads # unfinished
# time: 3.000000s
# unfinished: deadline
not ok 3 - uploads # unfinished
# unfinished: deadline
Bail out! deadline
1..3
# time: 3.250000s
# slowest: 3.000000s unfinished: downloads
# slowest: 0.250000s passed: adds
# totals: 3 tests: 1 passed, 0 failed, 0 skipped, 2 unfinished
```

The `# slowest:` lines name up to five tests, each after its suites, as in `network > http > downloads`. In the XML, `<testcase>`, `<testsuite>` and `<testsuites>` get an attribute such as `time="0.250000"`.

- **An attempt's time** runs from its beginning to its retry or outcome. If it's still running when its suite is cut short, or at the run's first ending, it ends then. It has no time if it never began, or if its end was given none. If it ends before it began, it takes 0.
- **A test's time** is the sum of its attempts' times, whatever its outcome. Waiting in a queue or between attempts doesn't count.
- **A suite's time is the work done in it,** which is the sum of the times of all tests inside it. For parallel tests, that can be more than the time that passed. So can the run's.
- **Where there's nothing to add up, no time is shown,** which differs from 0. A time that would be over 1,000,000,000 seconds is exactly that.

## The calls
| Call | What it does |
|-|-|
| `start_suite(id, parent, name)`, `start_test(id, parent, name)` | Starts one inside the suite whose id is `parent`, or at the top if that's left out. You choose the ids, which are unique within a run. The name defaults to the id, and needn't be unique. |
| `add_output(id, bytes)` | Adds to a test's or a suite's captured output. It can be any bytes, cut anywhere. |
| `begin_attempt(id, now)` | Says when a test's current attempt begins. Call it again after each retry. It's refused as `:already_begun` if that attempt has begun. |
| `retry(id, reason)` | Records a failed attempt at a test that will run again. Call it in place of `end_test`. |
| `end_test(id, outcome)` | Gives the final outcome: `:passed`, `:failed(why)`, `:skipped(why)`, or `:unfinished(why)`, as when its worker died. |
| `end_suite(id)` | Says that nothing more will start in the suite. It closes once its members have ended too. |
| `cut_suite_short(id, reason)` | Closes a suite whose worker died, and each suite in it, while the run goes on. Each test in them that hasn't ended is ended as `:unfinished(reason)`. It's accepted until the suite closes, even after `end_suite`. |
| `take_lines()` | Returns the lines that have become ready since the last call. Print them as [Printing](#printing) shows. |
| `finish()`, `cut_short(reason)` | Ends the run, and returns the remaining `lines`, the `xml`, the `totals` and the run's `status`. If anything hasn't ended, `finish` cuts the run short too. |
| `retry_at(id, reason, now)`, `end_test_at(id, outcome, now)`, `cut_suite_short_at(id, reason, now)`, `finish_at(now)`, `cut_short_at(reason, now)` | Each does the same as the call without `_at`, and gives its time. That may be `none`. |

An event that doesn't fit, such as a second outcome or an unknown id, fails with `Refused`, and the report can carry on.

- **The report only knows of tests that were started.** To have queued tests marked as unfinished too, start them when you queue them. Starting a test doesn't begin its time. A running test holds nothing back.
- **Take your exit code from `summary.status`.** If a run is cut short between tests, Perl's `prove` exits with 255 but may still print "Result: PASS".
- **A run that was cut short never looks green in the XML.** If none of its tests failed or was unfinished, the XML gets a marker. That's a second `<testsuite>`, after the run's own, named `cut short`. Its one test case, `the run was cut short`, has the report's name as its `classname` and an `<error type="unfinished">` with the run's reason. **A CI page will then show one more test** than you ran, and so do the counts on `<testsuites>`. The run's own suite, `summary.totals` and the line report don't count it.
- **A suite that was cut short never passes,** even if its worker died in set-up or after its last test. If the cut ended a test in it, at any depth, that test gives the reason, and the suite is a plain `not ok`. Otherwise its line is `not ok 1 - db # unfinished`, with the reason in a comment and in the XML's `unfinished` property, even if one of its tests had already failed. The suites around it fail, and so does the run, with no `Bail out!`. If no test in the whole run failed or was unfinished, the XML gets the marker too, with the suite's reason, and its test case is named `a suite was cut short`.
- **No two test cases in the XML have the same `classname` and `name`.** Of tests that would, the first keeps its name, and later ones get a number, as in `adds (2)`. A number is passed over if another test has that name already. The line report has the names as you gave them.
- **A TAP reader has to know the escape `\#`,** which is TAP 14's way to write a `#` in a name. Perl's parser does. To one that doesn't, a failed test named `x # TODO` looks excused.
- **What's held back.** Once the report has entered a suite, results from outside it wait until it closes. It only enters a suite that has something to show.
- **Memory.** Each test's name and outcome are kept for the XML. Its output is dropped once it's printed, unless the test failed or didn't finish. A million tests, nearly all held back, took 1 to 2 s and about 450 MB, or 470 MB with times.

## What's proved
These hold for any events, in any order, wherever the run stops. Here a test is *complete* once it has ended, and a suite once it has closed.

**Counts and statuses**
- The summary's totals have each test that was started exactly once, under its own outcome, however often it was retried.
- Each suite's totals are the sum of its members' totals.
- A test only passes if you end it with `:passed`. Whatever wasn't complete when the run ended is unfinished.
- A suite only passes if no test or suite in it failed or was unfinished, and only fails if one did. It's only unfinished if it, a suite around it or the run was cut short.
- The summary's status is `:unfinished` if the run was cut short, or if anything hadn't ended. Otherwise it's `:failed` if a test failed or a test or a suite was unfinished, and `:passed` if not.
- Cutting a suite short ends each running test in it as unfinished, at any depth, and closes it and each open suite in it. Each of those suites fails if the cut ended a test in it, at any depth, and is otherwise unfinished.
- That cut always leaves the suite, or a test in it, newly unfinished and holding the cut's reason. That both reports then show the reason is only tested.
- That cut leaves every other test, and every complete suite, with the same status and time. No other suite closes unless you had already ended it.
- An event is refused just when it doesn't fit the earlier ones, and then it changes nothing. One that's accepted starts or ends only what it names, or what's inside the suite that it cuts short.
- No call of a `Report` panics or loops forever, unless memory runs out. (`stet add` still lists some panics, guards and loops, since it doesn't run these proofs. Nor can your own `must not panic` rely on them, so write `must only panic explicitly`.)

**Times**
- A test starts with no time. Its time only changes when an attempt ends, by a retry, an outcome, its suite being cut short or the run's first ending. If that attempt began and its end has a time, the test gains exactly what passed between them, or 0 if that's negative, up to the limit.
- Up to the limit, the time of each suite and of the run is exactly the sum of its members' times. It has none just when none of them has one.
- The slowest are the five tests with the longest times, or as many as have one, longest first. A tie goes to the test that was started first.
- No event is refused for its time.

**The line report.** These proofs go as far as the text that's returned, which has each line once and in order, however often `take_lines` is called. That the advice under Printing keeps them in order is only tested.
- By the end, each test and suite has exactly one result line, inside the suite that it was started in, with the right indentation and number. Every `# Subtest:` is closed by a plan, such as `1..3`, that counts its results.
- A result line begins with `not ok` just when the test or suite failed or didn't finish. Each `# totals:` line has the totals of its suite or of the run. The report has a `Bail out!` line just when the run was cut short.
- Each test and suite, and the run, has a `# time:` line just when it has a time, and that line shows it in seconds with six decimals. Each of the slowest tests has a `# slowest:` line with its time and status.
- After each call, a complete result is only held back if the report is partway through a suite that the result isn't in.
- Apart from those lines and the version line, there are only comments that are labeled as output, an attempt or a reason. No name, message or output can put a line feed, a carriage return or any other ASCII control character but a tab inside a line.
- No name or skip reason can put a bare `#` on a result line, or hide the line's own `# SKIP` or `# unfinished`.

**The XML.** These proofs stop at the tags and attributes that junit.stet passes to markup.stet, which turns them into text.
- Each test and suite is written exactly once, inside its own suite, and every element that's opened is closed. Each suite, and the run's own suite, has its totals as its counts. Those on `<testsuites>` count all the test cases, including any marker.
- Each test and suite, the run's own suite and `<testsuites>` have a `time` attribute just when the line report gives them a time. It's the same time, and is their last attribute. The marker and its suite have none.
- A run that failed or was cut short has a test case with a `<failure>` or an `<error>`. If none of its tests failed or was unfinished, it has exactly one marker. No other run has a marker.
- No two test cases, the marker among them, have the same `classname` and `name` once those are escaped.
- A test has a `<failure>`, a `<skipped>` or an `<error>` just when that's its status. A `<flakyFailure>` is never under a test that failed or didn't finish, and a `<rerunFailure>` is never under one that passed or was skipped.
- Only markup.stet can write to the document, and it's proved to leave no `<`, `>` or `"` in an attribute's value or an element's text.

## What's only tested
- That the report only enters a suite that has something to show, the order of results within a suite, and which reason a refusal gives.
- That the reports show the right names, reasons, retries and output, and all of them. That includes the names on `# slowest:` lines.
- That cutting a suite short gives its reason to just what it ends, writes each suite's tests in the order that they started, works through a shared port, and isn't slow in a large run.
- That times change nothing else in either report, that a `# time:` line comes before a result's other comments, and that a million tests with times don't make a run slow.
- The XML's text: how its tags and values are spelled, the `unfinished` property, the marker's name and reason, which line of a reason is its `message`, and each `classname`.
- Which test case keeps its name, which number each of the others gets, and that 200,000 tests with one name don't make a run slow.
- That a run's memory stays within a few times the size of its reports, for the shapes in tests/memory.tests.
- The rest of the escaping: Unicode's line breaks, invalid UTF-8, `&` and control characters in the XML, and `#` in `# Subtest:` and `Bail out!` lines.

tests/model.tests compares generated runs with a plain model, cuts suites short in them, looks for each cut's reason in both reports, and ends them both by `finish` and by `cut_short`. It also runs them without their times, and compares the reports. test/readers.py reads every name, reason and output of hostile runs back from both reports, and numbers their test cases by a slow, plain version of the rule. It has Python's XML parser read those runs and large and deep ones, and Perl's TAP parser read each suite of the hostile runs, whose lines have to follow TAP's grammar. It gives some of the hostile runs times, and checks those in each report against the other. test/million.py adds up the times of a million tests, and test/many_cuts.py cuts a million short in 100,000 suites. test/workers.py has 200 workers on several cores print as advised above, and demo/main.tests simulates races between the demo's. test/readme.py builds and runs both programs above in a new project, and the first again in a task that has been canceled, and 6 s after a deadline. test/release.py releases programs that import the package, one of which makes every call, each in a new project, and checks that none of them has to prove the package again. A program that has claims of its own does, which takes a minute or two the first time. slow/release_with_proofs.py releases some of those, and is run by hand.
