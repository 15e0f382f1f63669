// Runs some pretend tests in parallel, and prints the report as it becomes ready. One test hangs,
// so the run is cut short at its deadline.
import tasks
import testreport { Outcome, Report }

// The workers share one report through this port. It's locked, so they may be on any cores.
locked port Reporter = Report {
  start_suite,
  start_test,
  add_output,
  begin_attempt,
  retry_at,
  end_test_at,
  end_suite,
  take_lines,
  finish_at,
  cut_short_at,
}

// A test takes this long for each attempt, and has these outcomes in turn.
data PretendTest { name: Text, takes: Duration, attempts: List<Outcome> }
data PretendSuite { name: Text, tests: List<PretendTest> }

const suites: List<PretendSuite> = [
  PretendSuite {
    name: "math",
    tests: [
      PretendTest { name: "divides", takes: 300ms, attempts: [:failed("expected 2, got 3")] },
      PretendTest { name: "adds", takes: 50ms, attempts: [:passed] },
    ],
  },
  PretendSuite {
    name: "network",
    tests: [
      PretendTest { name: "connects", takes: 100ms, attempts: [:failed("refused"), :passed] },
      PretendTest { name: "downloads", takes: 1h, attempts: [:passed] },
    ],
  },
]

// Every worker counts from the same zero, which is when the run started.
fn since(zero: MonotonicTime) -> Duration { Clock.monotonic() - zero }

fn run_test(suite: Str, test: PretendTest, zero: MonotonicTime) {
  id = "{suite}/{test.name}"
  Reporter.start_test(id, suite, test.name)
  for at, outcome in test.attempts {
    Reporter.begin_attempt(id, since(zero))
    Reporter.add_output(id, "ok so far\n")
    if tasks.sleep(test.takes) is not :woke { return }
    if outcome is :failed(reason) and at + 1 < test.attempts.size {
      Reporter.retry_at(id, reason, since(zero))
    } else {
      Reporter.end_test_at(id, outcome, since(zero))
    }
  }
}

fn run_suite(suite: PretendSuite, zero: MonotonicTime) {
  Reporter.start_suite(suite.name, none, none)
  _ = tasks.map(suite.tests, test => {
    run_test(suite.name, test, zero)
    print_ready_lines()
  })

  // After an interruption the suite may have had more to run, so it's left open.
  if not tasks.is_canceled() { Reporter.end_suite(suite.name) }
  print_ready_lines()
}

// Without `atomic`, a worker on another core could print later lines before these.
fn print_ready_lines() {
  atomic Reporter { print_lines(Reporter.take_lines()) }
}

fn print_lines(text: Str) {
  for line in text.lines() { Console.print(line) }
}

fn main() -> u8 {
  zero = Clock.monotonic()
  summary = with Reporter = Report("demo") {
    match tasks.within(500ms, () => { _ = tasks.map(suites, suite => run_suite(suite, zero)) }) {
      :whole(_) => Reporter.finish_at(since(zero))
      :cut_short(_) => Reporter.cut_short_at("the deadline passed", since(zero))
    }
  }

  print_lines(summary.lines + summary.xml)
  if summary.status is :passed { 0 } else { 1 }
}
