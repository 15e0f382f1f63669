// Runs some pretend tests in parallel, and prints the report as it becomes ready. One test hangs,
// so the run is cut short at its deadline.
import tasks
import testreport { Outcome, Report }

// The workers share one report through this port.
shared port Reporter = Report {
  start_suite,
  start_test,
  add_output,
  retry,
  end_test,
  end_suite,
  take_lines,
  finish,
  cut_short,
}

// A test takes this long for each attempt, and has these outcomes in turn.
data PretendTest { name: Text, takes: Duration, attempts: List<Outcome> }
data PretendSuite { name: Text, tests: List<PretendTest> }

const suites: List<PretendSuite> = [
  PretendSuite {
    name: "math",
    tests: [
      PretendTest { name: "divides", takes: 300ms, attempts: [:failed("expected 2, got 3")] },
      PretendTest { name: "adds", takes: 50ms, attempts: [:passed] },
    ],
  },
  PretendSuite {
    name: "network",
    tests: [
      PretendTest { name: "connects", takes: 100ms, attempts: [:failed("refused"), :passed] },
      PretendTest { name: "downloads", takes: 1h, attempts: [:passed] },
    ],
  },
]

fn run_test(suite: Str, test: PretendTest) {
  id = "{suite}/{test.name}"
  Reporter.start_test(id, suite, test.name)
  for at, outcome in test.attempts {
    Reporter.add_output(id, "ok so far\n")
    if tasks.sleep(test.takes) is not :woke { return }
    if outcome is :failed(reason) and at + 1 < test.attempts.size {
      Reporter.retry(id, reason)
    } else {
      Reporter.end_test(id, outcome)
    }
  }
}

fn run_suite(suite: PretendSuite) {
  Reporter.start_suite(suite.name, none, none)
  _ = tasks.map(suite.tests, test => {
    run_test(suite.name, test)
    print_lines(Reporter.take_lines())
  })

  // After an interruption the suite may have had more to run, so it's left open.
  if not tasks.is_canceled() { Reporter.end_suite(suite.name) }
  print_lines(Reporter.take_lines())
}

fn print_lines(text: Str) {
  for line in text.lines() { Console.print(line) }
}

fn main() -> u8 {
  summary = with Reporter = Report("demo") {
    match tasks.within(500ms, () => { _ = tasks.map(suites, suite => run_suite(suite)) }) {
      :whole(_) => Reporter.finish()
      :cut_short(_) => Reporter.cut_short("the deadline passed")
    }
  }

  print_lines(summary.lines + summary.xml)
  if summary.status is :passed { 0 } else { 1 }
}
