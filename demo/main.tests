import cores
import system { FakeLog, FakeStdout }
import testreport { Totals }

test "the demo reports its hung test as unfinished, and fails" {
  var stdout = FakeStdout.new()
  code = with Console = edit stdout, Log = FakeLog.new() { main() }
  printed = stdout.out.utf8_lossy()
  expect code == 1
  expect printed.contains("\n    not ok 2 - downloads # unfinished\n    # time: 0.500000s\n")
  totals = "# totals: 4 tests: 2 passed, 1 failed, 0 skipped, 1 unfinished"
  times = """
    # time: 1.050000s
    # slowest: 0.500000s unfinished: network > downloads
    # slowest: 0.300000s failed: math > divides
    # slowest: 0.200000s passed: network > connects
    # slowest: 0.050000s passed: math > adds
    """

  expect printed.contains("\nBail out! the deadline passed\n1..2\n{times}\n{totals}\n<?xml ")
}

// FakeStdout can't be shared between cores.
locked type Screen { text: Text = "" }

Screen is Console {
  fn print(edit self, line: Str) { @text.add("{line}\n") }

  fn line(edit self, line: LogLine) { @text.add("{line}\n") }
}

test "workers that wake at the same moment give a nested report, on one core or on several" {
  is_on_one_core = each(true, false)
  flaky =
    ["a", "b"].map(name => PretendTest { name, takes: 1ms, attempts: [:failed("x"), :passed] })
  racing = ["one", "two", "three"].map(name => PretendSuite { name, tests: flaky })
  var screen = Screen {}
  with Console = edit screen, Reporter = Report() {
    zero = Clock.monotonic()
    simulate(only: [], () => {
      _ = if is_on_one_core {
        tasks.map(racing, suite => run_suite(suite, zero))
      } else {
        cores.map(racing, suite => run_suite(suite, zero))
      }
    })

    summary = Reporter.finish_at(since(zero))
    expect summary.status == :passed and summary.totals == Totals { passed: 6 }
    print_lines(summary.lines)
  }

  // Which suite or test comes first may vary, so this leaves out the names.
  results = screen.text.lines().filter(line => not line.trim().starts_with("#"))
  suite_outlines = [1, 2, 3].map(number => "    ok 1\n    ok 2\n    1..2\nok {number}\n")
  expect results.map(line => line.cut_text(" - ").0).join("\n")
    == "TAP version 13\n{suite_outlines.join("")}1..3"
}
