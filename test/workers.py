#!/usr/bin/env python3
"""Has 200 workers on several cores share a report, and print it as README.md advises."""
import subprocess

from support import readme
from support.importing import build, new_project

PROGRAM = """import acme/testreport { Report }
import cores

""" + readme.block("printing") + """
fn run_worker(suite: Str) {
  Reporter.start_suite(suite, none, none)
  for number in 1..=10 { Reporter.start_test("{suite}/{number}", suite, none) }
  for number in 1..=8 {
    Reporter.end_test("{suite}/{number}", :passed)
    print_ready_lines()
  }

  Reporter.cut_suite_short(suite, "killed")
  print_ready_lines()
}

fn main() {
  with Reporter = Report("nightly") {
    _ = cores.map(List.filled_by(200, number => "s{number}"), suite => run_worker(suite))
    Stdout.write(Reporter.finish().lines)
  }
}
"""


def suite_lines(number, suite):
    yield f"# Subtest: {suite}"
    for test in range(1, 9):
        yield f"    ok {test} - {suite}/{test}"
    for test in 9, 10:
        yield f"    not ok {test} - {suite}/{test} # unfinished"
        yield "    # unfinished: killed"
    yield "    1..10"
    yield f"not ok {number} - {suite}"
    yield "# totals: 10 tests: 8 passed, 0 failed, 0 skipped, 2 unfinished"


def is_right(printed):
    """Only the order of the suites may vary."""
    lines = printed.splitlines()
    suites = [line.removeprefix("# Subtest: ") for line in lines if line.startswith("# Subtest: ")]
    return sorted(suites) == sorted(f"s{number}" for number in range(200)) and lines == [
        "TAP version 13",
        *(line for number, suite in enumerate(suites, 1) for line in suite_lines(number, suite)),
        "1..200",
        "# totals: 2000 tests: 1600 passed, 0 failed, 0 skipped, 400 unfinished",
    ]


with new_project() as project:
    runner = build(project, PROGRAM)
    runs = [subprocess.check_output(runner, text=True, timeout=30) for _ in range(100)]
    garbled = [printed for printed in runs if not is_right(printed)]
    assert not garbled, f"{len(garbled)} of 100 runs were garbled, such as:\n{garbled[0]}"
