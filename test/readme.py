#!/usr/bin/env python3
"""Follows README.md in a new project, and checks that its examples print and save what it shows."""
import re
import subprocess

from support import readme
from support.importing import build, new_project, replaced

TIME = re.compile(r"(\d+\.\d{6})s")

# A deadline or Ctrl-C cancels a runner's task, and that's just when it calls `cut_short`.
CANCELED_MAIN = """
fn main() -> u8 {
  tasks.limit_waits(1ms, () => {
    _ = tasks.sleep(1h)
    example()
  })
}
"""

# A cleanup only has 5 s after a deadline, and a slow test can overrun by more than that.
OVERRUN_MAIN = """
fn main() -> u8 {
  tasks.limit_waits(100ms, () => {
    start = Clock.monotonic()
    while Clock.monotonic() - start < 6s {}
    example()
  })
}
"""


def run_program(project, source):
    runner = build(project, source)
    (project / "report.xml").write_text("yesterday's results")
    return subprocess.run(runner, cwd=project, capture_output=True, text=True)


def check_program(project, source):
    run = run_program(project, source)
    assert run.stdout == readme.block("example-lines"), run.stdout
    assert run.stderr == "", run.stderr
    assert run.returncode == 1
    xml = (project / "report.xml").read_text()
    assert xml == readme.block("example-xml"), xml


def check_timed_program(project):
    """It reads the real clock, and a sleep can end late but never early."""
    run = run_program(project, readme.block("timed-example"))
    expected = readme.block("timed-lines")
    assert run.returncode == 0
    assert TIME.sub("", run.stdout) == TIME.sub("", expected), run.stdout
    for found, shown in zip(TIME.findall(run.stdout), TIME.findall(expected), strict=True):
        assert float(found) >= float(shown), run.stdout


with new_project() as project:
    example = readme.block("example")
    check_program(project, example)
    for main in CANCELED_MAIN, OVERRUN_MAIN:
        check_program(project, replaced(example, "fn main()", "fn example()") + main)
    check_timed_program(project)
