"""What the scripts need to use the package as README.md says, from a project of their own."""
import os
import subprocess
import tempfile
from contextlib import contextmanager
from pathlib import Path

from support import readme

PACKAGE = Path.cwd()
LIMITS = "limits src/main.stet\n"

SHORTEST = """
import acme/testreport { Report }

fn main() {
  var report = Report("nightly")
  Stdout.write(report.finish().lines)
}
"""

EVERY_CALL = """
import acme/testreport { Report }

fn main() {
  var report = Report("nightly")
  for id in ["db", "web", "math"] { report.start_suite(id) }
  for id in ["a", "b"] { report.start_test(id, "math") }
  report.add_output("a", "hello")
  report.begin_attempt("a", 0s)
  report.retry_at("a", "again", 1s)
  report.retry("b", "again")
  report.end_test_at("a", :passed, 2s)
  report.end_test("b", :failed("no"))
  report.end_suite("math")
  report.cut_suite_short("db", "killed")
  report.cut_suite_short_at("web", "killed", 3s)
  Stdout.write(report.take_lines())
  summary = match Env.args().size {
    0 => report.finish()
    1 => report.finish_at(4s)
    2 => report.cut_short("deadline")
    else => report.cut_short_at("deadline", 4s)
  }

  Stdout.write("{summary.lines}{summary.xml}{summary.totals} {summary.status}")
}
"""


def replaced(source, old, new):
    assert old in source, old
    return source.replace(old, new)


@contextmanager
def new_project():
    with tempfile.TemporaryDirectory() as folder:
        project = Path(folder) / "runner"
        subprocess.run(["stet", "new", project, "tool", "empty"], check=True)
        subprocess.run(["stet", "add", PACKAGE, "acme/testreport"], cwd=project, check=True)
        manifest = project / "package.stet"
        manifest.write_text(replaced(manifest.read_text(), LIMITS, LIMITS + readme.block("grant")))
        yield project


def write_main(project, source):
    (project / "src/main.stet").write_text(source.lstrip())


def build(project, source):
    """Builds the source as the project's program, and returns that program's path."""
    write_main(project, source)
    subprocess.run(["stet", "build", "-o", "tmp/runner"], cwd=project, check=True)
    return project / "tmp/runner"


def release(source, cache=None):
    """Releases a new project, by default with an empty cache, and returns the release's report."""
    with new_project() as project:
        write_main(project, source)
        environment = {**os.environ, "STET_CACHE": str(cache or project.parent / "cache")}
        subprocess.run(["stet", "release"], cwd=project, env=environment, check=True)
        return (project / "out/main.report").read_text()
