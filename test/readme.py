#!/usr/bin/env python3
"""Follows README.md in a new project, and checks that its example prints what the README shows."""
import re
import subprocess
import tempfile
from pathlib import Path

PACKAGE = Path.cwd()
BLOCKS = dict(re.findall(r"^```(\w+)\n(.*?)^```", Path("README.md").read_text(), re.M | re.S))
LIMITS = "limits src/main.stet\n"

# A deadline or Ctrl-C cancels a runner's task, and that's just when it calls `cut_short`.
CANCELED_MAIN = """
fn main() -> u8 {
  tasks.limit_waits(1ms, () => {
    _ = tasks.sleep(1h)
    example()
  })
}
"""


def check_program(project, source):
    (project / "src/main.stet").write_text(source)
    (project / "report.xml").unlink(missing_ok=True)
    subprocess.run(["stet", "build", "-o", "tmp/runner"], cwd=project, check=True)

    run = subprocess.run([project / "tmp/runner"], cwd=project, stdout=subprocess.PIPE, text=True)
    assert run.stdout == BLOCKS["text"], run.stdout
    assert run.returncode == 1
    xml = (project / "report.xml").read_text()
    assert xml.endswith("</testsuites>\n") and "cut short" not in xml


with tempfile.TemporaryDirectory() as folder:
    project = Path(folder) / "runner"
    subprocess.run(["stet", "new", project, "tool", "empty"], check=True)
    subprocess.run(["stet", "add", PACKAGE, "acme/testreport"], cwd=project, check=True)
    manifest = project / "package.stet"
    manifest.write_text(manifest.read_text().replace(LIMITS, LIMITS + BLOCKS["limits"]))

    check_program(project, BLOCKS["stet"])
    example = BLOCKS["stet"].replace("fn main()", "fn example()")
    check_program(project, "import tasks\n" + example + CANCELED_MAIN)
