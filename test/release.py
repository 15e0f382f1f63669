#!/usr/bin/env python3
"""Releases programs that import the package, as on a machine that has never proved it."""
import re
import tempfile
from pathlib import Path

from support import readme
from support.importing import EVERY_CALL, SHORTEST, release, replaced

EXAMPLE = readme.block("example")
DEMO = Path("demo/main.stet").read_text()


def check_release(source, cache):
    """An importer's search for a proof isn't the package's, and can fail where that passed. If a
    program that makes every call needs no search, then nor does one that makes fewer."""
    report = release(source, cache)
    assert "not proved here, because they all belong to packages" in report, report


calls = set(re.findall(r"^pub fn Report\.(\w+)", Path("testreport.stet").read_text(), re.M))
made = set(re.findall(r"\breport\.(\w+)\(", EVERY_CALL))
assert calls - {"new"} == readme.listed_calls() == made

# They can share a cache that starts empty, since none of them puts a claim's proof in it.
with tempfile.TemporaryDirectory() as cache:
    check_release(EXAMPLE, cache)
    check_release(replaced(EXAMPLE, 'cut_short("interrupted")', "finish()"), cache)
    check_release(SHORTEST, cache)
    check_release(replaced(DEMO, "import testreport", "import acme/testreport"), cache)
    check_release(EVERY_CALL, cache)
