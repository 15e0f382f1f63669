#!/usr/bin/env python3
"""Releases programs that import the package, as on a machine that has never proved it."""
from pathlib import Path

from importing import EVERY_CALL, EXAMPLE, SHORTEST, release


def replaced(source, old, new):
    assert old in source, old
    return source.replace(old, new)


release(SHORTEST)
release(replaced(EXAMPLE, 'cut_short("interrupted")', "finish()"))
release(replaced(Path("demo/main.stet").read_text(), "import testreport", "import acme/testreport"))
release(EVERY_CALL)
