#!/usr/bin/env python3
"""Cuts 100,000 suites short in a run of a million tests. That would time out if each cut read the
whole run."""
from support import replay

SUITES = range(100_000)

events = [replay.start_suite(f"s{suite}", None, b"s") for suite in SUITES]
for turn in range(10):
    events += [replay.start_test(f"{suite}/{turn}", f"s{suite}", b"t") for suite in SUITES]
events += [replay.cut_suite(f"s{suite}", b"killed") for suite in SUITES]
tap, xml = replay.reports(events, b"nightly", timeout=60)

assert tap.count("\n    # unfinished: killed\n") == xml.count(' message="killed">') == 1_000_000
assert tap.count(" - s\n") == tap.count("\nnot ok ") == 100_000 and "Bail out!" not in tap
assert tap.endswith(": 1000000 tests: 0 passed, 0 failed, 0 skipped, 1000000 unfinished\n")
