#!/usr/bin/env python3
"""Cuts 100,000 suites short in a run of a million tests. That would time out if each cut read the
whole run."""
import subprocess

# Scripts run side by side, so this one has a build of its own.
REPLAY = "tmp/replay_many_cuts"
SUITES = range(100_000)

subprocess.run(["stet", "build", "tests/replay.stet", "-o", REPLAY], check=True)
events = [f"suite s{suite} - {b's'.hex()}\n" for suite in SUITES]
for turn in range(10):
    events += [f"test {suite}/{turn} s{suite} {b't'.hex()}\n" for suite in SUITES]
events += [f"cut s{suite} {b'killed'.hex()}\n" for suite in SUITES]
sent = "".join(events)
printed = subprocess.check_output([REPLAY, b"nightly".hex()], input=sent, text=True, timeout=60)
tap, xml = printed.split("<?xml ")

assert tap.count("\n    # unfinished: killed\n") == xml.count(' message="killed">') == 1_000_000
assert tap.count(" - s\n") == tap.count("\nnot ok ") == 100_000 and "Bail out!" not in tap
assert tap.endswith(": 1000000 tests: 0 passed, 0 failed, 0 skipped, 1000000 unfinished\n")
