#!/usr/bin/env python3
"""Checks that the times of a million tests in 1,000 suites add up exactly, and soon."""
import subprocess

# Scripts run side by side, so this one has a build of its own.
REPLAY = "tmp/replay_million"


def suite_events(suite):
    yield f"suite s{suite} - {f's{suite}'.encode().hex()}\n"
    for test in range(suite * 1_000, (suite + 1) * 1_000):
        yield f"test {test} s{suite} {b't'.hex()}\n"
        yield f"now {test}\nbegin {test}\nnow {test + 400}\npassed {test} \n"
    yield f"end s{suite}\n"


subprocess.run(["stet", "build", "tests/replay.stet", "-o", REPLAY], check=True)
sent = "".join(event for suite in range(1_000) for event in suite_events(suite))
printed = subprocess.check_output([REPLAY, b"nightly".hex()], input=sent, text=True, timeout=60)
tap, xml = printed.split("<?xml ")

assert tap.count("\n    # time: 0.000400s\n") == xml.count(' time="0.000400"/>') == 1_000_000
assert tap.count("\n# time: 0.400000s\n") == xml.count(' time="0.400000">') == 1_000
assert xml.count(' time="400.000000">') == 2
slowest = "# slowest: 0.000400s passed: s0 > t\n" * 5
assert f"\n1..1000\n# time: 400.000000s\n{slowest}# totals: 1000000 tests: " in tap
