#!/usr/bin/env python3
"""Checks that the times of a million tests in 1,000 suites add up exactly, and soon."""
from support import replay


def suite_events(number):
    suite = f"s{number}"
    yield replay.start_suite(suite, None, suite.encode())
    for test in range(number * 1_000, (number + 1) * 1_000):
        yield replay.start_test(test, suite, b"t")
        yield replay.set_time(test)
        yield replay.begin_attempt(test)
        yield replay.set_time(test + 400)
        yield replay.end_test(test, "passed")
    yield replay.end_suite(suite)


events = (event for number in range(1_000) for event in suite_events(number))
tap, xml = replay.reports(events, b"nightly", timeout=60)

assert tap.count("\n    # time: 0.000400s\n") == xml.count(' time="0.000400"/>') == 1_000_000
assert tap.count("\n# time: 0.400000s\n") == xml.count(' time="0.400000">') == 1_000
assert xml.count(' time="400.000000">') == 2
slowest = "# slowest: 0.000400s passed: s0 > t\n" * 5
assert f"\n1..1000\n# time: 400.000000s\n{slowest}# totals: 1000000 tests: " in tap
