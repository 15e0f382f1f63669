#!/usr/bin/env python3
"""Checks the counts in the reports of large and deep runs."""
from collections import Counter

from support import replay
from support.xml_checks import check_counts, parsed_reports


def check_large_run(suite_count=20_000, tests_in_each=10):
    """The first suite never ends, so all of the others are held until the run is cut short."""
    events = [replay.start_suite(f"s{suite}", None, b"s") for suite in range(suite_count)]
    for turn in range(tests_in_each):
        for suite in range(suite_count):
            test = f"{suite}/{turn}"
            events += [
                replay.start_test(test, f"s{suite}", b"t"),
                replay.add_output(test, b"ok\n"),
                replay.end_test(test, "passed"),
            ]

    tap, xml = parsed_reports(events)
    check_counts(tap, xml, Counter(passed=suite_count * tests_in_each), has_cut=True)


def check_run_with_one_name():
    """A search that began at 2 for each test would take hours, and the replay would time out."""
    size, events = 200_000, []
    for test in range(size):
        events += [replay.start_test(test, None, b"row"), replay.end_test(test, "passed")]

    tap, xml = parsed_reports(events, b"nightly")
    check_counts(tap, xml, Counter(passed=size), has_cut=False)
    numbered = [f"row ({number})" for number in range(2, size + 1)]
    assert [case.get("name") for case in xml[0]] == ["row"] + numbered
    totals = "200000 tests: 200000 passed, 0 failed, 0 skipped, 0 unfinished"
    assert tap.endswith(f"\n# totals: {totals}\n")


def deep_events(depth):
    """Each suite is inside the one before, and the last has a test."""
    suites = [replay.start_suite(at, at - 1 if at else None, b"s") for at in range(depth)]
    return suites + [replay.start_test("t", depth - 1, b"t")]


def check_deep_run(depth=2_000):
    tap, xml = parsed_reports(deep_events(depth))
    check_counts(tap, xml, Counter(unfinished=1), has_cut=True)


def check_deep_suite_cut(depth=2_000):
    tap, xml = parsed_reports(deep_events(depth) + [replay.cut_suite(0, b"x")])
    check_counts(tap, xml, Counter(unfinished=1), has_cut=True)
    assert tap.count("not ok 1 - s\n") == depth and "Bail out!" not in tap


check_large_run()
check_run_with_one_name()
check_deep_run()
check_deep_suite_cut()
