#!/usr/bin/env python3
"""Has other people's parsers read the reports of hostile runs."""
import random
from collections import Counter

from support import model
from support.hostile import HostileRun, hostile_text
from support.tap_checks import check_tap_texts, check_with_perl
from support.time_checks import check_times
from support.xml_checks import check_counts, check_xml, parsed_reports

PLAIN = {}
ALIKE_NAMES = {"has_alike_names": True}
SUITE_CUTS = {"has_suite_cuts": True}
KINDS = 300 * [PLAIN] + 100 * [ALIKE_NAMES] + 80 * [SUITE_CUTS]


def check_run(seed, kind, is_nested, is_run_cut, has_times):
    rng = random.Random(seed)
    hostile = HostileRun(rng, is_nested, **kind)
    run = hostile.tree
    cut_reason = hostile_text(rng) if is_run_cut else None
    tap, xml = parsed_reports(hostile.events, run.name, cut_reason)

    model.end_run(run, cut_reason)
    statuses = Counter(test.status for test in model.tests_inside(run))
    has_cut = model.is_anything_cut(run)
    check_counts(tap, xml, statuses, has_cut)
    check_xml(xml, run, has_marker=model.needs_marker(has_cut, statuses))
    check_tap_texts(tap, run)
    check_with_perl(tap, run)
    if has_times:
        check_times(hostile.events, run, cut_reason, rng)


# 3, 4 and 5 have no common factor, so each kind of run meets every mix of these three choices.
for seed, kind in enumerate(KINDS):
    check_run(seed, kind, is_nested=seed % 4 > 0, is_run_cut=seed % 3 > 0, has_times=seed % 5 == 0)
