#!/usr/bin/env python3
"""Has other people's parsers read the reports of hostile runs."""
import random
import shutil
from collections import Counter

from support.hostile import hostile_run, hostile_text
from support.model import all_inside, marker_for, needs_marker, settle, shown
from support.tap_checks import check_tap_texts, check_with_perl
from support.time_checks import check_times
from support.xml_checks import (
    case_names, check_case_names, check_counts, check_marker, check_xml_texts, parsed_reports
)


def check_hostile_runs():
    for seed in range(480):
        rng = random.Random(seed)
        events, run = hostile_run(
            rng, is_nested=seed % 4 > 0, has_alike_names=300 <= seed < 400, has_cuts=seed >= 400
        )
        reason = hostile_text(rng) if seed % 3 > 0 else None
        tap, xml = parsed_reports(events, run.name, reason)

        if reason is not None:
            run.status = None
        settle(run, b"the run ended early" if reason is None else reason)
        expected = Counter(item.status for item in all_inside(run) if item.members is None)
        has_cut_suite = any(item.cut_by is not None for item in all_inside(run))
        is_cut_short = run.status == "unfinished" or has_cut_suite
        check_counts(tap, xml, expected, is_cut_short)
        check_tap_texts(tap, run)
        outermost, *markers = xml
        assert xml.get("name") == shown(run.name)
        check_xml_texts(outermost, run)
        assert len(markers) == needs_marker(is_cut_short, expected)
        for marker in markers:
            check_marker(marker, run)
        marker_names = [(shown(run.name), marker_for(run).name.decode()) for _ in markers]
        check_case_names(xml, case_names(run, []) + marker_names)
        if shutil.which("perl"):
            check_with_perl(tap, run)
        if seed % 5 == 0:
            check_times(events, run, reason, rng)


check_hostile_runs()
