#!/usr/bin/env python3
"""Has other people's parsers read the reports of hostile, large and deep runs."""
import random
import re
import shutil
import subprocess
import xml.etree.ElementTree as ElementTree
from collections import Counter

REPLAY = "tmp/replay"
STATUSES = ["passed", "failed", "skipped", "unfinished"]
XML_STATUS = {"failure": "failed", "skipped": "skipped", "error": "unfinished"}
HOSTILE = [
    "ok 1", "not ok 2", "1..3", "Bail out!", "# Subtest: x", " # TODO", " # SKIP", "pragma +strict",
    "  ---", "\\", "#", " ", "\n", "\r", "\r\n", "\t", "\0", "\v", "\f", "\x1b[1A", "\x1c", "\x85",
    "\u2028", "\ufffe", "\uffff", "]]>", "</testcase>", "<!--", "&", "&#0;", '"', "'", "日本",
]

# This prints how many results Perl's parser saw pass, fail and be skipped, then its other findings.
PERL_READER = r"""
use TAP::Parser;
my $parser = TAP::Parser->new({ tap => do { local $/; <STDIN> } });
$parser->run;
print join " ", map { scalar $parser->$_ } qw(passed failed skipped todo parse_errors);
"""


def replay(events):
    sent = "".join(f"{event}\n" for event in events).encode()
    printed = subprocess.run([REPLAY], input=sent, stdout=subprocess.PIPE, check=True).stdout
    tap, start, xml = printed.decode().partition("<?xml ")
    return tap, ElementTree.fromstring((start + xml).encode())


def xml_status(case):
    [status] = [XML_STATUS[child.tag] for child in case if child.tag in XML_STATUS] or ["passed"]
    return status


def check_counts(tap, xml, expected):
    assert Counter(map(xml_status, xml.iter("testcase"))) == expected
    for suite in [xml, *xml.iter("testsuite")]:
        own = Counter(map(xml_status, suite.findall("testcase")))
        own["tests"] = len(suite.findall("testcase"))
        names = {"tests": "tests", "failures": "failed", "errors": "unfinished", "skipped": "skipped"}
        for name, key in names.items():
            inner = sum(int(child.get(name)) for child in suite.findall("testsuite"))
            assert int(suite.get(name)) == own[key] + inner

    # Python's splitlines knows more line endings than any TAP reader does.
    results = [line for line in tap.splitlines() if re.match(r"\s*(not )?ok\b", line)]
    suite_count = len(list(xml.iter("testsuite"))) - 1
    assert len(results) == sum(expected.values()) + suite_count


def hostile_run(rng, is_nested):
    """Returns some events, which may stop anywhere, and how many tests should have each status."""

    def text():
        return "".join(rng.choices(HOSTILE, k=rng.randrange(6))).encode().hex()

    events, suites, running, expected = [], [], [], Counter()
    for number in range(rng.randrange(300)):
        action = rng.randrange(10)
        parent = rng.choice(suites + ["-"])
        if action < 2 and is_nested:
            events.append(f"suite {number} {parent} {text()}")
            suites.append(number)
        elif action == 2 and suites:
            events.append(f"end {suites.pop(rng.randrange(len(suites)))}")
        elif action < 5 or not running:
            events.append(f"test {number} {parent} {text()}")
            running.append(number)
        elif action < 7:
            events.append(f"output {rng.choice(running)} {text()}{rng.randbytes(2).hex()}{text()}")
        elif action == 7:
            events.append(f"retry {rng.choice(running)} {text()}")
        else:
            status = rng.choice(STATUSES)
            events.append(f"{status} {running.pop(rng.randrange(len(running)))} {text()}")
            expected[status] += 1

    return events, expected + Counter(unfinished=len(running))


def check_hostile_runs():
    for seed in range(200):
        # Perl's parser skips subtests, so it's given runs that have no suites.
        is_nested = seed % 4 > 0
        events, expected = hostile_run(random.Random(seed), is_nested)
        tap, xml = replay(events)
        check_counts(tap, xml, expected)
        if not is_nested and shutil.which("perl"):
            read = subprocess.check_output(["perl", "-e", PERL_READER], input=tap.encode()).decode()
            ok = expected["passed"] + expected["skipped"]
            not_ok = expected["failed"] + expected["unfinished"]
            assert read == f"{ok} {not_ok} {expected['skipped']} 0 0", (seed, read)


def check_large_run(suite_count=20_000, tests_in_each=10):
    """The first suite never ends, so all of the others are held until the run is cut short."""
    events = [f"suite s{suite} - 73" for suite in range(suite_count)]
    for turn in range(tests_in_each):
        for suite in range(suite_count):
            test = f"{suite}/{turn}"
            events += [f"test {test} s{suite} 74", f"output {test} 6f6b0a", f"passed {test} "]

    check_counts(*replay(events), Counter(passed=suite_count * tests_in_each))


def check_deep_run(depth=2_000):
    events = [f"suite {level} {level - 1 if level else '-'} 73" for level in range(depth)]
    check_counts(*replay(events + [f"test t {depth - 1} 74"]), Counter(unfinished=1))


subprocess.run(["stet", "build", "tests/replay.stet", "-o", REPLAY], check=True)
check_hostile_runs()
check_large_run()
check_deep_run()
