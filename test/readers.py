#!/usr/bin/env python3
"""Has other people's parsers read the reports of hostile, large and deep runs."""
import random
import re
import shutil
import subprocess
import xml.etree.ElementTree as ElementTree
from collections import Counter
from dataclasses import dataclass, field
from itertools import count, groupby

from support import replay

STATUSES = ["passed", "failed", "skipped", "unfinished"]
XML_STATUS = {"failure": "failed", "skipped": "skipped", "error": "unfinished"}
HOSTILE = [
    "ok 1", "not ok 2", "1..3", "Bail out!", "# Subtest: x", " # TODO", " # SKIP", "pragma +strict",
    "  ---", "\\", "#", " ", "\n", "\r", "\r\n", "\t", "\0", "\v", "\f", "\x1b[1A", "\x1c", "\x85",
    "\u2028", "\ufffe", "\uffff", "]]>", "</testcase>", "<!--", "&", "&#0;", '"', "'", "日本",
    "&amp;", "\u202e", '"/><testcase name="',
]
MARKER_NAME = "the run was cut short"

# Names that are the same once they're escaped, numbered or joined by dots.
ALIKE_TESTS = [
    "t", "t", "t", "t (2)", "t (3)", "t (2) (2)", "t (02)", "t (1)", "", " (2)", "\x1b", "\\x1b",
    "\x1b (2)", "\\x1b (3)", "<", "&lt;", "< (2)", MARKER_NAME, f"{MARKER_NAME} (2)",
]
ALIKE_SUITES = ["a", "a.a", "", ".", "\x1b", "\\x1b"]
INVALID_UTF8 = [b"\xff", b"\x80", b"\xc0\x8a", b"\xe6\x97", b"\xed\xa0\x80"]

# What NOTES.md says is shown byte by byte. The last range stands for bytes that aren't UTF-8.
SPELLED_OUT = re.compile(
    "[\0-\x08\n-\x1f\x7f-\x9f\u061c\u200e\u200f\u2028-\u202e\u2066-\u2069\ufffe\uffff"
    "\udc80-\udcff]"
)

# TAP 14's rule: a backslash escapes the next character, and a bare # starts the directive.
ESCAPED = r"((?:\\[\\#]|[^\\#])*)"
RESULT_LINE = re.compile(rf"(ok|not ok) \d+ - {ESCAPED}(?: # (SKIP|unfinished)(?: {ESCAPED})?)?")

# This reads TAP streams that are separated by NULs. For each, it prints the kinds of its lines, and
# how many results Perl's parser saw pass, fail and be skipped, then its other findings.
PERL_READER = r"""
use TAP::Parser;
for my $tap (split /\0/, do { local $/; <STDIN> }) {
    my $parser = TAP::Parser->new({ tap => $tap });
    while (my $line = $parser->next) { print $line->type, " " }
    my @counts = map { scalar $parser->$_ } qw(passed failed skipped todo parse_errors);
    print "| @counts\n";
}
"""

# A stream whose plan comes last, from `perldoc TAP::Parser::Grammar`. Perl doesn't enforce this.
TAP_GRAMMAR = re.compile(r"(version )?((comment|test|bailout) )*plan (comment )*")


@dataclass
class Item:
    """A test or a suite, with the bytes that were sent for it. Only a suite has members."""

    name: bytes
    members: list = None
    status: str = None
    reason: bytes = b""
    output: bytes = b""
    attempts: list = field(default_factory=list)
    number: int = None  # Its place in the order of starting.
    cut_by: int = None  # The number of the suite whose cut ended it, if one did.


def parsed_reports(events, name=b"tests", cut_reason=None):
    tap, xml = replay.reports(events, name, cut_reason)
    return tap, ElementTree.fromstring(xml.encode())


def xml_status(case):
    [status] = [XML_STATUS[child.tag] for child in case if child.tag in XML_STATUS] or ["passed"]
    return status


def needs_marker(is_cut_short, statuses):
    return is_cut_short and statuses["failed"] == statuses["unfinished"] == 0


def check_counts(tap, xml, expected, is_cut_short=True):
    found = Counter(map(xml_status, xml.iter("testcase")))
    assert found == expected + Counter(unfinished=int(needs_marker(is_cut_short, expected)))
    assert not is_cut_short or found["failed"] or found["unfinished"]
    assert Counter(map(xml_status, xml[0].iter("testcase"))) == expected
    pairs = {(case.get("classname"), case.get("name")) for case in xml.iter("testcase")}
    assert len(pairs) == found.total()
    for suite in [xml, *xml.iter("testsuite")]:
        own = Counter(map(xml_status, suite.findall("testcase")))
        own["tests"] = len(suite.findall("testcase"))
        names = {"tests": "tests", "failures": "failed", "errors": "unfinished", "skipped": "skipped"}
        for name, key in names.items():
            inner = sum(int(child.get(name)) for child in suite.findall("testsuite"))
            assert int(suite.get(name)) == own[key] + inner

    # Python's splitlines knows more line endings than any TAP reader does.
    results = [line for line in tap.splitlines() if re.match(r"\s*(not )?ok\b", line)]
    suite_count = len(list(xml[0].iter("testsuite"))) - 1
    assert len(results) == sum(expected.values()) + suite_count


def shown(raw):
    def spell(match):
        return "".join(f"\\x{byte:02x}" for byte in match[0].encode(errors="surrogateescape"))

    return SPELLED_OUT.sub(spell, raw.decode(errors="surrogateescape"))


def shown_lines(raw):
    return [shown(line) for line in raw.splitlines()]


def is_ok(item):
    return item.status in ("passed", "skipped")


def all_inside(suite):
    return [each for member in suite.members or [] for each in [member, *all_inside(member)]]


def case_names(item, path):
    """Each test's classname and own name, in the XML's order."""
    if item.members is None:
        return [(".".join(path), shown(item.name))]
    return [pair for each in item.members for pair in case_names(each, path + [shown(item.name)])]


def check_case_names(xml, own_pairs):
    """This follows the rule word for word, however slowly."""
    expected = []
    for classname, name in own_pairs:
        pair = classname, name
        if pair in expected:
            numbered = ((classname, f"{name} ({number})") for number in count(2))
            pair = next(each for each in numbered if each not in expected and each not in own_pairs)
        expected.append(pair)

    found = [(case.get("classname"), case.get("name")) for case in xml.iter("testcase")]
    assert found == expected, (found, expected)


def check_xml_texts(element, item):
    """The parser has to give back each suite's name, reason and output, and find no other element."""

    def lines(raw):
        return "\n".join(shown_lines(raw))

    def message(reason):
        return {"message": next((line for line in shown_lines(reason) if line.strip(" \t")), "")}

    def output(raw):
        return [("system-out", {}, lines(raw))] if raw and not is_ok(item) else []

    expected = []
    if item.members is not None:
        if item.status == "unfinished":
            mark = {"name": "unfinished", "value": shown(item.reason)}
            expected += [("properties", {}, ""), ("property", mark, "")]
    elif item.status == "unfinished":
        expected += [("error", {"type": "unfinished", **message(item.reason)}, lines(item.reason))]
    elif item.status != "passed":
        tag = "failure" if item.status == "failed" else "skipped"
        expected += [(tag, message(item.reason), lines(item.reason))]

    for printed, reason in item.attempts:
        expected += [("flakyFailure" if is_ok(item) else "rerunFailure", message(reason), "")]
        expected += [("stackTrace", {}, lines(reason)), *output(printed)]

    members = [child for child in element if child.tag in ("testsuite", "testcase")]
    others = [each for child in element if child not in members for each in child.iter()]
    found = [(each.tag, each.attrib, each.text or "") for each in others]
    assert found == expected + output(item.output), (found, expected)
    assert element.tag == ("testcase" if item.members is None else "testsuite")
    if item.members is not None:
        assert element.get("name") == shown(item.name) and element.get("classname") is None
    for child, member in zip(members, item.members or [], strict=True):
        check_xml_texts(child, member)


def marker_for(run):
    if run.status == "unfinished":
        name, cause = MARKER_NAME, run
    else:
        cut = [item for item in all_inside(run) if item.cut_by is not None]
        name, cause = "a suite was cut short", min(cut, key=lambda item: item.number)
    return Item(name.encode(), status="unfinished", reason=cause.reason)


def check_marker(element, run):
    assert element.get("name") == "cut short"
    [only] = element
    check_xml_texts(only, marker_for(run))


def check_tap_texts(tap, run):
    """Each line has to be of a known kind, and give back the text that it was made from."""

    def unescaped(text):
        assert re.fullmatch(ESCAPED, text), text
        return re.sub(r"\\(.)", r"\1", text)

    found, expected = Counter(), Counter()
    for line in (line.lstrip(" ") for line in tap.splitlines()[1:]):
        if result := RESULT_LINE.fullmatch(line):
            verdict, name, directive, reason = result.groups("")
            found[verdict, unescaped(name), directive, unescaped(reason)] += 1
        elif heading := re.fullmatch(r"(# Subtest:|Bail out!)(?: (.*))?", line):
            found[heading[1], unescaped(heading[2] or "")] += 1
        elif not re.fullmatch(r"1\.\.\d+|# totals: [\w ,:]+", line):
            found[line] += 1

    for item in all_inside(run):
        directive = {"skipped": "SKIP", "unfinished": "unfinished"}.get(item.status, "")
        reason = shown(item.reason) if item.status == "skipped" else ""
        expected["ok" if is_ok(item) else "not ok", shown(item.name), directive, reason] += 1
        comments = [("output", item.output)]
        for number, (printed, why) in enumerate(item.attempts, 1):
            comments += [("output", printed)]
            comments += [(f"attempt {number} failed", why or b"no reason given")]
        if item.members is not None:
            expected["# Subtest:", shown(item.name)] += 1
            if item.cut_by is not None and item.status == "unfinished":
                comments += [(item.status, item.reason)]
        elif not is_ok(item):
            comments += [(item.status, item.reason)]
        for label, raw in comments:
            expected.update(f"# {label}: {line}" for line in shown_lines(raw))

    if run.status == "unfinished":
        expected["Bail out!", shown(run.reason)] += 1
    assert found == expected, (found - expected, expected - found)


def streams(lines):
    """Perl's parser skips subtests, so this takes each one out as a stream of its own."""
    own = []
    for is_subtest, group in groupby(lines, lambda line: line.startswith("    ")):
        if is_subtest:
            yield from streams(line[4:] for line in group)
        else:
            own += group
    yield "".join(own)


def check_with_perl(tap, run):
    """The run and each of its suites have to be well-formed TAP, with their members' results."""
    sent = "\0".join(streams(tap.splitlines(keepends=True))).encode()
    found, expected = Counter(), Counter()
    for line in subprocess.check_output(["perl", "-e", PERL_READER], input=sent).splitlines():
        kinds, counts = line.decode().split("| ")
        assert TAP_GRAMMAR.fullmatch(kinds), kinds
        found[counts] += 1

    for suite in [run, *all_inside(run)]:
        if suite.members is not None:
            ok = sum(map(is_ok, suite.members))
            skipped = sum(member.status == "skipped" for member in suite.members)
            expected[f"{ok} {len(suite.members) - ok} {skipped} 0 0"] += 1
    assert found == expected, (found - expected, expected - found)


def hostile_text(rng):
    return "".join(rng.choices(HOSTILE, k=rng.randrange(6))).encode()


def is_complete(item):
    return item.status is not None and all(map(is_complete, item.members or []))


def cut_short(suite, reason):
    for item in [each for each in [suite, *all_inside(suite)] if not is_complete(each)]:
        item.status, item.reason, item.cut_by = "unfinished", reason, suite.number


def hostile_run(rng, is_nested, has_alike_names, has_cuts):
    """Returns some events, which may stop anywhere, and the tree that they describe."""
    run = Item(hostile_text(rng), members=[], status="ended")
    items, events, suites, running = {None: run}, [], [], []
    for number in range(rng.randrange(300)):
        action, parent, text = rng.randrange(10), rng.choice(suites + [None]), hostile_text(rng)
        if action == 2 and suites and has_cuts and rng.randrange(2) == 0:
            waiting = [key for key in items if key is not None and items[key].members is not None]
            suite = rng.choice([key for key in waiting if not is_complete(items[key])])
            events.append(replay.cut_suite(suite, text))
            cut_short(items[suite], text)
            suites = [key for key in suites if items[key].cut_by is None]
            running = [key for key in running if items[key].cut_by is None]
        elif action == 2 and suites:
            suite = suites.pop(rng.randrange(len(suites)))
            events.append(replay.end_suite(suite))
            items[suite].status = "ended"
        elif action < 5 or not running:
            is_suite = action < 2 and is_nested
            if has_alike_names:
                text = rng.choice(ALIKE_SUITES if is_suite else ALIKE_TESTS).encode()
            start = replay.start_suite if is_suite else replay.start_test
            events.append(start(number, parent, text))
            (suites if is_suite else running).append(number)
            items[number] = Item(text, members=[] if is_suite else None, number=number)
            items[parent].members.append(items[number])
        elif action < 7:
            printer = rng.choice(running + suites)
            text += rng.choice(INVALID_UTF8 + [rng.randbytes(2)]) + hostile_text(rng)
            events.append(replay.add_output(printer, text))
            items[printer].output += text
        elif action == 7:
            test = rng.choice(running)
            events.append(replay.retry(test, text))
            items[test].attempts.append((items[test].output, text))
            items[test].output = b""
        else:
            test, status = running.pop(rng.randrange(len(running))), rng.choice(STATUSES)
            events.append(replay.end_test(test, status, text))
            items[test].status, items[test].reason = status, text

    return events, run


def settle(item, reason):
    """Gives the item and all that's in it a final status, and says if they had all ended."""
    if not all([item.status, *(settle(member, reason) for member in item.members or [])]):
        item.status, item.reason = "unfinished", reason
        return False

    if item.members is not None:
        item.status = "passed" if all(map(is_ok, item.members)) else "failed"
        tests = [each for each in all_inside(item) if each.members is None]
        if item.cut_by is not None and all(test.cut_by != item.cut_by for test in tests):
            item.status = "unfinished"
    return True


def with_times(rng, events):
    """Gives most events a time, and begins most attempts."""
    timed = []
    for event in events:
        timed += [replay.set_time(rng.choice([None, *range(-500_001, 3_000_000, 500_000)])), event]
        test = replay.test_queued_by(event)
        if test is not None and rng.randrange(4) > 0:
            timed += [replay.set_time(rng.choice([-1, 0, 499_999])), replay.begin_attempt(test)]
    return timed


def micros(element):
    time = element.get("time")
    assert time is None or re.fullmatch(r"(0|[1-9]\d*)\.\d{6}", time), time
    return time and int(time.replace(".", ""))


def check_times(events, run, reason, rng):
    """This only compares the reports with each other, and with those of the run without times."""
    tap, text = replay.reports(with_times(rng, events), run.name, reason)
    untimed = re.sub(r"(?m)^ *# (time|slowest): .*\n", "", tap), re.sub(r' time="[^"]*"', "", text)
    assert untimed == replay.reports(events, run.name, reason)

    xml = ElementTree.fromstring(text.encode())
    for suite in [xml, *xml.iter("testsuite")]:
        inside = [micros(case) for case in suite.iter("testcase") if "time" in case.attrib]
        assert micros(suite) == (sum(inside) if inside else None)

    def described(name):
        return re.sub(r"[\\#]", r"\\\g<0>", shown(name))

    def timed_inside(element, suite, path):
        members = [child for child in element if child.tag in ("testsuite", "testcase")]
        for child, item in zip(members, suite.members or [], strict=True):
            names = path + [described(item.name)]
            if "time" in child.attrib:
                yield child, item, names
            yield from timed_inside(child, item, names)

    timed = list(timed_inside(xml[0], run, []))
    found = re.findall(r"(?m)^( *)(?:not )?ok \d+ - (.*?)(?: # .*)?\n\1# time: (.*)s$", tap)
    assert Counter(found) == Counter(
        ("    " * (len(names) - 1), names[-1], element.get("time")) for element, _, names in timed
    )

    tests = [each for each in timed if each[1].members is None]
    tests.sort(key=lambda each: (-micros(each[0]), each[1].number))
    ending = [f"1..{len(run.members)}"] + [f"# time: {xml.get('time')}s"] * bool(tests)
    for case, test, names in tests[:5]:
        ending.append(f"# slowest: {case.get('time')}s {test.status}: {' > '.join(names)}")
    assert tap.splitlines()[-len(ending) - 1 : -1] == ending
    if shutil.which("perl"):
        check_with_perl(tap, run)


def check_hostile_runs():
    for seed in range(480):
        rng = random.Random(seed)
        events, run = hostile_run(
            rng, is_nested=seed % 4 > 0, has_alike_names=300 <= seed < 400, has_cuts=seed >= 400
        )
        reason = hostile_text(rng) if seed % 3 > 0 else None
        tap, xml = parsed_reports(events, run.name, reason)

        if reason is not None:
            run.status = None
        settle(run, b"the run ended early" if reason is None else reason)
        expected = Counter(item.status for item in all_inside(run) if item.members is None)
        has_cut_suite = any(item.cut_by is not None for item in all_inside(run))
        is_cut_short = run.status == "unfinished" or has_cut_suite
        check_counts(tap, xml, expected, is_cut_short)
        check_tap_texts(tap, run)
        outermost, *markers = xml
        assert xml.get("name") == shown(run.name)
        check_xml_texts(outermost, run)
        assert len(markers) == needs_marker(is_cut_short, expected)
        for marker in markers:
            check_marker(marker, run)
        marker_names = [(shown(run.name), marker_for(run).name.decode()) for _ in markers]
        check_case_names(xml, case_names(run, []) + marker_names)
        if shutil.which("perl"):
            check_with_perl(tap, run)
        if seed % 5 == 0:
            check_times(events, run, reason, rng)


def check_large_run(suite_count=20_000, tests_in_each=10):
    """The first suite never ends, so all of the others are held until the run is cut short."""
    events = [replay.start_suite(f"s{suite}", None, b"s") for suite in range(suite_count)]
    for turn in range(tests_in_each):
        for suite in range(suite_count):
            test = f"{suite}/{turn}"
            events += [
                replay.start_test(test, f"s{suite}", b"t"),
                replay.add_output(test, b"ok\n"),
                replay.end_test(test, "passed"),
            ]

    check_counts(*parsed_reports(events), Counter(passed=suite_count * tests_in_each))


def check_run_with_one_name():
    """A search that began at 2 for each test would take hours, and the replay would time out."""
    size, events = 200_000, []
    for test in range(size):
        events += [replay.start_test(test, None, b"row"), replay.end_test(test, "passed")]

    tap, xml = parsed_reports(events, b"nightly")
    check_counts(tap, xml, Counter(passed=size), is_cut_short=False)
    numbered = [f"row ({number})" for number in range(2, size + 1)]
    assert [case.get("name") for case in xml[0]] == ["row"] + numbered
    totals = "200000 tests: 200000 passed, 0 failed, 0 skipped, 0 unfinished"
    assert tap.endswith(f"\n# totals: {totals}\n")


def deep_events(depth):
    """Each suite is inside the one before, and the last has a test."""
    suites = [replay.start_suite(at, at - 1 if at else None, b"s") for at in range(depth)]
    return suites + [replay.start_test("t", depth - 1, b"t")]


def check_deep_run(depth=2_000):
    check_counts(*parsed_reports(deep_events(depth)), Counter(unfinished=1))


def check_deep_cut(depth=2_000):
    tap, xml = parsed_reports(deep_events(depth) + [replay.cut_suite(0, b"x")])
    check_counts(tap, xml, Counter(unfinished=1), is_cut_short=False)
    assert tap.count("not ok 1 - s\n") == depth and "Bail out!" not in tap


check_hostile_runs()
check_large_run()
check_run_with_one_name()
check_deep_run()
check_deep_cut()
