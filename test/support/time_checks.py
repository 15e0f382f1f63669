"""Checks the times of a hostile run."""
import re
import xml.etree.ElementTree as ElementTree
from collections import Counter

from support import replay
from support.hostile import with_times
from support.model import shown
from support.tap_checks import check_with_perl


def micros(element):
    time = element.get("time")
    assert time is None or re.fullmatch(r"(0|[1-9]\d*)\.\d{6}", time), time
    return time and int(time.replace(".", ""))


def check_times(events, run, cut_reason, rng):
    """This only compares the reports with each other, and with those of the run without times."""
    tap, text = replay.reports(with_times(rng, events), run.name, cut_reason)
    untimed = re.sub(r"(?m)^ *# (time|slowest): .*\n", "", tap), re.sub(r' time="[^"]*"', "", text)
    assert untimed == replay.reports(events, run.name, cut_reason)

    xml = ElementTree.fromstring(text.encode())
    for suite in [xml, *xml.iter("testsuite")]:
        inside = [micros(case) for case in suite.iter("testcase") if "time" in case.attrib]
        assert micros(suite) == (sum(inside) if inside else None)

    def described(name):
        return re.sub(r"[\\#]", r"\\\g<0>", shown(name))

    def timed_inside(element, suite, path):
        members = [child for child in element if child.tag in ("testsuite", "testcase")]
        for child, item in zip(members, suite.members or [], strict=True):
            names = path + [described(item.name)]
            if "time" in child.attrib:
                yield child, item, names
            yield from timed_inside(child, item, names)

    timed = list(timed_inside(xml[0], run, []))
    found = re.findall(r"(?m)^( *)(?:not )?ok \d+ - (.*?)(?: # .*)?\n\1# time: (.*)s$", tap)
    assert Counter(found) == Counter(
        ("    " * (len(names) - 1), names[-1], element.get("time")) for element, _, names in timed
    )

    tests = [each for each in timed if not each[1].is_suite]
    tests.sort(key=lambda each: (-micros(each[0]), each[1].number))
    ending = [f"1..{len(run.members)}"] + [f"# time: {xml.get('time')}s"] * bool(tests)
    for case, test, names in tests[:5]:
        ending.append(f"# slowest: {case.get('time')}s {test.status}: {' > '.join(names)}")
    assert tap.splitlines()[-len(ending) - 1 : -1] == ending
    check_with_perl(tap, run)
