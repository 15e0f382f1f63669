"""Has Python's parser read the XML, and checks what it finds against the model."""
import re
import xml.etree.ElementTree as ElementTree
from collections import Counter
from itertools import count

from support import replay
from support.model import is_ok, marker_for, needs_marker, shown, shown_lines

XML_STATUS = {"failure": "failed", "skipped": "skipped", "error": "unfinished"}
COUNTS = {"tests": "tests", "failures": "failed", "errors": "unfinished", "skipped": "skipped"}


def parsed_reports(events, name=b"tests", cut_reason=None):
    tap, xml = replay.reports(events, name, cut_reason)
    return tap, ElementTree.fromstring(xml.encode())


def xml_status(case):
    [status] = [XML_STATUS[child.tag] for child in case if child.tag in XML_STATUS] or ["passed"]
    return status


def check_counts(tap, xml, expected, has_cut):
    """`has_cut` says whether the run or a suite in it was cut short."""
    found = Counter(map(xml_status, xml.iter("testcase")))
    assert found == expected + Counter(unfinished=int(needs_marker(has_cut, expected)))
    assert not has_cut or found["failed"] or found["unfinished"]
    assert Counter(map(xml_status, xml[0].iter("testcase"))) == expected
    pairs = {(case.get("classname"), case.get("name")) for case in xml.iter("testcase")}
    assert len(pairs) == found.total()
    for suite in [xml, *xml.iter("testsuite")]:
        own = Counter(map(xml_status, suite.findall("testcase")))
        own["tests"] = len(suite.findall("testcase"))
        for name, key in COUNTS.items():
            inner = sum(int(child.get(name)) for child in suite.findall("testsuite"))
            assert int(suite.get(name)) == own[key] + inner

    # Python's splitlines knows more line endings than any TAP reader does.
    results = [line for line in tap.splitlines() if re.match(r"\s*(not )?ok\b", line)]
    suite_count = len(list(xml[0].iter("testsuite"))) - 1
    assert len(results) == sum(expected.values()) + suite_count


def case_names(item, path):
    """Each test's classname and own name, in the XML's order."""
    if not item.is_suite:
        return [(".".join(path), shown(item.name))]
    return [pair for each in item.members for pair in case_names(each, path + [shown(item.name)])]


def check_case_names(xml, own_pairs):
    """This follows the rule word for word, however slowly."""
    expected = []
    for classname, name in own_pairs:
        pair = classname, name
        if pair in expected:
            numbered = ((classname, f"{name} ({number})") for number in count(2))
            pair = next(each for each in numbered if each not in expected and each not in own_pairs)
        expected.append(pair)

    found = [(case.get("classname"), case.get("name")) for case in xml.iter("testcase")]
    assert found == expected, (found, expected)


def check_xml_texts(element, item):
    """The parser has to give back each name, reason and output, and find no other element."""

    def lines(raw):
        return "\n".join(shown_lines(raw))

    def message(reason):
        return {"message": next((line for line in shown_lines(reason) if line.strip(" \t")), "")}

    def output(raw):
        return [("system-out", {}, lines(raw))] if raw and not is_ok(item) else []

    expected = []
    if item.is_suite:
        if item.status == "unfinished":
            mark = {"name": "unfinished", "value": shown(item.reason)}
            expected += [("properties", {}, ""), ("property", mark, "")]
    elif item.status == "unfinished":
        expected += [("error", {"type": "unfinished", **message(item.reason)}, lines(item.reason))]
    elif item.status != "passed":
        tag = "failure" if item.status == "failed" else "skipped"
        expected += [(tag, message(item.reason), lines(item.reason))]

    for printed, reason in item.attempts:
        expected += [("flakyFailure" if is_ok(item) else "rerunFailure", message(reason), "")]
        expected += [("stackTrace", {}, lines(reason)), *output(printed)]

    members = [child for child in element if child.tag in ("testsuite", "testcase")]
    others = [each for child in element if child not in members for each in child.iter()]
    found = [(each.tag, each.attrib, each.text or "") for each in others]
    assert found == expected + output(item.output), (found, expected)
    assert element.tag == ("testsuite" if item.is_suite else "testcase")
    if item.is_suite:
        assert element.get("name") == shown(item.name) and element.get("classname") is None
    for child, member in zip(members, item.members or [], strict=True):
        check_xml_texts(child, member)


def check_marker(element, run):
    assert element.get("name") == "cut short"
    [only] = element
    check_xml_texts(only, marker_for(run))


def check_xml(xml, run, has_marker):
    outermost, *markers = xml
    assert xml.get("name") == shown(run.name)
    check_xml_texts(outermost, run)
    assert len(markers) == has_marker
    for marker in markers:
        check_marker(marker, run)
    marker_names = [(shown(run.name), marker_for(run).name.decode()) for _ in markers]
    check_case_names(xml, case_names(run, []) + marker_names)
