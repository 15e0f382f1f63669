"""A plain model of a run, and of how the reports show its text."""
import re
from dataclasses import dataclass, field

MARKER_NAME = "the run was cut short"

# What NOTES.md says is shown byte by byte. The last range stands for bytes that aren't UTF-8.
SPELLED_OUT = re.compile(
    "[\0-\x08\n-\x1f\x7f-\x9f\u061c\u200e\u200f\u2028-\u202e\u2066-\u2069\ufffe\uffff"
    "\udc80-\udcff]"
)


@dataclass
class Item:
    """A test or a suite, with the bytes that were sent for it. Only a suite has members."""

    name: bytes
    members: list = None
    has_ended: bool = False
    status: str = None  # A test gets one when it ends, and a suite from `settle`.
    reason: bytes = b""
    output: bytes = b""
    attempts: list = field(default_factory=list)
    number: int = None  # Its place in the order of starting.
    cut_by: int = None  # The number of the suite whose cut ended it, if one did.

    @property
    def is_suite(self):
        return self.members is not None


def is_ok(item):
    return item.status in ("passed", "skipped")


def is_complete(item):
    return item.has_ended and all(map(is_complete, item.members or []))


def all_inside(suite):
    return [each for member in suite.members or [] for each in [member, *all_inside(member)]]


def tests_inside(suite):
    return [item for item in all_inside(suite) if not item.is_suite]


def end_test(test, status, reason):
    test.has_ended, test.status, test.reason = True, status, reason


def cut_suite(suite, reason):
    for item in [each for each in [suite, *all_inside(suite)] if not is_complete(each)]:
        item.has_ended, item.reason, item.cut_by = True, reason, suite.number
        if not item.is_suite:
            item.status = "unfinished"


def end_run(run, cut_reason):
    """The run is finished, unless there's a reason to cut it short."""
    run.has_ended = cut_reason is None
    settle(run, b"the run ended early" if cut_reason is None else cut_reason)


def settle(item, reason):
    """Gives the item and all that's in it a final status, and says if they had all ended."""
    if not all([item.has_ended, *(settle(member, reason) for member in item.members or [])]):
        item.status, item.reason = "unfinished", reason
        return False

    if item.is_suite:
        item.status = "passed" if all(map(is_ok, item.members)) else "failed"
        tests = tests_inside(item)
        if item.cut_by is not None and all(test.cut_by != item.cut_by for test in tests):
            item.status = "unfinished"
    return True


def is_anything_cut(run):
    """Whether the run or a suite in it was cut short."""
    return run.status == "unfinished" or any(item.cut_by is not None for item in all_inside(run))


def needs_marker(has_cut, statuses):
    return has_cut and statuses["failed"] == statuses["unfinished"] == 0


def marker_for(run):
    if run.status == "unfinished":
        name, cause = MARKER_NAME, run
    else:
        cut = [item for item in all_inside(run) if item.cut_by is not None]
        name, cause = "a suite was cut short", min(cut, key=lambda item: item.number)
    return Item(name.encode(), status="unfinished", reason=cause.reason)


def shown(raw):
    def spell(match):
        return "".join(f"\\x{byte:02x}" for byte in match[0].encode(errors="surrogateescape"))

    return SPELLED_OUT.sub(spell, raw.decode(errors="surrogateescape"))


def shown_lines(raw):
    return [shown(line) for line in raw.splitlines()]
