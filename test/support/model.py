"""A plain model of a run, and of how the reports show its text."""
import re
from dataclasses import dataclass, field

MARKER_NAME = "the run was cut short"

# What NOTES.md says is shown byte by byte. The last range stands for bytes that aren't UTF-8.
SPELLED_OUT = re.compile(
    "[\0-\x08\n-\x1f\x7f-\x9f\u061c\u200e\u200f\u2028-\u202e\u2066-\u2069\ufffe\uffff"
    "\udc80-\udcff]"
)


@dataclass
class Item:
    """A test or a suite, with the bytes that were sent for it. Only a suite has members."""

    name: bytes
    members: list = None
    status: str = None
    reason: bytes = b""
    output: bytes = b""
    attempts: list = field(default_factory=list)
    number: int = None  # Its place in the order of starting.
    cut_by: int = None  # The number of the suite whose cut ended it, if one did.


def is_ok(item):
    return item.status in ("passed", "skipped")


def is_complete(item):
    return item.status is not None and all(map(is_complete, item.members or []))


def all_inside(suite):
    return [each for member in suite.members or [] for each in [member, *all_inside(member)]]


def cut_short(suite, reason):
    for item in [each for each in [suite, *all_inside(suite)] if not is_complete(each)]:
        item.status, item.reason, item.cut_by = "unfinished", reason, suite.number


def settle(item, reason):
    """Gives the item and all that's in it a final status, and says if they had all ended."""
    if not all([item.status, *(settle(member, reason) for member in item.members or [])]):
        item.status, item.reason = "unfinished", reason
        return False

    if item.members is not None:
        item.status = "passed" if all(map(is_ok, item.members)) else "failed"
        tests = [each for each in all_inside(item) if each.members is None]
        if item.cut_by is not None and all(test.cut_by != item.cut_by for test in tests):
            item.status = "unfinished"
    return True


def needs_marker(is_cut_short, statuses):
    return is_cut_short and statuses["failed"] == statuses["unfinished"] == 0


def marker_for(run):
    if run.status == "unfinished":
        name, cause = MARKER_NAME, run
    else:
        cut = [item for item in all_inside(run) if item.cut_by is not None]
        name, cause = "a suite was cut short", min(cut, key=lambda item: item.number)
    return Item(name.encode(), status="unfinished", reason=cause.reason)


def shown(raw):
    def spell(match):
        return "".join(f"\\x{byte:02x}" for byte in match[0].encode(errors="surrogateescape"))

    return SPELLED_OUT.sub(spell, raw.decode(errors="surrogateescape"))


def shown_lines(raw):
    return [shown(line) for line in raw.splitlines()]
