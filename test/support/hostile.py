"""Generates runs whose names, reasons and output try to break the reports."""
from support import model, replay
from support.model import MARKER_NAME, Item

STATUSES = ["passed", "failed", "skipped", "unfinished"]
HOSTILE = [
    "ok 1", "not ok 2", "1..3", "Bail out!", "# Subtest: x", " # TODO", " # SKIP", "pragma +strict",
    "  ---", "\\", "#", " ", "\n", "\r", "\r\n", "\t", "\0", "\v", "\f", "\x1b[1A", "\x1c", "\x85",
    "\u2028", "\ufffe", "\uffff", "]]>", "</testcase>", "<!--", "&", "&#0;", '"', "'", "日本",
    "&amp;", "\u202e", '"/><testcase name="',
]

# Names that are the same once they're escaped, numbered or joined by dots.
ALIKE_TESTS = [
    "t", "t", "t", "t (2)", "t (3)", "t (2) (2)", "t (02)", "t (1)", "", " (2)", "\x1b", "\\x1b",
    "\x1b (2)", "\\x1b (3)", "<", "&lt;", "< (2)", MARKER_NAME, f"{MARKER_NAME} (2)",
]
ALIKE_SUITES = ["a", "a.a", "", ".", "\x1b", "\\x1b"]
INVALID_UTF8 = [b"\xff", b"\x80", b"\xc0\x8a", b"\xe6\x97", b"\xed\xa0\x80"]

# One that's listed twice is twice as likely.
ACTIONS = [
    "start suite", "start suite", "close suite", "start test", "start test", "print", "print",
    "retry", "end test", "end test",
]


def hostile_text(rng):
    return "".join(rng.choices(HOSTILE, k=rng.randrange(6))).encode()


class HostileRun:
    """Some `events`, which may stop anywhere, and the `tree` that they describe."""

    def __init__(self, rng, is_nested, has_alike_names=False, has_suite_cuts=False):
        self.rng = rng
        self.is_nested = is_nested
        self.has_alike_names = has_alike_names
        self.has_suite_cuts = has_suite_cuts
        self.events = []
        self.tree = Item(hostile_text(rng), members=[])

        # An item's number is its id. The last two lists have the ids of those that haven't ended.
        self.items, self.suites, self.tests = {}, [], []
        for _ in range(rng.randrange(300)):
            self.add_event()

    def add_event(self):
        """An action that has nothing to act on starts a test instead."""
        action = self.rng.choice(ACTIONS)
        parent = self.rng.choice(self.suites + [None])
        text = hostile_text(self.rng)
        if action == "start suite" and self.is_nested:
            self.start_suite(parent, text)
        elif action == "close suite" and self.suites:
            if self.has_suite_cuts and self.rng.randrange(2) == 0:
                self.cut_suite(text)
            else:
                self.end_suite()
        elif action == "print" and self.tests:
            self.add_output(text)
        elif action == "retry" and self.tests:
            self.retry(text)
        elif action == "end test" and self.tests:
            self.end_test(text)
        else:
            self.start_test(parent, text)

    def start_suite(self, parent, text):
        name = self.rng.choice(ALIKE_SUITES).encode() if self.has_alike_names else text
        suite = self.add_item(parent, Item(name, members=[]))
        self.suites.append(suite)
        self.events.append(replay.start_suite(suite, parent, name))

    def start_test(self, parent, text):
        name = self.rng.choice(ALIKE_TESTS).encode() if self.has_alike_names else text
        test = self.add_item(parent, Item(name))
        self.tests.append(test)
        self.events.append(replay.start_test(test, parent, name))

    def add_item(self, parent, item):
        item.number = len(self.events)
        self.items[item.number] = item
        (self.tree if parent is None else self.items[parent]).members.append(item)
        return item.number

    def add_output(self, text):
        printer = self.rng.choice(self.tests + self.suites)
        text += self.rng.choice(INVALID_UTF8 + [self.rng.randbytes(2)]) + hostile_text(self.rng)
        self.items[printer].output += text
        self.events.append(replay.add_output(printer, text))

    def retry(self, reason):
        test = self.items[self.rng.choice(self.tests)]
        test.attempts.append((test.output, reason))
        test.output = b""
        self.events.append(replay.retry(test.number, reason))

    def end_test(self, reason):
        test = self.tests.pop(self.rng.randrange(len(self.tests)))
        status = self.rng.choice(STATUSES)
        model.end_test(self.items[test], status, reason)
        self.events.append(replay.end_test(test, status, reason))

    def end_suite(self):
        suite = self.suites.pop(self.rng.randrange(len(self.suites)))
        self.items[suite].has_ended = True
        self.events.append(replay.end_suite(suite))

    def cut_suite(self, reason):
        """It may be one that has ended, and is waiting for its members."""
        suites = [item for item in self.items.values() if item.is_suite]
        suite = self.rng.choice([item for item in suites if not model.is_complete(item)])
        model.cut_suite(suite, reason)
        self.suites = [each for each in self.suites if not self.items[each].has_ended]
        self.tests = [each for each in self.tests if not self.items[each].has_ended]
        self.events.append(replay.cut_suite(suite.number, reason))


def with_times(rng, events):
    """Gives most events a time, and begins most attempts."""
    timed = []
    for event in events:
        timed += [replay.set_time(rng.choice([None, *range(-500_001, 3_000_000, 500_000)])), event]
        test = replay.test_queued_by(event)
        if test is not None and rng.randrange(4) > 0:
            timed += [replay.set_time(rng.choice([-1, 0, 499_999])), replay.begin_attempt(test)]
    return timed
