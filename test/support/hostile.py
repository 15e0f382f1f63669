"""Generates runs whose names, reasons and output try to break the reports."""
from support import replay
from support.model import MARKER_NAME, Item, cut_short, is_complete

STATUSES = ["passed", "failed", "skipped", "unfinished"]
HOSTILE = [
    "ok 1", "not ok 2", "1..3", "Bail out!", "# Subtest: x", " # TODO", " # SKIP", "pragma +strict",
    "  ---", "\\", "#", " ", "\n", "\r", "\r\n", "\t", "\0", "\v", "\f", "\x1b[1A", "\x1c", "\x85",
    "\u2028", "\ufffe", "\uffff", "]]>", "</testcase>", "<!--", "&", "&#0;", '"', "'", "日本",
    "&amp;", "\u202e", '"/><testcase name="',
]

# Names that are the same once they're escaped, numbered or joined by dots.
ALIKE_TESTS = [
    "t", "t", "t", "t (2)", "t (3)", "t (2) (2)", "t (02)", "t (1)", "", " (2)", "\x1b", "\\x1b",
    "\x1b (2)", "\\x1b (3)", "<", "&lt;", "< (2)", MARKER_NAME, f"{MARKER_NAME} (2)",
]
ALIKE_SUITES = ["a", "a.a", "", ".", "\x1b", "\\x1b"]
INVALID_UTF8 = [b"\xff", b"\x80", b"\xc0\x8a", b"\xe6\x97", b"\xed\xa0\x80"]


def hostile_text(rng):
    return "".join(rng.choices(HOSTILE, k=rng.randrange(6))).encode()


def hostile_run(rng, is_nested, has_alike_names, has_cuts):
    """Returns some events, which may stop anywhere, and the tree that they describe."""
    run = Item(hostile_text(rng), members=[], status="ended")
    items, events, suites, running = {None: run}, [], [], []
    for number in range(rng.randrange(300)):
        action, parent, text = rng.randrange(10), rng.choice(suites + [None]), hostile_text(rng)
        if action == 2 and suites and has_cuts and rng.randrange(2) == 0:
            waiting = [key for key in items if key is not None and items[key].members is not None]
            suite = rng.choice([key for key in waiting if not is_complete(items[key])])
            events.append(replay.cut_suite(suite, text))
            cut_short(items[suite], text)
            suites = [key for key in suites if items[key].cut_by is None]
            running = [key for key in running if items[key].cut_by is None]
        elif action == 2 and suites:
            suite = suites.pop(rng.randrange(len(suites)))
            events.append(replay.end_suite(suite))
            items[suite].status = "ended"
        elif action < 5 or not running:
            is_suite = action < 2 and is_nested
            if has_alike_names:
                text = rng.choice(ALIKE_SUITES if is_suite else ALIKE_TESTS).encode()
            start = replay.start_suite if is_suite else replay.start_test
            events.append(start(number, parent, text))
            (suites if is_suite else running).append(number)
            items[number] = Item(text, members=[] if is_suite else None, number=number)
            items[parent].members.append(items[number])
        elif action < 7:
            printer = rng.choice(running + suites)
            text += rng.choice(INVALID_UTF8 + [rng.randbytes(2)]) + hostile_text(rng)
            events.append(replay.add_output(printer, text))
            items[printer].output += text
        elif action == 7:
            test = rng.choice(running)
            events.append(replay.retry(test, text))
            items[test].attempts.append((items[test].output, text))
            items[test].output = b""
        else:
            test, status = running.pop(rng.randrange(len(running))), rng.choice(STATUSES)
            events.append(replay.end_test(test, status, text))
            items[test].status, items[test].reason = status, text

    return events, run


def with_times(rng, events):
    """Gives most events a time, and begins most attempts."""
    timed = []
    for event in events:
        timed += [replay.set_time(rng.choice([None, *range(-500_001, 3_000_000, 500_000)])), event]
        test = replay.test_queued_by(event)
        if test is not None and rng.randrange(4) > 0:
            timed += [replay.set_time(rng.choice([-1, 0, 499_999])), replay.begin_attempt(test)]
    return timed
