"""Runs events through the package by way of tests/replay.stet. Only this file knows how to talk to
that program. Names, reasons and output are bytes, and a parent of None is the top of the run."""
import subprocess
import sys
from functools import cache
from pathlib import Path


def start_suite(suite, parent, name):
    return f"suite {suite} {optional(parent)} {name.hex()}"


def start_test(test, parent, name):
    return f"test {test} {optional(parent)} {name.hex()}"


def add_output(printer, output):
    return f"output {printer} {output.hex()}"


def set_time(micros):
    """Gives the time, which may be None, of the events that follow and of the run's ending."""
    return f"now {optional(micros)}"


def begin_attempt(test):
    return f"begin {test}"


def retry(test, reason):
    return f"retry {test} {reason.hex()}"


def end_test(test, status, reason=b""):
    return f"{status} {test} {reason.hex()}"


def end_suite(suite):
    return f"end {suite}"


def cut_suite(suite, reason):
    return f"cut {suite} {reason.hex()}"


def optional(value):
    return "-" if value is None else value


def test_queued_by(event):
    """Returns the test that this event starts or retries, if there is one."""
    kind, subject = event.split(" ")[:2]
    return subject if kind in ("test", "retry") else None


@cache
def program():
    """Scripts run side by side, so each has a build of its own."""
    path = f"tmp/replay_{Path(sys.argv[0]).stem}"
    subprocess.run(["stet", "build", "tests/replay.stet", "-o", path], check=True)
    return path


def reports(events, name=b"tests", cut_reason=None, timeout=30):
    """Returns the line report and the XML. The run is finished, unless there's a reason to cut it
    short."""
    sent = "".join(f"{event}\n" for event in events).encode()
    command = [program(), name.hex()] + ([] if cut_reason is None else [cut_reason.hex()])
    printed = subprocess.check_output(command, input=sent, timeout=timeout)
    tap, start, xml = printed.decode().partition("<?xml ")
    return tap, start + xml
