"""Checks the line report against the model, by TAP's rules and with Perl's parser."""
import re
import shutil
import subprocess
from collections import Counter
from itertools import groupby

from support.model import all_inside, is_ok, shown, shown_lines

# TAP 14's rule: a backslash escapes the next character, and a bare # starts the directive.
ESCAPED = r"((?:\\[\\#]|[^\\#])*)"
RESULT_LINE = re.compile(rf"(ok|not ok) \d+ - {ESCAPED}(?: # (SKIP|unfinished)(?: {ESCAPED})?)?")

# This reads TAP streams that are separated by NULs. For each, it prints the kinds of its lines, and
# how many results Perl's parser saw pass, fail and be skipped, then its other findings.
PERL_READER = r"""
use TAP::Parser;
for my $tap (split /\0/, do { local $/; <STDIN> }) {
    my $parser = TAP::Parser->new({ tap => $tap });
    while (my $line = $parser->next) { print $line->type, " " }
    my @counts = map { scalar $parser->$_ } qw(passed failed skipped todo parse_errors);
    print "| @counts\n";
}
"""

# A stream whose plan comes last, from `perldoc TAP::Parser::Grammar`. Perl doesn't enforce this.
TAP_GRAMMAR = re.compile(r"(version )?((comment|test|bailout) )*plan (comment )*")


def check_tap_texts(tap, run):
    """Each line has to be of a known kind, and give back the text that it was made from."""

    def unescaped(text):
        assert re.fullmatch(ESCAPED, text), text
        return re.sub(r"\\(.)", r"\1", text)

    found, expected = Counter(), Counter()
    for line in (line.lstrip(" ") for line in tap.splitlines()[1:]):
        if result := RESULT_LINE.fullmatch(line):
            verdict, name, directive, reason = result.groups("")
            found[verdict, unescaped(name), directive, unescaped(reason)] += 1
        elif heading := re.fullmatch(r"(# Subtest:|Bail out!)(?: (.*))?", line):
            found[heading[1], unescaped(heading[2] or "")] += 1
        elif not re.fullmatch(r"1\.\.\d+|# totals: [\w ,:]+", line):
            found[line] += 1

    for item in all_inside(run):
        directive = {"skipped": "SKIP", "unfinished": "unfinished"}.get(item.status, "")
        reason = shown(item.reason) if item.status == "skipped" else ""
        expected["ok" if is_ok(item) else "not ok", shown(item.name), directive, reason] += 1
        comments = [("output", item.output)]
        for number, (printed, why) in enumerate(item.attempts, 1):
            comments += [("output", printed)]
            comments += [(f"attempt {number} failed", why or b"no reason given")]
        if item.is_suite:
            expected["# Subtest:", shown(item.name)] += 1
            if item.cut_by is not None and item.status == "unfinished":
                comments += [(item.status, item.reason)]
        elif not is_ok(item):
            comments += [(item.status, item.reason)]
        for label, raw in comments:
            expected.update(f"# {label}: {line}" for line in shown_lines(raw))

    if run.status == "unfinished":
        expected["Bail out!", shown(run.reason)] += 1
    assert found == expected, (found - expected, expected - found)


def streams(lines):
    """Perl's parser skips subtests, so this takes each one out as a stream of its own."""
    own = []
    for is_subtest, group in groupby(lines, lambda line: line.startswith("    ")):
        if is_subtest:
            yield from streams(line[4:] for line in group)
        else:
            own += group
    yield "".join(own)


def check_with_perl(tap, run):
    """The run and each of its suites have to be well-formed TAP, with their members' results."""
    if not shutil.which("perl"):
        return

    sent = "\0".join(streams(tap.splitlines(keepends=True))).encode()
    found, expected = Counter(), Counter()
    for line in subprocess.check_output(["perl", "-e", PERL_READER], input=sent).splitlines():
        kinds, counts = line.decode().split("| ")
        assert TAP_GRAMMAR.fullmatch(kinds), kinds
        found[counts] += 1

    for suite in [run, *all_inside(run)]:
        if suite.is_suite:
            ok = sum(map(is_ok, suite.members))
            skipped = sum(member.status == "skipped" for member in suite.members)
            expected[f"{ok} {len(suite.members) - ok} {skipped} 0 0"] += 1
    assert found == expected, (found - expected, expected - found)
