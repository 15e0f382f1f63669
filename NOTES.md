# Notes

## Open questions about the spec
None.

## Rules that must always hold
1. Each test is counted exactly once, however often it was retried.
2. A suite's totals are the sum of what's in it, and every count in the XML is the sum of what's inside that element.
3. A test that never finished is never reported as passing, and nor is a suite or a run that was cut short. A run that was cut short, or that has a suite that was, always has a test case with a failure or an error in its XML.
4. Nothing that a test prints, and no name or message, can be mistaken for a result line or for XML markup.
5. Both reports are well nested, wherever the run stops: every suite that's opened is closed, and holds just its own members.
6. A result is held back only while printing it would break the nesting.
7. An event that's refused changes nothing.
8. No call of a report panics or hangs, since that would lose the report of the whole run.
9. No two test cases in the XML have the same `classname` and `name`, as the XML shows them.
10. Up to the limit of 1,000,000,000 seconds, the time shown for a suite or the run is exactly the sum of those shown for the tests inside it, and both reports show the same times.
11. Times change nothing else. Without the `time` attributes and the `# time:` and `# slowest:` lines, both reports are byte for byte those of the same run without times. No event is refused for its time.
12. When a suite is cut short, a test or a suite that was already complete keeps its result and its time, and no test outside the suite is ended or changed.
13. A program that imports the package can be released, whichever calls it makes, with no proof work of its own. So a function that has a `proved require` is `internal` and never `pub`, which would make every importer's release prove the package again.
14. When a suite is cut short, both reports give the reason, on that suite or on a test inside it.

## Other rules
These are the ones that neither SPEC.md nor README.md gives.

**Events**
- A suite has no outcome of its own, so a runner has to report a crash in its set-up as a test. An empty suite passes, and so does an empty run.
- Once a test has ended, its output, a retry and a beginning are all refused. A beginning is refused wherever a retry would be, for the same reason. A suite takes output until it closes.
- The first ending decides how the run ended, and when, even if it has no time and a later one has. Later ones return the same summary with no lines, and any other event is refused.
- The time that it takes to cut a suite short depends on what's in that suite, and not on the size of the run.

**The line report**
- It says that it's TAP version 13, since Perl's `prove` rejects 14.
- Results are in the order that they could be written. When a suite closes, the complete results that were held go first, and only then is another running suite entered. What a suite's cut ends comes after what was complete, in the order that it started, though a suite that the report is already inside closes first.
- A test's output is held until the test ends. A result line is followed by its `# time:` line, then its output and earlier attempts, and then its reason.
- A suite that the run's cut closes has no comment with the reason, since `Bail out!` gives it. A suite that closes because one inside it was cut short is a plain `not ok`.
- It ends with the run's plan, its time, its slowest tests and its totals, in that order. Any `Bail out!` comes just before the plan.
- A `# slowest:` line has each name as a result line does, and leaves out the report's. A ` > ` in a name isn't escaped.

**The XML**
- The run is wrapped in one `<testsuite>` with the report's name, and members are in the order that they started. A test's `classname` is that name and its suites' names, joined by dots.
- An earlier attempt is a `<flakyFailure>` if the test then passed or was skipped, and otherwise a `<rerunFailure>`. Only tests and suites that failed or didn't finish have their output there.
- Each `message` is the reason's first line that holds something other than spaces and tabs, untrimmed. It's empty if there's no such line. The whole reason is in the element's text.
- Test cases that share a `classname` and `name` are numbered in the XML's order, with the marker last. Each gets the smallest number from 2 up that gives a pair that no earlier test case was given and that none has by its own name, even a later one.
- There's at most one marker. It gives the run's reason if the run was cut short, and otherwise that of the first suite to start of those that were. Its suite has no `unfinished` property, while the run's cut puts one on the run's own suite and on each suite that it closes.

**Text**
- Each number in the totals is plain digits, as in `1200 tests: 1200 passed`, both in the line report and when totals are shown as text.
- In output and failure messages, LF, CR LF and a lone CR each end a line. Other control characters (color codes too, but not tabs), Unicode line separators and direction marks, and invalid UTF-8 are shown byte by byte, as in `\x1b`. So are line breaks in anything that goes on a result line or in `Bail out!`, where `\` and `#` also get a backslash.
