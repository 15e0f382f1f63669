# Notes

## Open questions about the spec
None.

## Rules that must always hold
1. Each test is counted exactly once, however often it was retried.
2. A suite's totals are the sum of what's in it, and every count in the XML is the sum of what's inside that element.
3. A test that never finished is never reported as passing, and nor is a suite or a run that was cut short. A run that was cut short, or that has a suite that was, always has a test case with a failure or an error in its XML.
4. Nothing that a test prints, and no name or message, can be mistaken for a result line or for XML markup.
5. Both reports are well nested, wherever the run stops: every suite that's opened is closed, and holds just its own members.
6. A result is held back only while printing it would break the nesting.
7. An event that's refused changes nothing.
8. No call of a report panics or hangs, since that would lose the report of the whole run.
9. No two test cases in the XML have the same `classname` and `name`, as the XML shows them.
10. Up to the limit of 1,000,000,000 seconds, the time shown for a suite or the run is exactly the sum of those shown for the tests inside it, and both reports show the same times.
11. Times change nothing else. Without the `time` attributes and the `# time:` and `# slowest:` lines, both reports are byte for byte those of the same run without times. No event is refused for its time.
12. When a suite is cut short, a test or a suite that was already complete keeps its result and its time, and no test outside the suite is ended or changed.
13. A program that imports the package can be released, whichever calls it makes, with no proof work of its own. So a function that has a `proved require` is `internal` and never `pub`, which would make every importer's release prove the package again.
14. When a suite is cut short, both reports give the reason, on that suite or on a test inside it.

## Other rules
- Totals count tests, and never suites or attempts. A test that passes on a retry counts as passed.
- Each number in the totals is plain digits, as in `1200 tests: 1200 passed`, both in the line report and when totals are shown as text.
- The line report says that it's TAP version 13, since Perl's `prove` rejects 14.
- An outcome is final, so a retry can't follow it.
- A suite that's ended before its members doesn't mark them as unfinished.
- A running test's output is held until the test ends.
- A suite has no outcome of its own, so a runner has to report a crash in its set-up as a test.
- A suite is `not ok` if a test or a suite in it is, if it was cut short, or if the run stopped before the suite closed. Otherwise it passes, even if it's empty, and so does an empty run.
- Cutting a suite short also cuts short each suite in it that hadn't closed. One that holds a test which this same cut ended, at any depth, is a plain `not ok`, as if it had been ended by hand. Any other is marked `# unfinished`, with the reason in a comment after its output, and in the XML's `unfinished` property. Tests that had failed or were unfinished before the cut make no difference.
- A suite around the one that's cut short isn't cut short itself. If it had been ended and was waiting for nothing else, it closes as a plain `not ok`.
- A suite that's marked `# unfinished` gets no test case of its own when some test in the run failed or was unfinished.
- When a suite is cut short, the members that this ends are written after those that were complete, and in the order that they started, whether they're tests or suites. A suite that the report is already inside closes first.
- The time that it takes to cut a suite short depends on what's in that suite, and not on the size of the run.
- A test that the caller ends as `:unfinished` fails its suite and the run, but doesn't cut the run short.
- The line report has results in the order that they could be written. When a suite closes, the complete results that were held go first, and only then is another running suite entered. The XML has them in the order that they started.
- The line report ends with the run's plan, its time, its slowest tests and its totals, in that order. If the run was cut short, `Bail out!` comes just before the plan.
- The first ending decides how the run ended, and when, even if it has no time and a later one has. Later ones return the same summary with no lines, and any other event is refused.
- Output for a test is refused once the test has ended, and for a suite once it has closed.
- In output and failure messages, LF, CR LF and a lone CR each end a line. Other control characters (color codes too, but not tabs), Unicode line separators and direction marks, and invalid UTF-8 are shown byte by byte, as in `\x1b`. So are line breaks in anything that goes on a result line or in `Bail out!`, where `\` and `#` also get a backslash.
- In the XML, an unfinished test is an `<error type="unfinished">`. An earlier attempt is a `<flakyFailure>` if the test then passed or was skipped, and otherwise a `<rerunFailure>`. Only tests and suites that failed or didn't finish have their output there.
- Each `message` in the XML is the reason's first line that holds something other than spaces and tabs, untrimmed. It's empty if there's no such line. The whole reason is in the element's text.
- The XML wraps the run in one `<testsuite>` with the report's name. A test's `classname` is that name and its suites' names, joined by dots.
- If test cases would have the same `classname` and `name`, the first in the XML keeps its name. Each later one gets the smallest number from 2 up, as in `adds (2)`, that gives a pair that no earlier test case was given and that none has by its own name, even a later one. The marker comes last, and follows this rule too. The line report has the names as they were given.
- The marker's suite has no `unfinished` property. If the run was cut short, its own suite has one, and so does each suite that was still open.
- If several suites were cut short, the marker has the reason of the one that started first. If the run was cut short too, there's only the run's marker.
- A beginning is refused wherever a retry would be, for the same reason. Otherwise it's refused as `already_begun` if that attempt has begun. A retry ends the attempt even if it has no time.
- A test's or a suite's `# time:` line comes before its output and its other comments. In the XML, `time` is the last attribute. The marker and its suite have none.
- Of the slowest tests, those with equal times go in the order that they started. That includes any that are at the limit.
- A `# slowest:` line has each name as a result line does, so it has no number from the XML, and a ` > ` in a name isn't escaped. It leaves out the report's name.
- A run without times is about as fast and as small as if the package had none.
