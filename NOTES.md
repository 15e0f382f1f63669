# Notes

## Open questions about the spec
- **Which formats?** The spec names neither. The line report is TAP with subtests, and the XML summary is JUnit's format, since test tools already read those. The first line says version 13, since Perl's `prove` rejects 14.
- **Can a retry follow an outcome?** It can't here: an outcome may be printed at once, so it's final. A runner calls `retry` for a failed attempt that it will repeat, and `end_test` for the last one.
- **What if a suite's end arrives before its tests' outcomes?** It's taken to mean that nothing more will start in the suite, which closes when its last member does. The tests aren't marked unfinished.
- **Is a running test's output a complete part?** It's taken not to be. It's kept until the test ends, so that the output of parallel tests is never mixed.
- **Can a suite fail by itself,** as when its set-up crashes? It can't here. A suite that's ended with no bad test in it passes, so a runner has to report the crash as a test. `end_suite` could take an outcome instead.
- **May two tests in a suite have the same name?** They may, and then the XML gives them the same `name` and `classname`. A reader that merges such tests could hide one that failed. The second could be refused, or be shown with its id.
- **Is `\#` safe enough in a name?** It's TAP 14's escape, and Perl's parser follows it. To a reader that knows no escapes, a failed test named `x # TODO` looks excused. `\x23` would be safe for those too, but no reader would turn it back into `#`.

## Rules that must always hold
1. Each test is counted exactly once, however often it was retried.
2. A suite's totals are the sum of what's in it, and every count in the XML is the sum of what's inside that element.
3. A test that never finished is never reported as passing, and nor is a suite or a run that was cut short. Such a run always has a test case with a failure or an error in its XML.
4. Nothing that a test prints, and no name or message, can be mistaken for a result line or for XML markup.
5. Both reports are well nested, wherever the run stops: every suite that's opened is closed, and holds just its own members.
6. A result is held back only while printing it would break the nesting.
7. An event that's refused changes nothing.
8. No call of a report panics or hangs, since that would lose the report of the whole run.

## Other rules
- Totals count tests, and never suites or attempts. A test that passes on a retry counts as passed.
- In a `# totals:` line, the number of tests has commas and the other counts don't, as in `1,200 tests: 1200 passed`.
- A suite is `not ok` if a test in it failed or didn't finish, or if the run stopped before the suite closed. An empty suite or run passes.
- A test that the caller ends as `:unfinished` fails its suite and the run, but doesn't cut the run short.
- The line report has results in the order that they could be written. When a suite closes, the complete results that were held go first, and only then is another running suite entered. The XML has them in the order that they started.
- The line report ends with the run's plan and totals. If the run was cut short, `Bail out!` comes just before them.
- The first call of `finish` or `cut_short` decides how the run ended. Later ones return the same summary with no lines, and any other event is refused.
- Output for a test is refused once the test has ended, and for a suite once it has closed.
- In output and failure messages, LF, CR LF and a lone CR each end a line. Other control characters (color codes too, but not tabs), Unicode line separators and direction marks, and invalid UTF-8 are shown byte by byte, as in `\x1b`. So are line breaks in anything that goes on a result line or in `Bail out!`, where `\` and `#` also get a backslash.
- In the XML, an unfinished test is an `<error type="unfinished">`. An earlier attempt is a `<flakyFailure>` if the test then passed or was skipped, and otherwise a `<rerunFailure>`. Only tests and suites that failed or didn't finish have their output there.
- The XML wraps the run in one `<testsuite>` with the report's name. A test's `classname` is that name and its suites' names, joined by dots.
- The marker's suite has no `unfinished` property. The run's own suite has one, and so does each suite that was still open.
- Neither report has times.
