# Notes

## Open questions about the spec
- **Which formats?** The spec names neither. The line report is TAP 14 with subtests, and the XML summary is JUnit's format, since test tools already read those.
- **Can a retry follow an outcome?** It can't here: an outcome may be printed at once, so it's final. A runner calls `retry` for a failed attempt that it will repeat, and `end_test` for the last one.
- **What if a suite's end arrives before its tests' outcomes?** It's taken to mean that nothing more will start in the suite, which closes when its last member does. The tests aren't marked unfinished.
- **Is a running test's output a complete part?** It's taken not to be. It's kept until the test ends, so that the output of parallel tests is never mixed.

## Rules that must always hold
1. Each test is counted exactly once, however often it was retried.
2. A suite's totals are the sum of what's in it.
3. A test that never finished is never reported as passing, and nor is a suite or a run that was cut short.
4. Nothing that a test prints, and no name or message, can be mistaken for a result line or for XML markup.
5. Both reports are well nested, wherever the run stops: every suite that's opened is closed, and holds just its own members.
6. A result is held back only while printing it would break the nesting.
7. An event that's refused changes nothing.
