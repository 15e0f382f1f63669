# Reviews

## 2027-01-08, at 6f7c0fd (after "Cut one suite short when its worker dies")
No bug was found in what the package returns.

### What was tried
- 20,000 random runs against a separate model, with nested suites, retries, output, times, cuts of suites and both endings. Each result, count, time, reason and marker matched in both reports. The model took the order of a suite's result lines from the report, so it didn't check that.
- Every Unicode character in names, reasons and output, and text that looks like TAP or XML. The XML parsed, and no line was split. Times at the limit, and nearly 2^63 microseconds either side of zero, were right.
- Ten shapes at sizes of 100,000 and 400,000, such as retries of one test, chunks of output, clashing names, and suites that are cut short together, one by one or in reverse. Time grew in step with size, and none took over 4 s. A cut through 5,000 nested suites took 0.4 s.
- A new project that imports the package, with 200 workers that share a report and cut their own suites short, on one core and on four.

### For the owner to decide
Each of these was seen, and could hurt a user. The worst is first.

1. **Workers on several cores can print the lines out of order.** 200 jobs under `cores.map` shared a report through a `locked port`. Each ended 8 of its suite's 10 tests and cut the suite short, with `Stdout.write(Reporter.take_lines())` after each of those events, as README.md advises. In 76 of 100 runs the printed report was badly nested, as when `not ok 9 - s54/8` came under `# Subtest: s75`. The package hands the lines out in order, but another core can print between the two calls. With both inside `atomic Reporter { … }`, or with tasks on one core as in the demo, 50 of 50 runs were right. Should the advice on printing, and the demo, show this?
2. **A worker's death leaves no trace if one of its tests had already failed.** Start `db` and its test `a`, end `a` as failed, and cut `db` short with `segfault`. Both reports are byte for byte those of a run in which `db` was ended normally, and `segfault` is in neither. A runner that only starts each test as it reaches it has lost the rest of the suite, and a reader sees one ordinary failure. Had `a` passed, both reports would give the reason. NOTES.md chooses this, but the ticket only asks for a plain `not ok` where the cut marked a test. Should the suite show the reason whenever no test does?
3. **An unrelated failure hides a dead suite from a CI page.** Cut the empty suite `db` short, and fail a test outside it. The XML has no marker, and `db` has `errors="0"`, so only its `unfinished` property shows what happened. The run is red, but a page that lists test cases shows just the other failure. Likewise, two such suites get one marker, with the reason of the first. README.md and NOTES.md say so. Should each such suite get a test case?
4. **Perl's `prove` prints "All tests successful" and "Result: PASS" for a run that was cut short between tests.** Pass one test at the top, and call `cut_short("deadline")`. It also prints the bail-out, and exits with 255. README.md warns of this.
