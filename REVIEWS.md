# Reviews

## 2027-01-08, at 6f7c0fd (after "Cut one suite short when its worker dies")
No bug was found in what the package returns.

### What was tried
- 20,000 random runs against a separate model, with nested suites, retries, output, times, cuts of suites and both endings. Each result, count, time, reason and marker matched in both reports. The model took the order of a suite's result lines from the report, so it didn't check that.
- Every Unicode character in names, reasons and output, and text that looks like TAP or XML. The XML parsed, and no line was split. Times at the limit, and nearly 2^63 microseconds either side of zero, were right.
- Ten shapes at sizes of 100,000 and 400,000, such as retries of one test, chunks of output, clashing names, and suites that are cut short together, one by one or in reverse. Time grew in step with size, and none took over 4 s. A cut through 5,000 nested suites took 0.4 s.
- A new project that imports the package, with 200 workers that share a report and cut their own suites short, on one core and on four.

### For the owner to decide
Each of these was seen, and could hurt a user. The worst is first.

1. **Workers on several cores can print the lines out of order.** 200 jobs under `cores.map` shared a report through a `locked port`. Each ended 8 of its suite's 10 tests and cut the suite short, with `Stdout.write(Reporter.take_lines())` after each of those events, as README.md advises. In 76 of 100 runs the printed report was badly nested, as when `not ok 9 - s54/8` came under `# Subtest: s75`. The package hands the lines out in order, but another core can print between the two calls. With both inside `atomic Reporter { … }`, or with tasks on one core as in the demo, 50 of 50 runs were right. Should the advice on printing, and the demo, show this?
2. **A worker's death leaves no trace if one of its tests had already failed.** Start `db` and its test `a`, end `a` as failed, and cut `db` short with `segfault`. Both reports are byte for byte those of a run in which `db` was ended normally, and `segfault` is in neither. A runner that only starts each test as it reaches it has lost the rest of the suite, and a reader sees one ordinary failure. Had `a` passed, both reports would give the reason. NOTES.md chooses this, but the ticket only asks for a plain `not ok` where the cut marked a test. Should the suite show the reason whenever no test does?
3. **An unrelated failure hides a dead suite from a CI page.** Cut the empty suite `db` short, and fail a test outside it. The XML has no marker, and `db` has `errors="0"`, so only its `unfinished` property shows what happened. The run is red, but a page that lists test cases shows just the other failure. Likewise, two such suites get one marker, with the reason of the first. README.md and NOTES.md say so. Should each such suite get a test case?
4. **Perl's `prove` prints "All tests successful" and "Result: PASS" for a run that was cut short between tests.** Pass one test at the top, and call `cut_short("deadline")`. It also prints the bail-out, and exits with 255. README.md warns of this.

## 2027-01-08, at 4856cf3 (a second look at the same code)
Two bugs were found, both in using the package from another project. None was found in the text of the reports.

### Bugs
1. **A program that imports the package and calls `finish()` can't be released.** Run `stet new runner tool empty`, and in it `stet add PATH_TO_THIS_FOLDER acme/testreport`. Put this in src/main.stet, commit, and run `stet release`:

   ```stet
   import acme/testreport { Report }

   fn main() {
     var report = Report("nightly")
     Stdout.write(report.finish().lines)
   }
   ```

   - **The right answer** is a release. SPEC.md asks for a package that other programs import, and `finish` is how a run normally ends. With the package as it was at 3b58833, before the last ticket, this program is released.
   - **What it did:** `release: FAILED: 2 claims aren't proved (deps/acme.testreport/ledger.stet:575, deps/acme.testreport/ledger.stet:593)`. For each, "the search reached its limit". It fails with an empty `STET_CACHE` too, after 54 s. So do the importer's `stet prove` and `stet prove --thorough`. It doesn't help to run it again, to run `stet prove deps` first, or to copy in the package's proofs/found/.
   - **How far it goes.** It also fails for demo/main.stet as an importer, which is released with 3b58833, and for README.md's first example with `finish()` in place of `cut_short`. That example is released as it's written, and so is the program above with `cut_short`. The importer's `stet build` and `stet prove deps` pass, and so does the package's own `stet release`. No test releases an importer.
2. **README.md's first example loses the XML if it gets there more than 5 s after a deadline.** Rename its `main` to `example`, and call it inside `tasks.limit_waits(100ms, …)` after a loop that computes for 6 s, as a slow test might.
   - **The right answer** is a saved report.xml. The example says of its save, "This works in a canceled task too", and gives no limit. A run that overran is the one whose summary matters most.
   - **What it did:** it printed the line report, logged `error: "report.xml": it was stopped`, and exited with 1. The report.xml that was already there stayed, so a CI page would show an earlier run's results. A 6 s wait in a cleanup did the same. After 4 s, the file was saved.

### For the owner to decide
The four questions above are still open, and there's one more.

5. **A failure whose reason begins with a line break has `message=""` in the XML.** That's how `"\nExpected: is <5>\n     but: was <3>"` comes out, since the message is the reason's first line. The element's text has all of it, but a page that lists only messages shows nothing. Should it be the first line that isn't blank?

### What was tried
- The order of the line report, which the last review left out. In 20,000 random runs with cuts and both endings, each header and result came in the order and at the depth that a separate model of NOTES.md gave.
- Cutting a suite short against ending its tests and suites by hand, in 2,861 of those runs. The XML was the same, and so were the lines, apart from their order and numbers.
- SIGINT or SIGTERM at a random moment, 120 times, to 100 workers that share a report on one core and print to a pipe that fills. Each report was well nested and had all 5,000 tests, and the XML agreed. A runner that hung and was killed had printed each earlier result.
- Memory. A million held tests took 442 MB, or 478 MB with times, about as README.md says. 1.5 GB of output from tests and suites that passed or were skipped took 13 MB. One failed test with 1 GB of output took 7 s and 3.9 GB. 900,000 refusals took 0.4 s, and a `--dev` build wasn't slow either.
- Both reports as a name, a reason and output of another run, three deep. Java's XML parser and Perl's `prove` each saw just the one test.
- Which characters beyond ASCII are escaped. They're those that NOTES.md lists, and U+FFFE, U+FFFF and the private U+10FE80 to U+10FEFF.
