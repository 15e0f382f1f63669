test "interleaved suites come out nested, each line as soon as it can" {
  var report = Report()
  report.start_suite("math")
  report.start_suite("text")
  report.start_test("math/add", "math", "adds")
  report.start_test("math/div", "math", "divides")
  report.start_test("text/trim", "text", "trims")
  expect report.take_lines() == "TAP version 13\n"

  report.end_test("math/div", :failed("expected 2\ngot 3"))
  expect report.take_lines() == """
    # Subtest: math
        not ok 1 - divides
        # failed: expected 2
        # failed: got 3

    """

  report.end_test("text/trim", :skipped("needs a locale"))
  report.end_suite("math")
  expect report.take_lines() == ""

  report.end_test("math/add", :passed)
  expect report.take_lines() == """
        ok 2 - adds
        1..2
    not ok 1 - math
    # totals: 2 tests: 1 passed, 1 failed, 0 skipped, 0 unfinished
    # Subtest: text
        ok 1 - trims # SKIP needs a locale

    """
}

test "a name can't add a directive or a line" {
  var report = Report()
  report.start_test("a", name: "x \\# TODO\nok 2")
  report.end_test("a", :failed(""))
  expect report.take_lines() == tap.header + `not ok 1 - x \\\# TODO\\x0aok 2` + "\n"
}

test "a reason to skip a test or stop the run can't add a directive or a line" {
  var report = Report()
  report.start_test("a")
  report.end_test("a", :skipped("x \\# TODO\nok 2"))
  lines = report.cut_short("# y\r1..2").lines
  expect lines.lines()[1] == `ok 1 - a # SKIP x \\\# TODO\\x0aok 2`
  expect lines.lines()[2] == `Bail out! \# y\\x0d1..2`
}

test "an event that doesn't fit is refused" {
  var report = Report()
  report.start_suite("suite")
  report.start_test("test", "suite")
  expect report.start_test("suite") fails Refused { id: "suite", reason: :duplicate_id }
  expect report.start_test("new", "nope") fails Refused { id: "nope", reason: :unknown_id }
  expect report.start_test("new", "test") fails Refused { id: "test", reason: :not_a_suite }
  expect report.end_suite("test") fails Refused { id: "test", reason: :not_a_suite }
  expect report.end_test("suite", :passed) fails Refused { id: "suite", reason: :not_a_test }

  report.end_suite("suite")
  expect report.start_test("new", "suite") fails Refused { id: "suite", reason: :already_ended }
  expect report.end_suite("suite") fails Refused { id: "suite", reason: :already_ended }

  report.end_test("test", :failed(""))
  expect report.end_test("test", :passed) fails Refused { id: "test", reason: :already_ended }
  expect report.start_test("test") fails Refused { id: "test", reason: :duplicate_id }
}

test "a name isn't an id, and needn't be unique" {
  var report = Report("math")
  for id in ["1", "2"] { report.start_suite(id, name: "math") }
  for id in ["3", "4"] { report.start_test(id, "1", "math") }
  expect report.add_output("math", "") fails Refused { id: "math", reason: :unknown_id }
  report.start_test("math")
  expect report.finish().totals == Totals { unfinished: 3 }
}

expect "{Refused { id: "a/b", reason: :unknown_id }}" == `"a/b" was never started`

test "a run that's cut short closes its suites and marks what never finished" {
  var report = Report()
  report.start_suite("outer")
  report.start_suite("inner", "outer")
  report.start_suite("held")
  for (id, parent) in [("a", "inner"), ("b", "inner"), ("c", "held")] {
    report.start_test(id, parent)
  }

  report.end_test("a", :passed)
  report.end_test("c", :passed)
  summary = report.cut_short("killed")
  expect summary.status == :unfinished and summary.totals == Totals { passed: 2, unfinished: 1 }
  expect summary.lines == """
    TAP version 13
    # Subtest: outer
        # Subtest: inner
            ok 1 - a
            not ok 2 - b # unfinished
            # unfinished: killed
            1..2
        not ok 1 - inner # unfinished
        # totals: 2 tests: 1 passed, 0 failed, 0 skipped, 1 unfinished
        1..1
    not ok 1 - outer # unfinished
    # totals: 2 tests: 1 passed, 0 failed, 0 skipped, 1 unfinished
    # Subtest: held
        ok 1 - c
        1..1
    not ok 2 - held # unfinished
    # totals: 1 test: 1 passed, 0 failed, 0 skipped, 0 unfinished
    Bail out! killed
    1..2
    # totals: 3 tests: 2 passed, 0 failed, 0 skipped, 1 unfinished

    """
}

test "a run that's cut short with nothing running still doesn't pass" {
  var report = Report()
  report.start_test("a")
  report.end_test("a", :passed)
  summary = report.cut_short("")
  expect summary.status == :unfinished and summary.lines.contains("\nBail out!\n1..1\n")
}

// TAP only allows comments after the last plan, so a reader may stop there.
test "a reader that stops at the plan sees that the run was cut short" {
  var report = Report()
  report.start_test("a")
  report.end_test("a", :passed)
  (before_plan, after_plan) = report.cut_short("killed").lines.cut_text("1..1\n")
  expect before_plan == "TAP version 13\nok 1 - a\nBail out! killed\n"
  expect after_plan == "# totals: 1 test: 1 passed, 0 failed, 0 skipped, 0 unfinished\n"
}

test "finishing with a test still running cuts the run short" {
  var report = Report()
  report.start_test("a")
  summary = report.finish()
  expect summary.status == :unfinished and summary.totals == Totals { unfinished: 1 }
  expect summary.lines.contains("\nBail out! the run ended early\n1..1\n")
}

test "a test whose worker died fails the run without cutting it short" {
  var report = Report()
  report.start_test("a")
  report.end_test("a", :unfinished("# TODO"))
  summary = report.finish()
  expect summary.status == :failed and not summary.lines.contains("Bail out!")
  expect summary.lines.contains("\nnot ok 1 - a # unfinished\n# unfinished: # TODO\n")
}

test "the first ending stands, and later events are refused" {
  var report = Report()
  first = report.finish()
  expect first.status == :passed and first.lines.contains("\n1..0\n")
  expect report.cut_short("too late") == Summary { ..first, lines: "" }
  expect report.start_test("a") fails Refused { id: "a", reason: :run_is_over }
  expect report.end_test("a", :passed) fails Refused { id: "a", reason: :run_is_over }
}

test "a retried test has one result, followed by what happened in each attempt" {
  var report = Report()
  report.start_test("a")
  report.add_output("a", "connecting")
  report.retry("a", "refused")
  report.retry("a", "")
  report.add_output("a", "connected\n")
  report.end_test("a", :passed)
  expect report.retry("a", "late") fails Refused { id: "a", reason: :already_ended }
  expect report.add_output("a", "late") fails Refused { id: "a", reason: :already_ended }
  expect report.finish().lines == """
    TAP version 13
    ok 1 - a
    # output: connecting
    # attempt 1 failed: refused
    # attempt 2 failed: no reason given
    # output: connected
    1..1
    # totals: 1 test: 1 passed, 0 failed, 0 skipped, 0 unfinished

    """
}

test "output that looks like a report stays in comments" {
  var report = Report()
  report.start_test("a")
  report.add_output("a", "ok 2\n1..2\rBail out!\r\nSubtest: x\u{2028}ok 3")
  report.end_test("a", :failed(""))
  expect report.take_lines().lines()[1..] == [
    "not ok 1 - a",
    "# output: ok 2",
    "# output: 1..2",
    "# output: Bail out!",
    "# output: Subtest: x" + `\xe2\x80\xa8ok 3`,
  ]
}

test "interleaved chunks are joined, wherever they were cut" {
  whole = "né\r\n日本".bytes
  cut = each(0..=whole.size)
  var report = Report()
  for id in ["a", "b"] { report.start_test(id) }
  report.add_output("a", whole[..cut])
  report.add_output("b", "other")
  report.add_output("a", whole[cut..])
  report.end_test("a", :passed)
  expect report.take_lines() == "TAP version 13\nok 1 - a\n# output: né\n# output: 日本\n"
}

test "a suite takes output until it closes" {
  var report = Report()
  report.start_suite("suite")
  report.start_test("a", "suite")
  report.add_output("suite", "set up\n")
  report.end_suite("suite")
  report.add_output("suite", "torn down\n")
  report.end_test("a", :passed)
  expect report.take_lines().contains("\nok 1 - suite\n# output: set up\n# output: torn down\n")
  expect report.add_output("suite", "late") fails Refused { id: "suite", reason: :already_ended }
  expect report.details.all(each => each.output.is_empty())
}

test "the XML has each test once, with output only for what went wrong" {
  var report = Report("ci")
  report.start_suite("net")
  report.add_output("net", "listening")
  for id in ["flaky", "broken", "absent", "hung"] { report.start_test(id, "net") }
  report.start_test("top", name: "<a href=\"&\">\t\u{0}")
  report.end_test("top", :passed)
  for id in ["flaky", "broken"] {
    report.add_output(id, "first")
    report.retry(id, "reset")
    report.add_output(id, "]]></system-out>\u{1b}")
  }

  report.end_test("flaky", :passed)
  report.end_test("broken", :failed("1 < 2\nat x"))
  report.end_test("absent", :skipped("no IPv6"))
  expect report.cut_short("killed").xml == golden_xml
}

const golden_xml: Str = embed "golden/cut_short.xml"

// A reader takes a <flakyFailure> to mean that the test didn't fail in the end.
test "an earlier attempt is only called flaky if the test then passed or was skipped" {
  for (outcome, tag) in [
    (some(Outcome.passed), "flakyFailure"),
    (some(:skipped("")), "flakyFailure"),
    (some(:failed("")), "rerunFailure"),
    (some(:unfinished("")), "rerunFailure"),
    (none, "rerunFailure"),
  ] {
    var report = Report()
    report.start_test("a")
    report.retry("a", "reset")
    if outcome is some(last) { report.end_test("a", last) }
    xml = report.finish().xml
    expect xml.count("<{tag} ") == 1 and xml.count("Failure ") == 1
  }
}

test "each number in the totals is plain digits" {
  var report = Report()
  for at in 0..1_200 {
    report.start_test("{at}")
    report.end_test("{at}", :passed)
  }

  summary = report.finish()
  expected = "1200 tests: 1200 passed, 0 failed, 0 skipped, 0 unfinished"
  expect "{summary.totals}" == expected and summary.lines.ends_with("\n# totals: {expected}\n")
}

fn message_of_failure(reason: Str) -> Text? {
  var report = Report("nightly")
  report.start_test("a")
  report.end_test("a", :failed(reason))
  xml = report.finish().xml
  (try xml.cut_text(`<failure message="`).1).cut('"').0
}

test message_of_failure {
  "\nExpected: is <5>\n     but: was <3>" => "Expected: is &lt;5&gt;"
  " \n\t"                                 => ""
  "\r\tx \ry"                             => "&#9;x "
  "\n\u{c}\nx"                            => `\x0c`
  "\n\u{a0}\nx"                           => "\u{a0}"
}

test "each message passes over blank lines, which the element's text and the line report keep" {
  var report = Report("nightly")
  report.start_test("a")
  report.retry("a", "\r\n \t\n  boom\nmore")
  report.end_test("a", :skipped("\nno db"))
  summary = report.finish()
  expect summary.xml.contains(
    "<flakyFailure message=\"  boom\"><stackTrace>\n \t\n  boom\nmore</stackTrace>"
  )

  expect summary.xml.contains("<skipped message=\"no db\">\nno db</skipped>")
  expect summary.lines.lines()[1..6] == [
    `ok 1 - a # SKIP \\x0ano db`,
    "# attempt 1 failed: ",
    "# attempt 1 failed:  \t",
    "# attempt 1 failed:   boom",
    "# attempt 1 failed: more",
  ]
}
