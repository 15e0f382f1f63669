// Streaming the line report: when its lines come, and how names and output are shown in them. Each
// other topic has a file in tests/.

test "interleaved suites come out nested, each line as soon as it can" {
  var report = Report()
  report.start_suite("math")
  report.start_suite("text")
  report.start_test("math/add", "math", "adds")
  report.start_test("math/div", "math", "divides")
  report.start_test("text/trim", "text", "trims")
  expect report.take_lines() == "TAP version 13\n"

  report.end_test("math/div", :failed("expected 2\ngot 3"))
  expect report.take_lines() == """
    # Subtest: math
        not ok 1 - divides
        # failed: expected 2
        # failed: got 3

    """

  report.end_test("text/trim", :skipped("needs a locale"))
  report.end_suite("math")
  expect report.take_lines() == ""

  report.end_test("math/add", :passed)
  expect report.take_lines() == """
        ok 2 - adds
        1..2
    not ok 1 - math
    # totals: 2 tests: 1 passed, 1 failed, 0 skipped, 0 unfinished
    # Subtest: text
        ok 1 - trims # SKIP needs a locale

    """
}

test "a name can't add a directive or a line" {
  var report = Report()
  report.start_test("a", name: "x \\# TODO\nok 2")
  report.end_test("a", :failed(""))
  expect report.take_lines() == tap.header + `not ok 1 - x \\\# TODO\\x0aok 2` + "\n"
}

test "a reason to skip a test or stop the run can't add a directive or a line" {
  var report = Report()
  report.start_test("a")
  report.end_test("a", :skipped("x \\# TODO\nok 2"))
  lines = report.cut_short("# y\r1..2").lines
  expect lines.lines()[1] == `ok 1 - a # SKIP x \\\# TODO\\x0aok 2`
  expect lines.lines()[2] == `Bail out! \# y\\x0d1..2`
}

test "output that looks like a report stays in comments" {
  var report = Report()
  report.start_test("a")
  report.add_output("a", "ok 2\n1..2\rBail out!\r\nSubtest: x\u{2028}ok 3")
  report.end_test("a", :failed(""))
  expect report.take_lines().lines()[1..] == [
    "not ok 1 - a",
    "# output: ok 2",
    "# output: 1..2",
    "# output: Bail out!",
    "# output: Subtest: x" + `\xe2\x80\xa8ok 3`,
  ]
}

test "interleaved chunks are joined, wherever they were cut" {
  whole = "né\r\n日本".bytes
  cut = each(0..=whole.size)
  var report = Report()
  for id in ["a", "b"] { report.start_test(id) }
  report.add_output("a", whole[..cut])
  report.add_output("b", "other")
  report.add_output("a", whole[cut..])
  report.end_test("a", :passed)
  expect report.take_lines() == "TAP version 13\nok 1 - a\n# output: né\n# output: 日本\n"
}

test "a suite takes output until it closes" {
  var report = Report()
  report.start_suite("suite")
  report.start_test("a", "suite")
  report.add_output("suite", "set up\n")
  report.end_suite("suite")
  report.add_output("suite", "torn down\n")
  report.end_test("a", :passed)
  expect report.take_lines().contains("\nok 1 - suite\n# output: set up\n# output: torn down\n")
  expect report.add_output("suite", "late") fails Refused { id: "suite", reason: :already_ended }
  expect report.details.all(each => each.output.is_empty())
}
