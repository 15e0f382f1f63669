// Events that don't fit the earlier ones.
import testreport { Refusal, Refused, Report, Totals }

test "an event that doesn't fit is refused" {
  var report = Report()
  report.start_suite("suite")
  report.start_test("test", "suite")
  expect report.start_test("suite") fails Refused { id: "suite", reason: :duplicate_id }
  expect report.start_test("new", "nope") fails Refused { id: "nope", reason: :unknown_id }
  expect report.start_test("new", "test") fails Refused { id: "test", reason: :not_a_suite }
  expect report.end_suite("test") fails Refused { id: "test", reason: :not_a_suite }
  expect report.end_test("suite", :passed) fails Refused { id: "suite", reason: :not_a_test }

  report.end_suite("suite")
  expect report.start_test("new", "suite") fails Refused { id: "suite", reason: :already_ended }
  expect report.end_suite("suite") fails Refused { id: "suite", reason: :already_ended }

  report.end_test("test", :failed(""))
  expect report.end_test("test", :passed) fails Refused { id: "test", reason: :already_ended }
  expect report.start_test("test") fails Refused { id: "test", reason: :duplicate_id }
}

test "a name isn't an id, and needn't be unique" {
  var report = Report("math")
  for id in ["1", "2"] { report.start_suite(id, name: "math") }
  for id in ["3", "4"] { report.start_test(id, "1", "math") }
  expect report.add_output("math", "") fails Refused { id: "math", reason: :unknown_id }
  report.start_test("math")
  expect report.finish().totals == Totals { unfinished: 3 }
}

expect "{Refused { id: "a/b", reason: :unknown_id }}" == `"a/b" was never started`

fn shown(reason: Refusal) -> Text { "{Refused { id: "x", reason }}" }

test shown {
  :duplicate_id  => `"x" has already been started`
  :not_a_test    => `"x" is a suite, and not a test`
  :not_a_suite   => `"x" is a test, and not a suite`
  :already_ended => `"x" has already ended`
  :run_is_over   => `"x" was reported after the run was over`
  :already_begun => `"x" has already begun this attempt`
}
