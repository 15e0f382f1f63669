// How a test can end, and how many tests ended each way.

pub table Status | is_ok: Bool {
  passed         | true
  failed         | false
  skipped        | true
  unfinished     | false
}

pub data Totals { passed: Size = 0, failed: Size = 0, skipped: Size = 0, unfinished: Size = 0 }

Totals is Shown {
  fn text(self) -> Text {
    claim result == @spelled()

    counts = "{@passed} passed, {@failed} failed, {@skipped} skipped, {@unfinished} unfinished"
    noun = if @tests() == 1 { "test" } else { "tests" }
    "{@tests()} {noun}: {counts}"
  }
}

pub fn Totals.tests(self) -> Int { @passed + @failed + @skipped + @unfinished }

pub fn Totals.count(self, status: Status) -> Size {
  match status {
    :passed => @passed
    :failed => @failed
    :skipped => @skipped
    :unfinished => @unfinished
  }
}

// Whether no test failed or was left unfinished.
pub fn Totals.is_ok(self) -> Bool {
  claim result == (@passed + @skipped == @tests())

  @failed == 0 and @unfinished == 0
}

// Returns the totals of a single test.
pub fn of_test(status: Status) -> Totals {
  claim every each: Status { result.count(each) == Int(each == status) }

  match status {
    :passed => Totals { passed: 1 }
    :failed => Totals { failed: 1 }
    :skipped => Totals { skipped: 1 }
    :unfinished => Totals { unfinished: 1 }
  }
}

pub fn Totals.plus(self, other: Totals) -> Totals {
  require @tests() + other.tests() <= Size.largest()
  claim every status: Status { result.count(status) == @count(status) + other.count(status) }

  Totals {
    passed: @passed + other.passed,
    failed: @failed + other.failed,
    skipped: @skipped + other.skipped,
    unfinished: @unfinished + other.unfinished,
  }
}

// Each number is plain digits and stands before its own word, and the first is the sum of the
// others.
pub spec fn Totals.spelled(self) -> [u8] {
  all = @passed + @failed + @skipped + @unfinished
  signed_decimal(all)
    + (if all == 1 { " test: " } else { " tests: " })
    + "{@passed} passed, {@failed} failed, {@skipped} skipped, {@unfinished} unfinished"
}
