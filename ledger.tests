test "a suite's totals reach its parent when it's complete" {
  var ledger = Ledger()
  suite = ledger.start(:suite, root)
  first = ledger.start(:test, suite)
  second = ledger.start(:test, suite)
  expect ledger.end_test(second, :failed) == [second]
  expect ledger.end_test(first, :passed) == [first]
  expect ledger.nodes[root].totals == Totals {}
  expect ledger.end_suite(suite) == [suite]
  expect ledger.nodes[suite].status == :failed
  expect ledger.nodes[root].totals == Totals { passed: 1, failed: 1 }
}

test "suites that end early are completed by their last test" {
  var ledger = Ledger()
  outer = ledger.start(:suite, root)
  inner = ledger.start(:suite, outer)
  last = ledger.start(:test, inner)
  expect ledger.end_suite(outer).is_empty() and ledger.end_suite(inner).is_empty()
  expect ledger.end_test(last, :skipped) == [last, inner, outer]
  expect ledger.nodes[outer].status == :passed
  expect ledger.nodes[root].totals == Totals { skipped: 1 }
}
