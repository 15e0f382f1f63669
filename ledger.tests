test "a suite's totals reach its parent when it's complete" {
  var ledger = Ledger()
  suite = ledger.start(:suite, root)
  first = ledger.start(:test, suite)
  second = ledger.start(:test, suite)
  expect ledger.end_test(second, :failed, none) == [second]
  expect ledger.end_test(first, :passed, none) == [first]
  expect ledger.nodes[root].totals == Totals {}
  expect ledger.end_suite(suite) == [suite]
  expect ledger.nodes[suite].status == :failed
  expect ledger.nodes[root].totals == Totals { passed: 1, failed: 1 }
}

test "a suite lists its own members, in the order that they started" {
  var ledger = Ledger()
  outer = ledger.start(:suite, root)
  inner = ledger.start(:suite, outer)
  deep = ledger.start(:test, inner)
  last = ledger.start(:test, outer)
  expect ledger.members == [[outer], [inner, last], [deep], [], []]
}

test "suites that end early are completed by their last test" {
  var ledger = Ledger()
  outer = ledger.start(:suite, root)
  inner = ledger.start(:suite, outer)
  last = ledger.start(:test, inner)
  expect ledger.end_suite(outer).is_empty() and ledger.end_suite(inner).is_empty()
  expect ledger.end_test(last, :skipped, none) == [last, inner, outer]
  expect ledger.nodes[outer].status == :passed
  expect ledger.nodes[root].totals == Totals { skipped: 1 }
}

test "a test's time is the sum of its attempts', and reaches its suite when it's complete" {
  var ledger = Ledger()
  suite = ledger.start(:suite, root)
  flaky = ledger.start(:test, suite)
  ledger.begin_attempt(flaky, 1us)
  ledger.end_attempt(flaky, 3us)
  expect ledger.nodes[flaky].began_at is none and ledger.nodes[suite].time is none

  ledger.begin_attempt(flaky, 10us)
  _ = ledger.end_test(flaky, :passed, 15us)
  _ = ledger.end_suite(suite)
  expect ledger.nodes.all(node => node.time == 7)
}

test "a test runs until the run's cut if it had begun, and has no time if it hadn't" {
  var ledger = Ledger()
  suite = ledger.start(:suite, root)
  hung = ledger.start(:test, suite)
  queued = ledger.start(:test, suite)
  ledger.begin_attempt(hung, 2us)
  _ = ledger.cut_run(60us)
  expect [root, suite, hung].all(node => ledger.nodes[node].time == 58)
  expect ledger.nodes[queued].time is none
}

test "the run's cut marks what it completes, and not what a suite's cut did" {
  var ledger = Ledger()
  open = ledger.start(:suite, root)
  dead = ledger.start(:suite, open)
  _ = ledger.cut_suite(dead, none)
  expect ledger.cut_run(none) == [open]
  expect ledger.nodes[open].is_cut_with_run and not ledger.nodes[dead].is_cut_with_run
}

test "cutting a suite short completes what's left in it, and the suites that waited for it" {
  var ledger = Ledger()
  outer = ledger.start(:suite, root)
  suite = ledger.start(:suite, outer)
  inner = ledger.start(:suite, suite)
  done = ledger.start(:test, suite)
  hung = ledger.start(:test, inner)
  other = ledger.start(:test, root)
  queued = ledger.start(:test, suite)
  for each_test in [done, hung, other] { ledger.begin_attempt(each_test, 2us) }
  _ = ledger.end_test(done, :passed, 3us)
  _ = ledger.end_suite(outer)
  before = ledger.nodes
  expect ledger.cut_suite(suite, 60us) == [suite, inner, hung, queued, outer]
  expect [done, other].all(node => ledger.nodes[node] == before[node])
  expect [hung, queued].all(node => ledger.nodes[node].status == :unfinished)
  expect [outer, suite, inner].all(node => ledger.nodes[node].status == :failed)
  expect ledger.nodes[root].totals == Totals { passed: 1, unfinished: 2 }
  expect ledger.nodes[root].time == 59
}

test "a suite that's cut short with no test to blame is unfinished, and fails the one around it" {
  var ledger = Ledger()
  outer = ledger.start(:suite, root)
  suite = ledger.start(:suite, outer)
  _ = ledger.end_test(ledger.start(:test, suite), :passed, none)
  expect ledger.cut_suite(suite, none) == [suite] and ledger.end_suite(outer) == [outer]
  expect ledger.nodes[suite].status == :unfinished and ledger.nodes[outer].status == :failed
  expect ledger.nodes[root].totals == Totals { passed: 1 } and ledger.nodes[root].has_bad_member
}
