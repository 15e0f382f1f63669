// Queues the nodes, and describes each part that's then ready, such as "open 1" or "test 2".
fn Order.ready_after(edit self, run: Ledger, completed: [Size]) -> Text {
  seen: ProofOnly<Outline> = proof_only(Outline {})  // Only proofs read this.
  @add(run, completed, seen)
  var parts = List<Text>()
  while @next(run, seen) is some(part) {
    parts.push(match part.step {
      :open_suite => "open {part.node}"
      :test(number) => "test {part.node} as {number}"
      :close_suite(closing) => "close {part.node} as {closing.number}"
    })
  }

  parts.join(", ")
}

fn Order.end(edit self, edit run: Ledger, node: Size) -> Text {
  is_test = run.nodes[node].kind is :test
  completed = if is_test { run.end_test(node, :passed, none) } else { run.end_suite(node) }
  @ready_after(run, completed)
}

test "a suite that has only started holds nothing up" {
  var run = Ledger(), order = Order()
  idle = run.start(:suite, root)
  _ = run.start(:test, idle)
  quick = run.start(:test, root)
  expect order.end(edit run, quick) == "test 3 as 1"
}

test "results outside the open suite wait until it closes, and complete ones then go first" {
  var run = Ledger(), order = Order()
  for _ in 1..=3 { _ = run.start(:suite, root) }
  for suite in 1..=3 { _ = run.start(:test, suite) }
  expect order.end(edit run, 4) == "open 1, test 4 as 1"
  for node in [5, 6, 3] { expect order.end(edit run, node) == "" }
  expect order.end(edit run, 1)
    == "close 1 as 1, open 3, test 6 as 1, close 3 as 2, open 2, test 5 as 1"
  expect order.end(edit run, 2) == "close 2 as 3"
  expect order.backlogs.size == 1
}

test "a deep result opens every suite around it, and an empty suite is still written" {
  var run = Ledger(), order = Order()
  outer = run.start(:suite, root)
  inner = run.start(:suite, outer)
  empty = run.start(:suite, inner)
  expect order.end(edit run, empty) == "open 1, open 2, open 3, close 3 as 1"
}
