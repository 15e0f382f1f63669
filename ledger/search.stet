// Finds what's left in a suite that's to be cut short, without reading the rest of the run.
part of ledger

// Returns the suite and whatever isn't complete inside it, at any depth, in starting order.
fn Ledger.incomplete_within(self, suite: Size) -> List<Size> {
  require suite < @nodes.size and @nodes[suite].status is none
  claim result.is_sorted()
  claim every at: Size { result.count_of(at) == Int(is_left_in(@nodes, at, suite)) }

  var found = List<Size>(), pending: List<Size> = [suite]
  while pending.pop() is some(node) {
    invariant every at in found { is_left_in(@nodes, at, suite) }
    invariant every at in pending { is_left_in(@nodes, at, suite) }
    invariant every at: Size {
      found.count_of(at) + pending.count_of(at)
        == Int(at == suite or is_left_under(@nodes, at, found))
    }

    decreases @nodes.size - found.size

    proof pigeonhole_in_range(found, at => at, 0, @nodes.size)
    found.push(node)
    pending.append(@members[node].filter(member => @nodes[member].status is none))
  }

  prove every at: Size {
    if is_left_in(@nodes, at, suite) { found.has(at) }
  } by {
    all_are_found(self, suite, found, at)
  }

  found.sort()
  found
}

// Says which of the suites that are left in `suite` hold a running test, at any depth.
fn Ledger.suites_with_running_tests(self, suite: Size, inside: [Size]) -> Set<Size> {
  proved require root < suite and inside.is_sorted()
  proved require every at: Size { inside.count_of(at) == Int(is_left_in(@nodes, at, suite)) }
  claim every at in result { is_suite_with_running_test(@nodes, at) }
  claim every at in inside {
    @nodes[at].kind is :test or result.has(at) or not holds_running_test(@nodes, at)
  }

  var found = Set<Size>()

  // Going backward meets each suite's members before the suite.
  for position, at in reverse inside {
    invariant every each in found { is_suite_with_running_test(@nodes, each) }
    invariant is_passed_up(@nodes, inside[position..], found)

    prove is_left_in(@nodes, at, suite) and every later in inside[position + 1..] { at <= later }
    proof running_test_is_in_parent(self, at)
    if @nodes[at].kind is :test or found.has(at) { found.add(@parent_of(at)) }
  }

  proof no_holder_is_missed(self, suite, inside, found)
  found
}
