// Finds the tests that took longest.
import ./ledger { Node }
import ./timing { Time }

const how_many = 5

pub data TimedTest { node: Size, time: Time }

// Returns five tests, or as many as have a time, longest first. Of equal times, the test that was
// started first goes first.
pub fn tests_in(nodes: [Node]) -> List<TimedTest> {
  claim are_slowest(result, nodes, nodes.size)

  var slowest = List<TimedTest>()
  for at, node in nodes {
    invariant are_slowest(slowest, nodes, at)

    if node.kind is :test and node.time is some(time) {
      place = slowest.find_where(other => other.time < time) else slowest.size
      slowest.insert(place, TimedTest { node: at, time })
      slowest.truncate(how_many)
    }
  }

  slowest
}

// The list has tests from before `end`, with their own times and in order. Any other that has a
// time is only left out because five go before it.
pub spec fn are_slowest(listed: [TimedTest], nodes: [Node], end: Int) -> Bool {
  listed.size <= 5
    and end <= nodes.size
    and (every each in listed {
      each.node < end and nodes[each.node].kind is :test and nodes[each.node].time == each.time
    })
    and (every later, each in listed {
      every earlier in 0..later { listed[earlier].goes_before(each.node, each.time) }
    })
    and every at in 0..end {
      if nodes[at].kind is :test and nodes[at].time is some(time) {
        listed.any(each => each.node == at)
          or (listed.size == 5 and listed[4].goes_before(at, time))
      }
    }
}

spec fn TimedTest.goes_before(self, node: Int, time: Int) -> Bool {
  @time > time or (@time == time and @node < node)
}
