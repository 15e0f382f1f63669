// How far the cutting short of a suite has got.
part of ledger

// The node isn't complete, and is a member of one of the suites.
spec fn is_left_under(nodes: [Node], at: Size, suites: [Size]) -> Bool {
  at < nodes.size
    and nodes[at].status is none
    and nodes[at].parent is some(suite)
    and suites.count_of(suite) > 0
}

// The listed nodes have been cut short at `now`, and no others have.
spec fn is_cut_at(listed: [Size], before: [Node], after: [Node], now: Duration?) -> Bool {
  after.size == before.size and every at, node in before {
    if listed.count_of(at) > 0 {
      after[at].is_cut_from(node, now)
    } else {
      after[at].is_spared_from(node)
    }
  }
}

// A search that follows the incomplete members of all that it finds misses nothing that's left.
proof fn all_are_found(run: Ledger, suite: Size, found: [Size], at: Size) {
  require every each: Size {
    found.count_of(each) == Int(each == suite or is_left_under(run.nodes, each, found))
  }

  claim if is_left_in(run.nodes, at, suite) { found.count_of(at) == 1 }
  decreases at

  if at < run.nodes.size and run.nodes[at].parent is some(parent) {
    all_are_found(run, suite, found, parent)
  }
}

// In a sorted list of what's left in a suite, each node is there once, before all of its members.
proof fn members_come_later(run: Ledger, suite: Size, inside: [Size], position: Size) {
  require inside.is_sorted() and position < inside.size
  require every at: Size { inside.count_of(at) == Int(is_left_in(run.nodes, at, suite)) }

  spec node = inside[position]
  spec later = inside[position + 1..]
  claim is_left_in(run.nodes, node, suite) and later.count_of(node) == 0
  claim every at: Size {
    inside[position..].count_of(at) == later.count_of(at) + Int(at == node)
  }

  claim every at, member in run.nodes {
    member.parent != node or member.status is not none or later.count_of(at) > 0
  }

  claim node == suite or (run.nodes[node].parent is some(parent) and inside.count_of(parent) > 0)

  prove inside == inside[..position] + [node] + later
  prove inside[position..] == [node] + later
  prove every at in inside[..position] { at <= node }
}
