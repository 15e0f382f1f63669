// How far a suite's cut has got, and what it leaves behind.
part of ledger

// The listed nodes have been cut short at `now`, and no others have.
spec fn is_suite_cut_at(listed: [Size], before: [Node], after: [Node], now: Duration?) -> Bool {
  after.size == before.size and every at, node in before {
    if listed.count_of(at) > 0 {
      after[at].is_cut_from(node, holds_running_test(before, at), now)
    } else {
      after[at].is_spared_from(node)
    }
  }
}

// In a sorted list of what's left in a suite, each node is there once, before all of its members.
proof fn members_come_later(run: Ledger, suite: Size, inside: [Size], position: Size) {
  require inside.is_sorted() and position < inside.size
  require every at: Size { inside.count_of(at) == Int(is_left_in(run.nodes, at, suite)) }

  spec node = inside[position]
  spec later = inside[position + 1..]
  claim is_left_in(run.nodes, node, suite) and later.count_of(node) == 0
  claim every at: Size {
    inside[position..].count_of(at) == later.count_of(at) + Int(at == node)
  }

  claim every at, member in run.nodes {
    member.parent != node or member.status is not none or later.count_of(at) > 0
  }

  claim node == suite or (run.nodes[node].parent is some(parent) and inside.count_of(parent) > 0)

  prove inside == inside[..position] + [node] + later
  prove inside[position..] == [node] + later
  prove every at in inside[..position] { at <= node }
}

// A suite that was waiting for members has a bad one, once each of those has been cut short.
proof fn cut_members_are_bad(before: Ledger, after: Ledger, suite: Size) {
  require suite < before.nodes.size == after.nodes.size
    and before.nodes[suite].incomplete_members > 0
  require every at, node in before.nodes {
    if node.parent == suite and node.status is none {
      after.nodes[at].parent == suite and after.nodes[at].status is some(:failed | :unfinished)
    }
  }

  claim after.nodes[suite].has_bad_member

  spec waited_for = before.nodes.find_where(node => node.parent == suite and node.status is none)
  if waited_for is some(member) { member_is_counted(after.nodes, suite, member) }
}

pub proof fn suite_cut_leaves_a_mark(suite: Size, before: [Node], after: [Node], now: Duration?) {
  require is_suite_cut(suite, before, after, now) and is_left_in(before, suite, suite)
  claim any at in 0..before.size { marks_suite_cut(at, suite, before, after) }
}
