// How far the walk through the run's suites has got.
part of junit

// Each suite's list has its members that come before `end`, once each.
spec fn lists_members(members: [List<Size>], nodes: [Node], end: Int) -> Bool {
  members.size == nodes.size and every suite, list in members {
    every node: Size {
      list.count_of(node) == Int(node < end and node < nodes.size and nodes[node].parent == suite)
    }
  }
}

// The rest of the suite's list has just those of its members that haven't been begun.
spec fn OpenSuite.has_the_rest(self, members: [List<Size>], nodes: [Node], seen: Outline) -> Bool {
  @node < members.size and @next_member <= members[@node].size and every node: Size {
    members[@node][@next_member..].count_of(node) == Int(
      node < nodes.size
        and nodes[node].parent == @node
        and seen.times_written(node) == 0
        and not seen.open.has(node)
    )
  }
}
