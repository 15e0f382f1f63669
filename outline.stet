// What it means for a report to be well nested. Only claims use this module.
//
// An Outline is what a reader has seen so far. Each writer keeps one for proofs, and may only open
// a suite, write a test or close a suite if the rules here allow it.
part proofs/outline

import ./ledger { Ledger, Node, root }

// The result of a test or a suite, and the suite that the report was inside when it was written.
pub data Placement { node: Size, suite: Size }

// The open suites are listed from the outermost in, without the root.
pub spec data Outline { open: List<Size> = [], results: List<Placement> = [] }

pub spec fn Outline.innermost(self) -> Size { @open.last() else root }

pub spec fn Outline.times_written(self, node: Int) -> Int {
  @results.count(each => each.node == node)
}

pub spec fn Outline.results_in(self, suite: Int) -> Int {
  @results.count(each => each.suite == suite)
}

pub spec fn Outline.can_open(self, nodes: [Node], suite: Size) -> Bool {
  @can_hold(nodes, suite) and nodes[suite].kind is :suite
}

pub spec fn Outline.can_write(self, nodes: [Node], test: Size) -> Bool {
  @can_hold(nodes, test) and nodes[test].kind is :test and nodes[test].status is not none
}

pub spec fn Outline.can_close(self, nodes: [Node], suite: Size) -> Bool {
  @open.last() == suite
    and suite < nodes.size
    and nodes[suite].status is not none
    and @has_members_of(nodes, suite)
}

spec fn Outline.can_hold(self, nodes: [Node], node: Size) -> Bool {
  node < nodes.size and nodes[node].parent == @innermost() and @times_written(node) == 0
}

pub spec fn Outline.has_members_of(self, nodes: [Node], suite: Size) -> Bool {
  every at, node in nodes { node.parent != suite or @times_written(at) == 1 }
}

pub spec fn Outline.after_opening(self, suite: Size) -> Outline {
  Outline { ..self, open: @open + [suite] }
}

pub spec fn Outline.after_result(self, node: Size) -> Outline {
  Outline { ..self, results: @results + [Placement { node, suite: @innermost() }] }
}

pub spec fn Outline.after_closing(self, suite: Size) -> Outline {
  Outline { ..self, open: @open[..max(@open.size - 1, 0)] }.after_result(suite)
}

// Every suite that was opened has been closed, and the results are those of the run's tests and
// suites: each one once, and inside its own suite.
pub spec fn Outline.is_whole(self, nodes: [Node]) -> Bool {
  @open.is_empty()
    and (every node in 1..nodes.size { @times_written(node) == 1 })
    and @has_each_in_its_suite(nodes)
}

pub spec fn Outline.has_each_in_its_suite(self, nodes: [Node]) -> Bool {
  every each in @results {
    each.node < nodes.size and nodes[each.node].parent == each.suite
  }
}

// Nothing is being held that could be written without breaking the nesting.
pub spec fn Outline.is_up_to_date(self, nodes: [Node]) -> Bool {
  every at, node in nodes {
    if node.status is not none and ledger.is_within(nodes, at, @innermost()) {
      @times_written(at) == 1
    }
  }
}

// Each thing that's written makes this smaller, and it never gets below 0.
pub spec fn Outline.steps_left(self, nodes: [Node]) -> Int {
  3 * nodes.size - 2 * @results.size - @open.size
}

// What holds of a report so far, if it has kept to the rules above.
pub spec fn Outline.is_nested(self, nodes: [Node]) -> Bool {
  @has_each_in_its_suite(nodes)
    and (every node: Size { @times_written(node) <= 1 })
    and (every level, suite in @open {
      level < suite < nodes.size
        and nodes[suite].kind is :suite
        and nodes[suite].parent == (if level == 0 { root } else { @open[level - 1] })
        and @times_written(suite) == 0
        and suite <= @innermost()
    })
    and (every at, node in nodes {
      if @times_written(at) > 0 {
        node.status is not none
          and node.parent is some(suite)
          and (suite == root or @open.has(suite) or @times_written(suite) > 0)
      } else {
        if node.parent is some(suite) { @times_written(suite) == 0 } else { true }
      }
    })
}
