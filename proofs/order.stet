// How an Order's queues correspond to the run and to what has been written.
part of order

pub spec fn Order.is_tracking(self, nodes: [Node], seen: Outline, to_add: [Size]) -> Bool {
  seen.is_nested(nodes)
    and @has_backlogs_for(nodes, seen)
    and @is_listed_except(nodes, none)
    and @accounts_for_each(nodes, seen, to_add)
}

// Each complete node is in just one place: it's open, written, queued or about to be added.
spec fn Order.accounts_for_each(self, nodes: [Node], seen: Outline, to_add: [Size]) -> Bool {
  every node: Size {
    if seen.open.has(node) {
      @times_queued(nodes, node) == 0
    } else {
      seen.times_written(node) + @times_queued(nodes, node) + to_add.count_of(node)
        == Int(ledger.is_complete(nodes, node))
    }
  }
}

spec fn Order.times_queued(self, nodes: [Node], node: Size) -> Int {
  if node < nodes.size
      and nodes[node].parent is some(suite)
      and @backlogs.get(suite) is some(backlog) {
    backlog.complete_members.items().count_of(node)
  } else {
    0
  }
}

// Only a suite that's still to be closed has a backlog, which lists only its own members.
spec fn Order.has_backlogs_for(self, nodes: [Node], seen: Outline) -> Bool {
  @open_suites == seen.open
    and @backlogs.has(root)
    and (every suite in seen.open { @backlogs.has(suite) })
    and every suite: Size {
      if @backlogs.get(suite) is some(backlog) {
        suite < nodes.size
          and nodes[suite].kind is :suite
          and seen.times_written(suite) == 0
          and backlog.is_open == (suite == root or seen.open.has(suite))
          and backlog.written_count == seen.results_in(suite)
          and (every node in backlog.complete_members.items() {
            node < nodes.size and nodes[node].parent == suite
          })
          and (every node in backlog.partial_suites.items() {
            node < nodes.size and nodes[node].parent == suite
          })
      } else {
        seen.results_in(suite) == 0 or seen.times_written(suite) > 0
      }
    }
}

// Each backlog can be reached from the root's.
spec fn Order.is_listed_except(self, nodes: [Node], unlisted: Size?) -> Bool {
  every suite in 1..nodes.size {
    if unlisted != suite and @backlogs.get(suite) is some(backlog) {
      nodes[suite].parent is some(parent)
        and @backlogs.get(parent) is some(outer)
        and (backlog.is_open or outer.partial_suites.items().count_of(suite) > 0)
    }
  }
}

pub proof fn growth_keeps_tracking(
  order: Order,
  seen: Outline,
  before: Ledger,
  after: Ledger,
  completed: [Size],
) {
  require order.is_tracking(before.nodes, seen, [])
  require ledger.is_continued_by(before.nodes, after.nodes)
  require ledger.lists_completed(completed, before.nodes, after.nodes)
  claim order.is_tracking(after.nodes, seen, completed)
}

proof fn nothing_is_ready(order: Order, run: Ledger, seen: Outline) {
  require order.is_tracking(run.nodes, seen, []) and order.is_idle_in(seen.innermost())
  require run.nodes[seen.innermost()].status is none
  claim seen.is_up_to_date(run.nodes)

  prove every suite: Size {
    if order.backlogs.has(suite) and ledger.is_within(run.nodes, suite, seen.innermost()) {
      suite == seen.innermost()
    }
  } by {
    no_backlog_is_further_in(order, run, seen, suite)
  }
}

proof fn no_backlog_is_further_in(order: Order, run: Ledger, seen: Outline, suite: Size) {
  require order.is_tracking(run.nodes, seen, []) and order.is_idle_in(seen.innermost())
  require order.backlogs.has(suite) and ledger.is_within(run.nodes, suite, seen.innermost())
  claim suite == seen.innermost()
  decreases suite

  if suite != seen.innermost() and run.nodes[suite].parent is some(parent) {
    no_backlog_is_further_in(order, run, seen, parent)
  }
}

spec fn Order.is_idle_in(self, suite: Size) -> Bool {
  @backlogs.get(suite) is some(backlog)
    and backlog.complete_members.items().is_empty()
    and backlog.partial_suites.items().is_empty()
}
