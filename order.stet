// Decides when each complete test and suite is written.
//
// The report is always inside a chain of suites, whose headers have been written and whose results
// haven't. Whatever is complete within the innermost of those is written at once, and all else is
// held until that suite closes. A suite is only opened when it has something to write, so one that
// has merely started never holds up the others.
part proofs/order

import ./ledger { Ledger, Node, root }
import ./outline { Outline }

// What a part of the report does. The number of a test or of a closing is the result's position in
// its suite, counting from 1.
pub type Step = open_suite | test(Size) | close_suite(Closing)
pub data Closing { number: Size, member_count: Size }
pub data Part { node: Size, depth: Size, step: Step }

// A suite that has been opened, or that has something to write.
type Backlog {
  is_open: Bool = false,
  written_count: Size = 0,
  complete_members: Deque<Size> = Deque(),

  // The suites in this one that had something to write before they were complete.
  partial_suites: Deque<Size> = Deque(),
}

pub type Order { open_suites: List<Size>, backlogs: Map<Size, Backlog> }

pub fn Order.new() -> Order {
  Order { open_suites: [], backlogs: Map.of_pairs([(root, Backlog { is_open: true })]) }
}

// Queues all of the nodes that an event completed. `seen` is what has been written so far.
internal fn Order.add(edit self, run: Ledger, completed: [Size], seen: ProofOnly<Outline>) {
  proved require @is_tracking(run.nodes, seen, completed)
  claim @is_tracking(run.nodes, seen, [])

  for at, node in completed {
    invariant @is_tracking(run.nodes, seen, completed[at..])

    prove completed[at..].count_of(node) > 0
    @queue(run, node, seen)
  }
}

fn Order.queue(edit self, run: Ledger, node: Size, seen: ProofOnly<Outline>) {
  proved require root < node < run.nodes.size and seen.times_written(node) == 0
  proved require seen.is_nested(run.nodes)
    and @has_backlogs_for(run.nodes, seen)
    and @is_listed_except(run.nodes, none)
  claim @has_backlogs_for(run.nodes, seen) and @is_listed_except(run.nodes, none)
  claim every each: Size {
    @times_queued(run.nodes, each)
      == (old self).times_queued(run.nodes, each) + Int(each == node and not seen.open.has(node))
  }

  if @backlogs.get(node) is some(backlog) and backlog.is_open { return }

  var suite = run.parent_of(node), is_listed = @backlogs.has(suite)
  @backlogs.get_or_insert(suite, Backlog {}).complete_members.push_back(node)
  spec queued = self
  while not is_listed {
    invariant @backlogs.has(suite) and (is_listed or suite != root)
    invariant @has_backlogs_for(run.nodes, seen)
    invariant @is_listed_except(run.nodes, if is_listed { none } else { suite })
    invariant every each: Size {
      @times_queued(run.nodes, each) == queued.times_queued(run.nodes, each)
    }

    decreases suite

    parent = run.parent_of(suite)
    is_listed = @backlogs.has(parent)
    @backlogs.get_or_insert(parent, Backlog {}).partial_suites.push_back(suite)
    suite = parent
  }
}

// Returns the next part to write, or none if everything that's left would break the nesting.
internal fn Order.next(edit self, run: Ledger, seen: ProofOnly<Outline>) -> Part? {
  proved require @is_tracking(run.nodes, seen, [])
  claim if result is some(part) {
    part.fits(run.nodes, seen) and @is_tracking(run.nodes, part.added_to(seen), [])
  } else {
    @is_tracking(run.nodes, seen, []) and seen.is_up_to_date(run.nodes)
  }

  suite = @open_suites.last() else root
  if @backlog(suite).complete_members.pop_front() is some(node) {
    prove (old self).times_queued(run.nodes, node) > 0
    prove every each: Size {
      @times_queued(run.nodes, each) == (old self).times_queued(run.nodes, each) - Int(each == node)
    }

    prove @is_tracking(run.nodes, seen, [node])
    return @begin(run, node, seen)
  }

  if run.nodes[suite].status is not none { return @close(run, suite, seen) }

  // A suite that has no backlog was completed and written after it was listed here.
  while @backlog(suite).partial_suites.pop_front() is some(partial) {
    invariant @is_tracking(run.nodes, seen, [])
    invariant @backlog(suite).complete_members.is_empty()
    decreases @backlog(suite).partial_suites.size

    if @backlogs.has(partial) { return @open(run, partial, seen) }
  }

  proof nothing_is_ready(self, run, seen)
  none
}

// How many results have been written outside any suite.
internal fn Order.top_level_count(self) -> Size {
  proved require @backlogs.has(root)

  @backlog(root).written_count
}

// Returns the first part of a complete member, which has just left the innermost suite's queue.
fn Order.begin(edit self, run: Ledger, member: Size, seen: ProofOnly<Outline>) -> Part {
  proved require @is_tracking(run.nodes, seen, [member]) and member < run.nodes.size
  proved require run.nodes[member].parent == seen.innermost()
  claim result.fits(run.nodes, seen) and @is_tracking(run.nodes, result.added_to(seen), [])

  prove not seen.open.has(member)
    and seen.times_written(member) == 0
    and @times_queued(run.nodes, member) == 0
  if run.nodes[member].kind is :suite { return @open(run, member, seen) }
  proof outline.results_are_limited(seen, run)
  proof outline.writing_keeps_nesting(seen, run, member)
  Part { node: member, depth: @open_suites.size, step: :test(@next_number()) }
}

fn Order.open(edit self, run: Ledger, suite: Size, seen: ProofOnly<Outline>) -> Part {
  proved require seen.is_nested(run.nodes) and seen.can_open(run.nodes, suite)
  proved require @has_backlogs_for(run.nodes, seen) and @is_listed_except(run.nodes, suite)
  proved require @accounts_for_each(
    run.nodes,
    seen,
    if run.nodes[suite].status is none { [] } else { [suite] },
  )
  claim result.fits(run.nodes, seen) and @is_tracking(run.nodes, result.added_to(seen), [])

  proof outline.opening_keeps_nesting(seen, run, suite)
  depth = @open_suites.size
  @backlogs.get_or_insert(suite, Backlog {}).is_open = true
  @open_suites.push(suite)
  Part { node: suite, depth, step: :open_suite }
}

fn Order.close(edit self, run: Ledger, suite: Size, seen: ProofOnly<Outline>) -> Part {
  proved require @is_tracking(run.nodes, seen, []) and suite == seen.innermost()
  proved require run.nodes[suite].status is not none and @backlog(suite).complete_members.is_empty()
  claim result.fits(run.nodes, seen) and @is_tracking(run.nodes, result.added_to(seen), [])

  proof outline.results_are_limited(seen, run)
  proof outline.closing_keeps_nesting(seen, run, suite)
  member_count = @backlog(suite).written_count
  _ = @backlogs.swap_remove(suite)
  _ = @open_suites.pop()
  closing = Closing { number: @next_number(), member_count }
  prove @has_backlogs_for(run.nodes, seen.after_closing(suite))
  prove @is_listed_except(run.nodes, none)
  prove every each: Size {
    @times_queued(run.nodes, each) == (old self).times_queued(run.nodes, each)
  }

  Part { node: suite, depth: @open_suites.size, step: :close_suite(closing) }
}

fn Order.next_number(edit self) -> Size {
  proved require @backlogs.get(@open_suites.last() else root) is some(backlog)
    and backlog.written_count < Size.largest()

  edit innermost = @backlog(@open_suites.last() else root)
  innermost.written_count += 1
  innermost.written_count
}

fn Order.backlog(self, suite: Size) -> edit Backlog {
  require @backlogs.has(suite)

  @backlogs.get(suite) else panic("an open suite has a backlog")
}

// The part keeps the report well nested, and has the right depth, number and count of members.
pub spec fn Part.fits(self, nodes: [Node], seen: Outline) -> Bool {
  match @step {
    :open_suite => seen.can_open(nodes, @node) and @depth == seen.open.size
    :test(number) => seen.can_write(nodes, @node)
      and @depth == seen.open.size
      and number == seen.results_in(seen.innermost()) + 1
    :close_suite(closing) => seen.can_close(nodes, @node)
      and @depth == seen.open.size - 1
      and closing.member_count == seen.results_in(@node)
      and nodes[@node].parent is some(suite)
      and closing.number == seen.results_in(suite) + 1
  }
}

pub spec fn Part.added_to(self, seen: Outline) -> Outline {
  match @step {
    :open_suite => seen.after_opening(@node)
    :test(_) => seen.after_result(@node)
    :close_suite(_) => seen.after_closing(@node)
  }
}
