// Decides when each complete test and suite is written.
//
// The report is always inside a chain of suites, whose headers have been written and whose results
// haven't. Whatever is complete within the innermost of those is written at once, and all else is
// held until that suite closes. A suite is only opened when it has something to write, so one that
// has merely started never holds up the others.
import ./ledger { Ledger, root }

// What a part of the report does. The number of a test or of a closing is the result's position in
// its suite, counting from 1.
pub type Step = open_suite | test(Size) | close_suite(Closing)
pub data Closing { number: Size, member_count: Size }
pub data Part { node: Size, depth: Size, step: Step }

// A suite that has been opened, or that has something to write.
type Backlog {
  is_open: Bool = false,
  written_count: Size = 0,
  complete_members: Deque<Size> = Deque(),

  // The suites in this one that had something to write before they were complete.
  partial_suites: Deque<Size> = Deque(),
}

pub type Order { open_suites: List<Size>, backlogs: Map<Size, Backlog> }

pub fn Order.new() -> Order {
  Order { open_suites: [], backlogs: Map.of_pairs([(root, Backlog { is_open: true })]) }
}

// Queues a node that has just become complete. Add all that an event completed before calling
// `next`, which closes a complete suite as soon as it has nothing queued.
pub fn Order.add(edit self, run: Ledger, node: Size) {
  if @backlogs.get(node) is some(backlog) and backlog.is_open { return }

  var suite = run.parent_of(node), is_listed = @backlogs.has(suite)
  @backlogs.get_or_insert(suite, Backlog {}).complete_members.push_back(node)
  while not is_listed {
    decreases suite

    parent = run.parent_of(suite)
    is_listed = @backlogs.has(parent)
    @backlogs.get_or_insert(parent, Backlog {}).partial_suites.push_back(suite)
    suite = parent
  }
}

// Returns the next part to write, or none if everything that's left would break the nesting.
pub fn Order.next(edit self, run: Ledger) -> Part? {
  suite = @open_suites.last() else root
  if @backlog(suite).complete_members.pop_front() is some(node) {
    if run.nodes[node].kind is :suite { return @open(node) }
    return Part { node, depth: @open_suites.size, step: :test(@next_number()) }
  }

  if run.nodes[suite].status is not none { return @close(suite) }

  // A suite that has no backlog was completed and written after it was listed here.
  while @backlog(suite).partial_suites.pop_front() is some(partial) {
    if @backlogs.has(partial) { return @open(partial) }
  }

  none
}

// How many results have been written outside any suite.
pub fn Order.top_level_count(self) -> Size { @backlog(root).written_count }

fn Order.open(edit self, suite: Size) -> Part {
  depth = @open_suites.size
  @backlogs.get_or_insert(suite, Backlog {}).is_open = true
  @open_suites.push(suite)
  Part { node: suite, depth, step: :open_suite }
}

fn Order.close(edit self, suite: Size) -> Part {
  member_count = @backlog(suite).written_count
  _ = @backlogs.swap_remove(suite)
  _ = @open_suites.pop()
  closing = Closing { number: @next_number(), member_count }
  Part { node: suite, depth: @open_suites.size, step: :close_suite(closing) }
}

fn Order.next_number(edit self) -> Size {
  edit innermost = @backlog(@open_suites.last() else root)
  innermost.written_count += 1
  innermost.written_count
}

fn Order.backlog(self, suite: Size) -> edit Backlog {
  @backlogs.get(suite) else panic("an open suite has a backlog")
}
