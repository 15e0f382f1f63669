// What the reports say about a test or a suite, apart from its status.
import ./ledger { Ledger, root }

// An attempt at a test that failed and was followed by another.
pub data Attempt { output: List<u8>, reason: Text }

pub data Details {
  name: Text,
  earlier_attempts: List<Attempt> = [],

  // What the latest attempt has printed. It's kept as bytes, since a chunk may end partway through
  // a line or a character.
  output: List<u8> = [],

  // Why it failed, was skipped or didn't finish. This may be empty.
  reason: Text = "",
}

pub fn Details.begin_next_attempt(edit self, reason: Str) {
  @earlier_attempts.push(Attempt { output: replace(edit @output, []), reason })
}

pub fn Details.drop_output(edit self) {
  @output = []
  for edit attempt in @earlier_attempts { attempt.output = [] }
}

// Returns the names of the suites around a test, from the outermost in. The first is the run's.
internal fn names_around(run: Ledger, all_details: [Details], test: Size) -> List<Str> {
  proved require root < test < run.nodes.size and all_details.size == run.nodes.size
  claim not result.is_empty()

  var names = List<Str>(), node = test
  while node != root {
    decreases node

    node = run.parent_of(node)
    names.push(all_details[node].name)
  }

  names.reverse()
  names
}
