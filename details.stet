// What the reports say about a test or a suite, apart from its status.

// An attempt at a test that failed and was followed by another.
pub data Attempt { output: List<u8>, reason: Text }

pub data Details {
  name: Text,
  earlier_attempts: List<Attempt> = [],

  // What the latest attempt has printed. It's kept as bytes, since a chunk may end partway through
  // a line or a character.
  output: List<u8> = [],

  // Why it failed, was skipped or didn't finish. This may be empty.
  reason: Text = "",
}

pub fn Details.begin_next_attempt(edit self, reason: Str) {
  @earlier_attempts.push(Attempt { output: replace(edit @output, []), reason })
}

pub fn Details.drop_output(edit self) {
  @output = []
  for edit attempt in @earlier_attempts { attempt.output = [] }
}
