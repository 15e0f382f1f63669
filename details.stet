// What the reports say about a test or a suite, apart from its status.

pub data Details {
  name: Text,

  // Why it failed, was skipped or didn't finish. This may be empty.
  reason: Text = "",
}
