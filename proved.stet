// A call that panicked or hung would lose the report of the whole run, so these lines rule both out
// for all of the package. In testreport.stet, they would make each importer prove it all again.
must not panic
must terminate

import ./testreport
