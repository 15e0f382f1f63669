// Turns interleaved events from parallel tests into a nested report.

pub module

import ./totals

pub type Status = totals.Status
pub type Totals = totals.Totals
