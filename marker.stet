// Decides on the marker. Most readers of the XML only look at test cases, so a run that didn't pass
// needs a bad one. If none of its tests is bad, the marker stands in, and says what was cut short.
import ./details { Details }
import ./ledger { Ledger, root }
import ./totals { Status, Totals }

pub data Marker { name: Text, reason: Text }

// The marker is alone in a suite that has this name and these counts.
pub const suite_name = "cut short"
pub const counts = Totals { unfinished: 1 }

// Returns the marker if the run needs one. It blames the run if that was cut short, and otherwise
// the first suite that was.
internal fn for_run(run: Ledger, all_details: [Details], run_status: Status) -> Marker? {
  proved require all_details.size == run.nodes.size
  proved require run_status is not :failed or run.nodes[root].has_bad_member
  claim (result is none) == (run_status.is_ok or not run.nodes[root].totals.is_ok())

  if run_status.is_ok or not run.nodes[root].totals.is_ok() { return none }
  if run_status is :unfinished {
    return Marker { name: "the run was cut short", reason: all_details[root].reason }
  }

  suite = run.nodes.find_where(node => node.kind is :suite and node.status == :unfinished)
    else panic("only an unfinished suite fails a run whose tests are all ok")
  Marker { name: "a suite was cut short", reason: all_details[suite].reason }
}
