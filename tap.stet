// Writes the line report, in the Test Anything Protocol (TAP) with subtests.
import ./details { Details }
import ./escape { has_no_controls }
import ./ledger { Node }
import ./order { Part }
import ./totals { Status, Totals }

// Subtests and escapes follow TAP 14, but Perl's `prove` rejects a report that names that version.
pub const header = "TAP version 13\n"

// One line of the report, without its indentation.
type Line { text: Text }
  claim has_no_controls(@text)

pub fn write_part(edit out: Text, part: Part, node: Node, about: Details) {
  match part.step {
    :open_suite => write_line(edit out, part.depth, suite_header(about.name))
    :test(number) => write_test(edit out, part.depth, number, node.final_status(), about)
    :close_suite(closing) => {
      write_line(edit out, part.depth + 1, plan(closing.member_count))
      write_line(edit out, part.depth, result_line(closing.number, node.final_status(), about))
      write_comments(edit out, part.depth, "output", about.output)
      write_comments(edit out, part.depth, "totals", "{node.totals}")
    }
  }
}

// Ends the report. Without the last line, a run that stopped between two suites would look whole.
pub fn write_ending(edit out: Text, member_count: Size, status: Status, counts: Totals, why: Str) {
  write_line(edit out, 0, plan(member_count))
  write_comments(edit out, 0, "totals", "{counts}")
  if status is :unfinished { write_line(edit out, 0, bail_out(why)) }
}

fn write_test(edit out: Text, depth: Size, number: Size, status: Status, test: Details) {
  // A test has one result line, which agrees with its status. All of its other lines are comments.
  claim result_line.calls.size == 1
  claim before write_line(_, _, line) { is_comment(line) or says(line, status) }

  write_line(edit out, depth, result_line(number, status, test))
  for at, attempt in test.earlier_attempts {
    write_comments(edit out, depth, "output", attempt.output)
    reason: Str = if attempt.reason.is_empty() { "no reason given" } else { attempt.reason }
    write_comments(edit out, depth, "attempt {at + 1} failed", reason)
  }

  write_comments(edit out, depth, "output", test.output)
  if not status.is_ok { write_comments(edit out, depth, status.name, test.reason) }
}

// Each line gets the label, so the text can't pose as a suite's header or another kind of comment.
fn write_comments(edit out: Text, depth: Size, label: Str, raw: [u8]) {
  proved require has_no_controls(label)
  claim before write_line(_, _, line) { is_comment(line) }

  for text in escape.lines(raw) {
    write_line(edit out, depth, Line { text: "# {label}: {text}" })
  }
}

fn write_line(edit out: Text, depth: Size, line: Line) {
  for _ in 0..depth { out.add("    ") }
  out.add(line.text)
  out.push('\n')
}

fn suite_header(name: Str) -> Line { Line { text: "# Subtest: {description(name)}" } }

// The plan says how many results came before it at its own depth.
fn plan(member_count: Size) -> Line { Line { text: "1..{member_count}" } }

fn bail_out(reason: Str) -> Line {
  Line { text: if reason.is_empty() { "Bail out!" } else { "Bail out! {description(reason)}" } }
}

fn result_line(number: Size, status: Status, about: Details) -> Line {
  claim says(result, status)

  verdict = if status.is_ok { "ok" } else { "not ok" }

  // An unfinished test's reason stays off this line, where a "# TODO" in it would excuse the test.
  directive: Text = match status {
    :passed | :failed => ""
    :skipped if about.reason.is_empty() => " # SKIP"
    :skipped => " # SKIP {description(about.reason)}"
    :unfinished => " # unfinished"
  }

  Line { text: "{verdict} {number} - {description(about.name)}{directive}" }
}

// A bare `#` on a result line would start a directive, such as SKIP.
fn description(name: Str) -> Text {
  claim has_no_controls(result)

  escape.one_line(name).replace(`\`, `\\`).replace("#", `\#`)
}

spec fn is_comment(line: Line) -> Bool { line.text.starts_with("# ") }

spec fn says(line: Line, status: Status) -> Bool {
  line.text.starts_with(if status is :passed | :skipped { "ok " } else { "not ok " })
}
