// Writes the line report, in the Test Anything Protocol (TAP) with subtests.
import ./details { Details }
import ./escape { has_no_controls }
import ./ledger { Node }
import ./order { Part }
import ./totals { Status, Totals }

// Subtests and escapes follow TAP 14, but Perl's `prove` rejects a report that names that version.
pub const header = "TAP version 13\n"

// One line of the report, without its indentation.
type Line { text: Text }
  claim has_no_controls(@text)

pub fn write_part(edit out: Text, part: Part, node: Node, about: Details) {
  match part.step {
    :open_suite => write(edit out, part.depth, [suite_header(about.name)])
    :test(number) => write(edit out, part.depth, test_lines(number, node.final_status(), about))
    :close_suite(closing) => {
      write(edit out, part.depth + 1, [plan(closing.member_count)])
      lines = suite_lines(closing.number, node.final_status(), node.totals, about)
      write(edit out, part.depth, lines)
    }
  }
}

// Ends the report. Without the last line, a run that stopped between two suites would look whole.
pub fn write_ending(edit out: Text, member_count: Size, status: Status, counts: Totals, why: Str) {
  write(edit out, 0, [plan(member_count)] + comments("totals", "{counts}"))
  if status is :unfinished { write(edit out, 0, [bail_out(why)]) }
}

fn write(edit out: Text, depth: Size, lines: [Line]) {
  for line in lines {
    for _ in 0..depth { out.add("    ") }
    out.add(line.text)
    out.push('\n')
  }
}

fn suite_header(name: Str) -> Line { Line { text: "# Subtest: {description(name)}" } }

// The plan says how many results came before it at its own depth.
fn plan(member_count: Size) -> Line { Line { text: "1..{member_count}" } }

fn bail_out(reason: Str) -> Line {
  Line { text: if reason.is_empty() { "Bail out!" } else { "Bail out! {description(reason)}" } }
}

fn test_lines(number: Size, status: Status, test: Details) -> List<Line> {
  claim is_one_result(result, status)

  var lines: List<Line> = [result_line(number, status, test)]
  for at, attempt in test.earlier_attempts {
    lines += comments("output", attempt.output)
    reason: Str = if attempt.reason.is_empty() { "no reason given" } else { attempt.reason }
    lines += comments("attempt {at + 1} failed", reason)
  }

  lines += comments("output", test.output)
  if not status.is_ok { lines += comments(status.name, test.reason) }
  lines
}

fn suite_lines(number: Size, status: Status, counts: Totals, suite: Details) -> List<Line> {
  claim is_one_result(result, status)

  output = comments("output", suite.output)
  [result_line(number, status, suite)] + output + comments("totals", "{counts}")
}

fn result_line(number: Size, status: Status, about: Details) -> Line {
  claim says(result, status)

  verdict = if status.is_ok { "ok" } else { "not ok" }

  // An unfinished test's reason stays off this line, where a "# TODO" in it would excuse the test.
  directive: Text = match status {
    :passed | :failed => ""
    :skipped if about.reason.is_empty() => " # SKIP"
    :skipped => " # SKIP {description(about.reason)}"
    :unfinished => " # unfinished"
  }

  Line { text: "{verdict} {number} - {description(about.name)}{directive}" }
}

// Each line gets the label, so the text can't pose as a suite's header or another kind of comment.
fn comments(label: Str, raw: [u8]) -> List<Line> {
  proved require has_no_controls(label)
  claim every line in result { is_comment(line) }

  escape.lines(raw).map(line => Line { text: "# {label}: {line}" })
}

// A bare `#` on a result line would start a directive, such as SKIP.
fn description(name: Str) -> Text {
  claim has_no_controls(result)

  escape.one_line(name).replace(`\`, `\\`).replace("#", `\#`)
}

spec fn is_comment(line: Line) -> Bool { line.text.starts_with("# ") }

spec fn says(line: Line, status: Status) -> Bool {
  line.text.starts_with(if status is :passed | :skipped { "ok " } else { "not ok " })
}

// The first line is a result that agrees with the status, and all the others are comments.
spec fn is_one_result(lines: [Line], status: Status) -> Bool {
  lines.size > 0 and says(lines[0], status) and every at in 1..lines.size { is_comment(lines[at]) }
}
