// Writes the line report, in the Test Anything Protocol (TAP) with subtests.
part proofs/tap

import ./details { Details }
import ./escape { has_no_controls }
import ./ledger { Ledger, Node, root }
import ./order { Closing, Part }
import ./outline { Outline }
import ./slowest { TimedTest }
import ./timing { Time }
import ./totals { Status, Totals }

// Subtests and escapes follow TAP 14, but Perl's `prove` rejects a report that names that version.
pub const header = "TAP version 13\n"

pub type Line { depth: Size, text: Text }
  claim has_no_controls(@text)

// The text that's ready to be taken. For proofs, it also keeps every line, all that was taken, the
// nesting that the lines show, and the status that they ended with.
pub type Writer {
  ready: Text,
  lines: ProofOnly<List<Line>> = proof_only([]),
  pub readonly taken: ProofOnly<List<u8>> = proof_only([]),
  pub readonly seen: ProofOnly<Outline> = proof_only(Outline {}),
  pub readonly ending: ProofOnly<Status?> = proof_only(none),
}
  // The text has each line once and in order, however often it's taken.
  claim @taken + @ready == @whole_text()
  claim every method except [take_ready] { @taken == old @taken }
  claim every method except [write_part] { @seen == old @seen }
  claim every method except [write_ending] { @ending == old @ending }
  claim every pub method except [write_part, write_ending] { @frame() == (old self).frame() }

pub fn Writer.new() -> Writer {
  claim result.frame().is_empty() and result.taken.is_empty()

  Writer { ready: header }
}

pub fn Writer.take_ready(edit self) -> Text {
  claim @taken == old @taken + result and @taken == @whole_text()

  @taken = proof_only(@taken + @ready)
  replace(edit @ready, "")
}

internal fn Writer.write_part(edit self, part: Part, nodes: [Node], all_details: [Details]) {
  proved require @ending is none and part.fits(nodes, @seen) and all_details.size == nodes.size
  proved require part.depth < nodes.size
  claim @seen == part.added_to(old @seen)

  // A part shows its own node's name, status, time and totals.
  spec shown = nodes[part.node]
  spec named = all_details[part.node]
  spec before = (old self).frame()
  claim match part.step {
    :open_suite => @frame() == before + [suite_header(part.depth, named.name)]
    :test(number) => shown.status is some(status)
      and @frame()
        == before
          + [result_line(part.depth, number, status, named)]
          + time_lines(part.depth, shown.time)
    :close_suite(closing) => shown.status is some(status)
      and @frame()
        == before
          + [
            plan(part.depth + 1, closing.member_count),
            result_line(part.depth, closing.number, status, named),
          ]
          + time_lines(part.depth, shown.time)
          + [totals_line(part.depth, shown.totals)]
  }

  node = nodes[part.node]
  about = all_details[part.node]
  match part.step {
    :open_suite => @write_line(suite_header(part.depth, about.name))
    :test(number) => @write_test(part.depth, number, node, about)
    :close_suite(closing) => @write_closing(part.depth, closing, node, about)
  }

  @seen = proof_only(part.added_to(@seen))
}

// Ends the report. Without `Bail out!`, a run that stopped between two suites would look whole. It
// goes before the plan, since TAP only allows comments after that.
internal fn Writer.write_ending(
  edit self,
  run: Ledger,
  all_details: [Details],
  member_count: Size,
  status: Status,
  why: Str,
) {
  proved require @ending is none and run.is_all_complete() and all_details.size == run.nodes.size
  proved require @seen.is_whole(run.nodes) and member_count == @seen.results_in(root)
  spec before = (old self).frame() + if status is :unfinished { [bail_out(why)] } else { [] }
  claim @frame()
    == before
      + [plan(0, member_count)]
      + time_lines(0, run.nodes[root].time)
      + slowest_lines(run, all_details)
      + [totals_line(0, run.nodes[root].totals)]
  claim @ending == status

  if status is :unfinished { @write_line(bail_out(why)) }
  @write_line(plan(0, member_count))
  @write_time(0, run.nodes[root].time)
  @write_lines(slowest_lines(run, all_details))
  @write_line(totals_line(0, run.nodes[root].totals))
  @ending = proof_only(status)
}

fn Writer.write_test(edit self, depth: Size, number: Size, test: Node, about: Details) {
  proved require test.status is not none

  // A test has one result line, which agrees with its status. All of its other lines are comments.
  claim @frame()
    == (old self).frame()
      + [result_line(depth, number, test.final_status(), about)]
      + time_lines(depth, test.time)

  status = test.final_status()
  @write_line(result_line(depth, number, status, about))
  @write_time(depth, test.time)
  for at, attempt in about.earlier_attempts {
    @write_comments(depth, "output", attempt.output)
    reason: Str = if attempt.reason.is_empty() { "no reason given" } else { attempt.reason }
    @write_comments(depth, "attempt {at + 1} failed", reason)
  }

  @write_comments(depth, "output", about.output)
  if not status.is_ok { @write_comments(depth, status.name, about.reason) }
}

fn Writer.write_closing(edit self, depth: Size, closing: Closing, suite: Node, about: Details) {
  proved require depth < Size.largest() and suite.status is not none
  claim @frame()
    == (old self).frame()
      + [
        plan(depth + 1, closing.member_count),
        result_line(depth, closing.number, suite.final_status(), about),
      ]
      + time_lines(depth, suite.time)
      + [totals_line(depth, suite.totals)]

  @write_line(plan(depth + 1, closing.member_count))
  @write_line(result_line(depth, closing.number, suite.final_status(), about))
  @write_time(depth, suite.time)
  @write_comments(depth, "output", about.output)

  // If the run's cut closed the suite, `Bail out!` gives the reason instead.
  if suite.status == :unfinished and not suite.is_cut_with_run {
    @write_comments(depth, "unfinished", about.reason)
  }

  @write_line(totals_line(depth, suite.totals))
}

fn Writer.write_time(edit self, depth: Size, time: Time?) {
  claim @frame() == (old self).frame() + time_lines(depth, time)

  if time is some(known) { @write_line(time_line(depth, known)) }
}

// Each line gets the label, so the text can't pose as a suite's header or another kind of comment.
fn Writer.write_comments(edit self, depth: Size, label: Str, raw: [u8]) {
  proved require has_no_controls(label) and is_remark("# " + label + ": ")
  claim @frame() == (old self).frame()

  for text in escape.lines(raw) { @write_line(Line { depth, text: "# {label}: {text}" }) }
}

fn Writer.write_lines(edit self, lines: [Line]) {
  proved require every line in lines { not is_remark(line.text) }
  claim @frame() == (old self).frame() + lines

  for line in lines { @write_line(line) }
}

fn Writer.write_line(edit self, line: Line) {
  claim @frame() == (old self).frame() + if is_remark(line.text) { [] } else { [line] }

  print(edit @ready, line)
  @lines = proof_only(@lines + [line])
}

fn print(edit out: Text, line: Line) {
  claim out == old out + printed(line)

  for level in 0..line.depth {
    invariant out == old out + repeated_byte(' ', 4 * level)

    out.add("    ")
  }

  out.add(line.text)
  out.push('\n')
}

fn suite_header(depth: Size, name: Str) -> Line {
  claim result.depth == depth and result.text.starts_with("# Subtest: ")

  Line { depth, text: "# Subtest: {description(name)}" }
}

// The plan says how many results came before it at its own depth.
fn plan(depth: Size, member_count: Size) -> Line {
  claim result.depth == depth and result.text == "1.." + signed_decimal(member_count)

  Line { depth, text: "1..{member_count}" }
}

fn totals_line(depth: Size, counts: Totals) -> Line {
  claim result.depth == depth and result.text == "# totals: " + counts.spelled()

  Line { depth, text: "# totals: {counts}" }
}

fn time_line(depth: Size, time: Time) -> Line {
  claim result.depth == depth and result.text == "# time: " + timing.spelled(time) + "s"

  Line { depth, text: "# time: {timing.in_seconds(time)}s" }
}

fn slowest_lines(run: Ledger, all_details: [Details]) -> List<Line> {
  proved require run.is_all_complete() and all_details.size == run.nodes.size

  spec tests = slowest.tests_in(run.nodes)
  claim result.size == tests.size and every at, line in result {
    line.depth == 0
      and run.nodes[tests[at].node].status is some(status)
      and line.text.starts_with(
        "# slowest: " + timing.spelled(tests[at].time) + "s " + status.name + ": "
      )
  }

  slowest.tests_in(run.nodes).map(test => {
    status = run.nodes[test.node].final_status()
    names = full_name(run, all_details, test.node)
    Line { depth: 0, text: "# slowest: {timing.in_seconds(test.time)}s {status.name}: {names}" }
  })
}

// The names of the suites around a test, without the run's, and then its own.
fn full_name(run: Ledger, all_details: [Details], test: Size) -> Text {
  proved require root < test < run.nodes.size and all_details.size == run.nodes.size
  claim has_no_controls(result)

  var names = details.names_around(run, all_details, test)[1..].map(name => description(name))
  names.push(description(all_details[test].name))
  names.join(" > ")
}

fn bail_out(reason: Str) -> Line {
  claim result.depth == 0 and result.text.starts_with("Bail out!")

  text: Text = if reason.is_empty() { "Bail out!" } else { "Bail out! {description(reason)}" }
  Line { depth: 0, text }
}

fn result_line(depth: Size, number: Size, status: Status, about: Details) -> Line {
  claim result.depth == depth and says(result, status, number)

  // No name or reason can add a directive, or hide the line's own.
  claim has_right_directive(result.text, status)

  verdict = if status.is_ok { "ok" } else { "not ok" }

  // An unfinished test's reason stays off this line, where a "# TODO" in it would excuse the test.
  directive: Text = match status {
    :passed | :failed => ""
    :skipped if about.reason.is_empty() => " # SKIP"
    :skipped => " # SKIP {description(about.reason)}"
    :unfinished => " # unfinished"
  }

  name = description(about.name)
  proof directive_follows_name(
    verdict.bytes + " " + signed_decimal(number) + " - ",
    name,
    directive,
  )
  Line { depth, text: "{verdict} {number} - {name}{directive}" }
}

// A bare `#` on a result line would start a directive, such as SKIP.
fn description(name: Str) -> Text {
  claim has_no_controls(result) and is_escaped(result)

  proof replacing_escapes(escape.one_line(name))
  escape.one_line(name).replace(`\`, `\\`).replace("#", `\#`)
}

// The claims above are written in terms of these definitions.

// The report so far, whether or not it has been taken.
pub spec fn Writer.whole_text(self) -> [u8] {
  header.bytes + @lines.flat_map(line => printed(line))
}

spec fn printed(line: Line) -> [u8] { repeated_byte(' ', 4 * line.depth) + line.text + "\n" }

// The lines that give the report its structure, results, times and totals.
pub spec fn Writer.frame(self) -> [Line] { @lines.filter(line => not is_remark(line.text)) }

spec fn time_lines(depth: Size, time: Time?) -> [Line] {
  if time is some(known) { [time_line(depth, known)] } else { [] }
}

// A comment that shows output or a reason, and that no reader would take for anything else.
spec fn is_remark(text: [u8]) -> Bool {
  text.starts_with("# output: ")
    or text.starts_with("# attempt ")
    or text.starts_with("# failed: ")
    or text.starts_with("# unfinished: ")
}

spec fn says(line: Line, status: Status, number: Int) -> Bool {
  verdict = if status is :passed | :skipped { "ok " } else { "not ok " }
  line.text.starts_with(verdict + signed_decimal(number) + " - ")
}

spec fn has_right_directive(text: [u8], status: Status) -> Bool {
  match status {
    :passed | :failed => directive_in(text) is none
    :skipped =>
      directive_in(text) is some(found) and found.starts_with(" SKIP") and is_escaped(found)
    :unfinished => directive_in(text) is some(found) and found == " unfinished"
  }
}

// What follows the first `#`, to a reader that takes a backslash to escape the next byte.
spec fn directive_in(text: [u8]) -> [u8]? {
  first = try text.first()
  if first == '#' { return text[1..] }
  directive_in(text[if first == '\\' and text.size > 1 { 2 } else { 1 }..])
}

// The text has no bare `#`, and no backslash left over to escape what comes after it.
spec fn is_escaped(text: [u8]) -> Bool {
  first = text.first() else return true
  if first == '\\' {
    text.size > 1 and is_escaped(text[2..])
  } else {
    first != '#' and is_escaped(text[1..])
  }
}
