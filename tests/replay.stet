// Feeds a Report from standard input, for test/support/replay.py. It prints the line report and
// then the XML. Each line of input is an event, with spaces between its words and text in hex.
// The one argument is the run's name, and a second is a reason to cut the run short at the end.
// A `now` line gives the time in microseconds, or `-` for none, of what follows and of the ending.
import codec
import io
import testreport { Report }

fn decoded(hex: Str) -> List<u8> { codec.from_hex(hex) else panic("the script sends hex") }

fn text(hex: Str) -> Text {
  decoded(hex).into_text() else panic("the script sends UTF-8")
}

fn optional(parent: Str) -> Str? {
  if parent == "-" { none } else { parent }
}

fn main() {
  args = Env.args().map(arg => text("{arg}"))
  var report = Report(args[0]), now: Duration? = none
  io.each_stdin_line(line => {
    match (line.utf8() else panic("the script sends ASCII")).split(' ').list() {
      ["suite", id, parent, name] => report.start_suite(id, optional(parent), text(name))
      ["test", id, parent, name] => report.start_test(id, optional(parent), text(name))
      ["output", id, output] => report.add_output(id, decoded(output))
      ["now", micros] => now = micros.to_int().map(count => count * 1us)
      ["begin", id] => report.begin_attempt(id, now else panic("the script gives a time first"))
      ["retry", id, reason] => report.retry_at(id, text(reason), now)
      ["passed", id, _] => report.end_test_at(id, :passed, now)
      ["failed", id, reason] => report.end_test_at(id, :failed(text(reason)), now)
      ["skipped", id, reason] => report.end_test_at(id, :skipped(text(reason)), now)
      ["unfinished", id, reason] => report.end_test_at(id, :unfinished(text(reason)), now)
      ["end", id] => report.end_suite(id)
      ["cut", id, reason] => report.cut_suite_short_at(id, text(reason), now)
      else => panic("the script sends known events")
    }

    ready = report.take_lines()
    if not ready.is_empty() { io.write_stdout(ready) }
  })

  summary = if args.get(1) is some(reason) {
    report.cut_short_at(reason, now)
  } else {
    report.finish_at(now)
  }

  io.write_stdout(summary.lines)
  io.write_stdout(summary.xml)
}
