// Runs generated events through a Report and through a plain model, and reads the reports back.
import random
import testreport { Outcome, Refusal, Report, Status, Summary, Totals }

// A number picks an id (see `Model.pick`).
type Event =
  | start_suite(u8)
  | start_test(u8)
  | restart(u8)
  | print(u8)
  | begin(u8, Duration)
  | retry(u8, Duration?)
  | end_test(u8, Status, Duration?)
  | end_suite(u8)
  | cut_suite(u8, Duration?)

type Ending = finish | cut_short
type Kind = test | suite

// A test or a suite. Its comments are those that should follow its result line.
data Item {
  id: Text,
  parent: Text?,
  kind: Kind,
  has_ended: Bool = false,
  outcome: Status? = none,
  comments: List<Text> = [],

  // The reason, if it wasn't complete when it or a suite around it was cut short.
  cut_reason: Text? = none,

  // The lines that each earlier attempt printed, and those of the latest.
  earlier_outputs: List<List<Text>> = [],
  output: List<Text> = [],

  // When the current attempt began, and the microseconds of each attempt that has a time.
  began_at: Duration? = none,
  attempt_times: List<i128> = [],
}

fn Item.end_attempt(edit self, now: Duration?) {
  if @began_at.take() is some(start) and now is some(end) {
    @attempt_times.push(max(end.micros() - start.micros(), 0))
  }
}

// The reason is none unless the run was cut short.
data Model { items: List<Item> = [], is_over: Bool = false, reason: Text? = none }

fn Model.find(self, id: Str) -> edit Item? { @items.first_where(item => item.id == id) }

fn Model.item(self, id: Str) -> edit Item { @find(id) else panic("the id was checked") }

fn Model.members(self, parent: Text?) -> List<Item> { @items.filter(item => item.parent == parent) }

fn Model.is_complete(self, item: Item) -> Bool {
  item.has_ended and @members(item.id).all(member => @is_complete(member))
}

fn Model.all_inside(self, parent: Text?) -> List<Item> {
  @members(parent).flat_map(member => [member] + @all_inside(member.id))
}

fn Model.totals(self, parent: Text?) -> Totals {
  outcomes = @all_inside(parent).filter(item => item.kind is :test).map(item => @status(item))
  Totals {
    passed: outcomes.count(status => status is :passed),
    failed: outcomes.count(status => status is :failed),
    skipped: outcomes.count(status => status is :skipped),
    unfinished: outcomes.count(status => status is :unfinished),
  }
}

// Each cut has a reason of its own.
fn Model.holds_test_of_same_cut(self, suite: Item) -> Bool {
  @all_inside(suite.id).any(item => item.kind is :test and item.cut_reason == suite.cut_reason)
}

fn Model.status(self, item: Item) -> Status {
  if not @is_complete(item) { return :unfinished }
  if item.outcome is some(outcome) { return outcome }
  if item.cut_reason is not none and not @holds_test_of_same_cut(item) { return :unfinished }
  if @members(item.id).all(member => @status(member) is :passed | :skipped) {
    :passed
  } else {
    :failed
  }
}

// The time of a test or a suite, or of the run if there's no id. It adds up all of the attempts
// inside, and only then applies the limit.
fn Model.micros(self, id: Text?) -> Int? {
  items = @items.filter(item => item.id == id) + @all_inside(id)
  times = items.flat_map(item => item.attempt_times)
  if times.is_empty() { none } else { Int(min(times.sum(), 1_000_000_000_000_000)) }
}

fn Model.seconds(self, id: Text?) -> Text? {
  digits = "{try @micros(id)}".pad_start(7, '0')
  "{digits[..digits.size - 6]}.{digits[digits.size - 6..]}"
}

fn Model.time_lines(self, id: Text?) -> List<Text> {
  if @seconds(id) is some(time) { ["# time: {time}s"] } else { [] }
}

fn Model.full_name(self, item: Item) -> Text {
  if item.parent is some(id) { "{@full_name(@item(id))} > {item.id}" } else { item.id }
}

// The items are in the order that they started, and the sort is stable.
fn Model.slowest_lines(self) -> List<Text> {
  timed = @items.filter(item => item.kind is :test and @micros(item.id) is not none)
  timed.sorted_by(test => -(@micros(test.id) else 0)).first_items(5).map(test => {
    "# slowest: {@seconds(test.id) else ""}s {@status(test).name}: {@full_name(test)}"
  })
}

// Most numbers pick an id that suits the event, and the rest pick any id, or an unknown one.
fn Model.pick(self, number: u8, kind: Kind) -> Text {
  suitable = @items.filter(item => item.kind == kind and not item.has_ended)
  if number < 200 and not suitable.is_empty() { return suitable[number % suitable.size].id }
  "n{number % (@items.size + 1)}"
}

fn Model.refusal(self, id: Str, kind: Kind) -> Refusal? {
  item = @find(id) else return :unknown_id
  if item.kind != kind {
    return if kind is :suite { :not_a_suite } else { :not_a_test }
  }

  if item.has_ended { :already_ended } else { none }
}

// Expects the call to be refused for the given reason or else to succeed, and says if it succeeded.
fn is_accepted(expected: Refusal?, call: fn() fails testreport.Refused) -> Bool {
  call() catch refused {
    expect refused.reason == expected
    return false
  }

  expect expected is none
  true
}

// Gives the event to both the report and the model.
fn Model.apply(edit self, edit report: Report, event: Event) {
  match event {
    :start_suite(number) => @start(edit report, number, :suite)
    :start_test(number) => @start(edit report, number, :test)
    :restart(number) => @restart(edit report, number)
    :print(number) => @print(edit report, number)
    :begin(number, now) => @begin(edit report, number, now)
    :retry(number, now) => @retry(edit report, number, now)
    :end_test(number, status, now) => @end_test(edit report, number, status, now)
    :end_suite(number) => @end_suite(edit report, number)
    :cut_suite(number, now) => @cut_suite(edit report, number, now)
  }
}

fn Model.start(edit self, edit report: Report, number: u8, kind: Kind) {
  id = "n{@items.size}"
  parent: Text? = if number % 4 == 0 { none } else { @pick(number, :suite) }
  refusal = if parent is some(suite) { @refusal(suite, :suite) } else { none }
  is_started = is_accepted(refusal, () => {
    if kind is :suite { report.start_suite(id, parent) } else { report.start_test(id, parent) }
  })

  if is_started { @items.push(Item { id, parent, kind }) }
}

fn Model.restart(self, edit report: Report, number: u8) {
  item = @find(@pick(number, :test)) else return
  _ = is_accepted(:duplicate_id, () => report.start_test(item.id))
}

fn Model.print(edit self, edit report: Report, number: u8) {
  id = @pick(number, if number % 3 == 0 { :suite } else { :test })
  refusal: Refusal? = match @find(id) {
    none => :unknown_id
    some(item) => if @is_complete(item) { :already_ended } else { none }
  }

  if not is_accepted(refusal, () => report.add_output(id, "ok {number} - {id}\n")) { return }
  edit item = @item(id)
  item.comments.push("# output: ok {number} - {id}")
  item.output.push("ok {number} - {id}")
}

fn Model.begin(edit self, edit report: Report, number: u8, now: Duration) {
  id = @pick(number, :test)
  var refusal = @refusal(id, :test)
  if refusal is none and @item(id).began_at is not none { refusal = :already_begun }
  if is_accepted(refusal, () => report.begin_attempt(id, now)) { @item(id).began_at = now }
}

fn Model.retry(edit self, edit report: Report, number: u8, now: Duration?) {
  id = @pick(number, :test)
  is_retried = is_accepted(@refusal(id, :test), () => {
    if now is none { report.retry(id, "again") } else { report.retry_at(id, "again", now) }
  })

  if not is_retried { return }
  edit item = @item(id)
  item.end_attempt(now)
  item.earlier_outputs.push(replace(edit item.output, []))
  item.comments.push("# attempt {item.earlier_outputs.size} failed: again")
}

fn Model.end_test(edit self, edit report: Report, number: u8, status: Status, now: Duration?) {
  id = @pick(number, :test)
  outcome = outcome_for(status)
  is_ended = is_accepted(@refusal(id, :test), () => {
    if now is none { report.end_test(id, outcome) } else { report.end_test_at(id, outcome, now) }
  })

  if not is_ended { return }
  edit item = @item(id)
  item.end_attempt(now)
  item.has_ended = true
  item.outcome = status
}

table outcome_for(status: Status) -> Outcome {
  :passed     => :passed
  :failed     => :failed("")
  :skipped    => :skipped("")
  :unfinished => :unfinished("")
}

fn Model.end_suite(edit self, edit report: Report, number: u8) {
  id = @pick(number, :suite)
  if is_accepted(@refusal(id, :suite), () => report.end_suite(id)) { @item(id).has_ended = true }
}

fn Model.cut_suite(edit self, edit report: Report, number: u8, now: Duration?) {
  open = @items.filter(item => item.kind is :suite and not @is_complete(item))
  id: Text = if number < 150 and not open.is_empty() {
    open[number % open.size].id
  } else {
    @pick(number, :suite)
  }

  refusal = if open.any(suite => suite.id == id) { none } else { @refusal(id, :suite) }
  reason = "{id} died"
  is_cut = is_accepted(refusal, () => {
    if now is none {
      report.cut_suite_short(id, reason)
    } else {
      report.cut_suite_short_at(id, reason, now)
    }
  })

  if not is_cut { return }
  for left in ([@item(id)] + @all_inside(id)).filter(item => not @is_complete(item)) {
    edit item = @item(left.id)
    item.end_attempt(now)
    item.has_ended = true
    item.cut_reason = reason
    if item.kind is :test { item.outcome = :unfinished }
  }
}

// The lines that report an item, without their indentation.
fn Model.result_lines(self, item: Item, number: Int) -> List<Text> {
  result_line = match @status(item) {
    :passed => "ok {number} - {item.id}"
    :failed => "not ok {number} - {item.id}"
    :skipped => "ok {number} - {item.id} # SKIP"
    :unfinished => "not ok {number} - {item.id} # unfinished"
  }

  var lines = [result_line] + @time_lines(item.id) + item.comments
  if item.cut_reason is some(reason) and @status(item) is :unfinished {
    lines.push("# unfinished: {reason}")
  }

  if item.kind is :suite { lines.push("# totals: {@totals(item.id)}") }
  if item.kind is :test and not item.has_ended { lines.push("# unfinished: {@reason else ""}") }
  lines
}

// Follows the line report. It doesn't say which of several ready results has to come first, apart
// from the tests of a suite that was cut short.
data Reader { open: List<Text> = [], reported: Set<Text> = Set() }

fn Reader.result_count(self, model: Model) -> Int {
  model.members(@open.last()).count(member => @reported.has(member.id))
}

fn Reader.indent(self) -> Text { "    ".repeat(@open.size) }

fn Reader.read(edit self, model: Model, lines: [Str]) {
  var at = 0
  while at < lines.size {
    line = lines[at].strip_prefix(@indent()) else panic("not indented: {lines[at]}")
    if line.strip_prefix("# Subtest: ") is some(id) {
      expect model.find(id) is some(suite) and suite.kind is :suite and suite.parent == @open.last()
      @open.push(id)
      at += 1
      continue
    }

    is_closing = line.starts_with("1..")
    var id: Text = line.cut_text(" - ").1?.cut(' ').0 else ""
    if is_closing {
      expect line == "1..{model.members(@open.last()).size}" and line == "1..{@result_count(model)}"
      id = @open.pop() else panic("no suite is open")
      at += 1
    }

    item = model.find(id) else panic("not a result: {line}")
    expect (item.kind is :suite) == is_closing
      and item.parent == @open.last()
      and not @reported.has(id)
    expect model.is_over or model.is_complete(item)
    if item.kind is :test and item.cut_reason is not none {
      cut = model.members(item.parent)
        .filter(each => each.kind is :test and each.cut_reason is not none)
      expect cut.first_where(each => not @reported.has(each.id))?.id == id
    }

    for expected in model.result_lines(item, @result_count(model) + 1) {
      expect lines[at] == @indent() + expected
      at += 1
    }

    @reported.add(id)
  }
}

// Nothing that could be written is being held, and no suite was opened with nothing to show.
fn Reader.expect_up_to_date(self, model: Model) {
  inside = model.all_inside(@open.last())
  expect inside.all(item => @reported.has(item.id) == model.is_complete(item))
  if @open.last() is some(id) {
    expect not model.is_complete(model.item(id)) and @result_count(model) > 0
  }
}

fn Model.xml_counts(self, parent: Text?, markers: Int = 0) -> Text {
  counts = @totals(parent)
  tests = @all_inside(parent).count(item => item.kind is :test) + markers
  problems = "failures=\"{counts.failed}\" errors=\"{counts.unfinished + markers}\""
  "tests=\"{tests}\" {problems} skipped=\"{counts.skipped}\"{@xml_time(parent)}"
}

fn Model.xml_time(self, id: Text?) -> Text {
  if @seconds(id) is some(time) { " time=\"{time}\"" } else { "" }
}

// Output is only shown for what went wrong.
fn xml_output(status: Status, lines: [Text]) -> Text {
  if status is :passed | :skipped or lines.is_empty() { return "" }
  "<system-out>{lines.join("")}</system-out>"
}

fn Model.xml_test(self, test: Item, path: Str) -> Text {
  status = @status(test)
  reason: Text = if test.has_ended { test.cut_reason else "" } else { @reason else "" }
  var inner: Text = match status {
    :passed => ""
    :failed => `<failure message=""></failure>`
    :skipped => `<skipped message=""></skipped>`
    :unfinished => "<error type=\"unfinished\" message=\"{reason}\">{reason}</error>"
  }

  retry = if status is :passed | :skipped { "flakyFailure" } else { "rerunFailure" }
  for output in test.earlier_outputs {
    inner += "<{retry} message=\"again\"><stackTrace>again</stackTrace>"
    inner += "{xml_output(status, output)}</{retry}>"
  }

  inner += xml_output(status, test.output)
  tag = "testcase name=\"{test.id}\" classname=\"{path}\"{@xml_time(test.id)}"
  if inner.is_empty() { "<{tag}/>" } else { "<{tag}>{inner}</testcase>" }
}

// The suite is none for the one that wraps the run.
fn Model.xml_suite(self, suite: Item?, path: Str) -> Text {
  var xml = "<testsuite name=\"{suite?.id else "tests"}\" {@xml_counts(suite?.id)}>"
  is_unfinished = if suite is some(item) {
    @status(item) is :unfinished
  } else {
    @reason is not none
  }

  if is_unfinished {
    reason: Text = suite?.cut_reason else @reason else ""
    xml += "<properties><property name=\"unfinished\" value=\"{reason}\"/></properties>"
  }

  for member in @members(suite?.id) {
    xml += if member.kind is :suite {
      @xml_suite(member, "{path}.{member.id}")
    } else {
      @xml_test(member, path)
    }
  }

  if suite is some(item) { xml += xml_output(@status(item), item.output) }
  xml + "</testsuite>"
}

// There's a marker if the run or a suite was cut short, unless a test failed or was unfinished.
fn Model.xml_marker(self) -> Text? {
  reason = try (@reason else @items.filter_map(item => item.cut_reason).first())
  cause = if @reason is none { "a suite" } else { "the run" }
  if @items.any(item => item.kind is :test and @status(item) is :failed | :unfinished) {
    return none
  }

  `<testsuite name="cut short" tests="1" failures="0" errors="1" skipped="0">`
    + "<testcase name=\"{cause} was cut short\" classname=\"tests\">"
    + "<error type=\"unfinished\" message=\"{reason}\">{reason}</error></testcase></testsuite>"
}

// This compares all but the line breaks and the indentation.
fn expect_xml(model: Model, xml: Str) {
  marker = model.xml_marker()
  counts = model.xml_counts(none, Int(marker is not none))
  run = "<testsuites name=\"tests\" {counts}>{model.xml_suite(none, "tests")}{marker else ""}"
  expect xml.lines().map(line => line.trim()).join("")
    == `<?xml version="1.0" encoding="UTF-8"?>` + run + "</testsuites>"
}

// No cut vanishes, whatever the rule for marking suites is. Each cut has a reason of its own.
fn expect_every_cut(model: Model, lines: Str, xml: Str) {
  for reason in model.items.filter_map(item => item.cut_reason) {
    expect lines.contains("# unfinished: {reason}\n")
    expect xml.contains("\"unfinished\" value=\"{reason}\"")
      or xml.contains("\"unfinished\" message=\"{reason}\"")
  }
}

// Returns the lines that were ready after each event, and then the last lines and the XML.
fn check_run(events: [Event], ending: Ending, now: Duration?) -> List<Text> {
  var report = Report(), model = Model {}, reader = Reader {}, written = List<Text>()
  expect report.take_lines() == "TAP version 13\n"
  for event in events {
    model.apply(edit report, event)
    ready = report.take_lines()
    reader.read(model, ready.lines())
    reader.expect_up_to_date(model)
    written.push(ready)
  }

  if not model.items.all(item => item.has_ended) { model.reason = "the run ended early" }
  if ending is :cut_short { model.reason = "killed" }
  is_ok = model.items.all(item => model.status(item) is :passed | :skipped)
  summary = match (ending, now) {
    (:finish, none) => report.finish()
    (:finish, some(_)) => report.finish_at(now)
    (:cut_short, none) => report.cut_short("killed")
    (:cut_short, some(_)) => report.cut_short_at("killed", now)
  }

  for edit item in model.items { item.end_attempt(now) }
  model.is_over = true
  expect summary.totals == model.totals(none)
  expect summary.status
    == if model.reason is not none { :unfinished } else if is_ok { :passed } else { :failed }

  times = (model.time_lines(none) + model.slowest_lines()).map(line => "{line}\n").join("")
  var last_lines = "1..{model.members(none).size}\n{times}# totals: {model.totals(none)}\n"
  if model.reason is some(reason) { last_lines = "Bail out! {reason}\n{last_lines}" }
  rest = summary.lines.strip_suffix(last_lines) else panic("a wrong ending: {summary.lines}")
  reader.read(model, rest.lines())
  expect reader.open.is_empty() and reader.reported.size == model.items.size
  expect_xml(model, summary.xml)
  expect_every_cut(model, written.join("") + summary.lines, summary.xml)

  // Ending it again, either way, changes nothing and prints nothing.
  expect report.cut_short("too late") == Summary { ..summary, lines: "" }
  expect report.finish() == Summary { ..summary, lines: "" }
  expect report.cut_short_at("too late", 99s) == Summary { ..summary, lines: "" }
  written + [summary.lines, summary.xml]
}

fn Event.without_time(self) -> Event? {
  match self {
    :begin(_, _) => none
    :retry(number, _) => :retry(number, none)
    :end_test(number, status, _) => :end_test(number, status, none)
    :cut_suite(number, _) => :cut_suite(number, none)
    else => self
  }
}

fn without_times(text: Str) -> Text {
  kept = text.split('\n').filter(line => {
    not line.trim().starts_with("# time: ") and not line.starts_with("# slowest: ")
  })

  kept
    .map(line => {
      (start, rest) = line.cut_text(` time="`)
      "{start}{rest?.cut('"').1 else ""}"
    })
    .join("\n")
}

// Checks the run both with its times and without them, which may change nothing else.
fn check_both_runs(events: [Event], ending: Ending, now: Duration?) {
  timed = check_run(events, ending, now).map(text => without_times(text))
  untimed = check_run(events.filter_map(event => event.without_time()), ending, none)
  expect timed.filter(text => not text.is_empty()) == untimed.filter(text => not text.is_empty())
}

test "any events give the reports that the model expects" (
  events: List<Event>,
  ending: Ending,
  now: Duration?,
) {
  check_both_runs(events, ending, now)
}

// Generated lists are mostly short, so these runs build a larger tree, and then mostly end things.
fn busy_events(edit rng: random.Rng) -> List<Event> {
  var events = List<Event>()
  for at in 0..90 {
    number = u8(rng.below(210))
    events.push(match rng.below(6) + if at < 35 { 0 } else { 4 } {
      0 | 1 => :start_suite(number)
      2 | 3 => :start_test(number)
      4 => if number % 2 == 0 { :print(number / 2) } else { :retry(number, none) }
      5 | 6 | 7 => :end_test(number, Status.all[max(0, rng.below(8) - 4)], none)
      else => :end_suite(number)
    })
  }

  events
}

test "a busy run can stop after any event" {
  var rng = random.new(each(0..6))
  ending = each(Ending.all)
  events = busy_events(edit rng)
  for count in 0..=events.size { _ = check_run(events[..count], ending, none) }
}

// Most of these runs get to their end. In half of them the tests all pass before any suite is cut
// short, so that no test is to blame.
test "a busy run can have any of its suites cut short" {
  var rng = random.new(each(0..40))
  var events = List<Event>()
  is_all_passing = rng.below(2) == 0
  for event in busy_events(edit rng) {
    number = u8(rng.below(210))
    events.push(match event {
      :end_test(test, _, _) if is_all_passing => :end_test(test, :passed, 2s)
      :end_test(_, _, _) if number % 3 == 0 => :cut_suite(number, 3s)
      :end_suite(_) if number % 3 > 0 => :print(number)
      else => event
    })

    if rng.below(3) == 0 { events.push(:begin(number, rng.below(5) * 1s)) }
  }

  if is_all_passing {
    for _ in 0..25 { events.push(:end_test(0, :passed, 4s)) }
  }

  for _ in 0..20 { events.push(:cut_suite(u8(rng.below(210)), 4s)) }
  for _ in 0..10 { events.push(:end_test(0, :passed, 5s)) }
  check_both_runs(events, Ending.all[Int(rng.below(4) == 0)], 5s)
}

// There are few readings, so times often tie or go backward. The large unit soon meets the limit.
test "a busy run with times can stop anywhere" {
  var rng = random.new(each(0..6))
  unit = each(250_001us, 150_000_000s)
  var events = List<Event>()
  for event in busy_events(edit rng) {
    if rng.below(3) > 0 {
      events.push(:begin(u8(rng.below(210)), (rng.below(4) - 2) * unit))
    }

    now: Duration? = if rng.below(6) == 0 { none } else { (rng.below(5) - 1) * unit }
    events.push(match event {
      :retry(number, _) => :retry(number, now)
      :end_test(number, status, _) => :end_test(number, status, now)
      else => event
    })
  }

  for count in 0..=events.size by 5 {
    check_both_runs(
      events[..count],
      Ending.all[rng.below(2)],
      if count % 3 == 0 { none } else { 2 * unit },
    )
  }
}
