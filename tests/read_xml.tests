// Helpers that pick things out of the XML, for the tests in this folder.

// Returns each test case's classname and name as they're written, as in `nightly.math: adds`.
pub fn cases_in(xml: Str) -> List<Text> {
  xml.lines().filter(line => line.contains("<testcase ")).map(line => {
    parts = line.split('"').list()
    "{parts[3]}: {parts[1]}"
  })
}

// Describes each element that has a time, as in `testcase adds 0.250000`. It has to come last.
pub fn times_in_xml(xml: Str) -> List<Text> {
  xml.lines().filter(line => line.contains(" time=")).map(line => {
    (start, rest) = line.trim().cut_text(` time="`)
    (time, end) = (rest else "").cut('"')
    expect end == ">" or end == "/>"
    "{start[1..].cut(' ').0} {start.split('"').get(1) else ""} {time}"
  })
}

// The reason in the `unfinished` property of the suite that has this name, if it has one.
pub fn mark_on(xml: Str, suite: Str) -> Text? {
  rest = xml.cut_text("<testsuite name=\"{suite}\" ").1 else panic("there's no such suite")
  line = rest.lines()[1].trim()
  (try line.strip_prefix(`<properties><property name="unfinished" value="`)).cut('"').0
}
