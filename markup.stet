// Writes XML. Names come from the tables here, and all other text is escaped on its way in, so no
// other module can put markup in a document.
import ./escape

pub table Tag   | spelling: Str {
  testsuites    | "testsuites"
  testsuite     | "testsuite"
  properties    | "properties"
  property      | "property"
  testcase      | "testcase"
  failure       | "failure"
  skipped       | "skipped"
  error         | "error"
  flaky_failure | "flakyFailure"
  rerun_failure | "rerunFailure"
  stack_trace   | "stackTrace"
  system_out    | "system-out"
}

pub type AttributeName =
  | name
  | classname
  | tests
  | failures
  | errors
  | skipped
  | time
  | value
  | message
  | type

pub type Attribute { pub readonly name: AttributeName, pub readonly escaped: Text }
  claim has_no_markup(@escaped)

// A reader would turn a bare tab in an attribute into a space.
pub fn attribute(name: AttributeName, value: Str) -> Attribute {
  Attribute { name, escaped: without_markup(escape.one_line(value)).replace("\t", "&#9;") }
}

pub fn Attribute.with_number(self, number: Size) -> Attribute {
  claim result.escaped == numbered(@escaped, number)

  Attribute { name: @name, escaped: "{@escaped} ({number})" }
}

// A whole element, from its start tag to its end tag.
pub type Element { pub readonly tag: Tag, text: Text }

pub fn empty_element(tag: Tag, attributes: [Attribute]) -> Element {
  claim result.tag == tag and has_tags(result.text, 1)

  Element { tag, text: "<{tag_contents(tag, attributes)}/>" }
}

pub fn text_element(tag: Tag, attributes: [Attribute], raw: [u8]) -> Element {
  claim result.tag == tag and has_tags(result.text, 2)

  Element { tag, text: "<{tag_contents(tag, attributes)}>{content(raw)}</{tag.spelling}>" }
}

pub fn parent_element(tag: Tag, attributes: [Attribute], children: [Element]) -> Element {
  claim result.tag == tag

  inner = children.map(child => child.text[..]).join("")
  Element { tag, text: "<{tag_contents(tag, attributes)}>{inner}</{tag.spelling}>" }
}

pub type Document { text: Text, pub readonly open_tags: List<Tag> = [] }

pub fn Document.new() -> Document {
  Document { text: `<?xml version="1.0" encoding="UTF-8"?>` + "\n" }
}

pub fn Document.open(edit self, tag: Tag, attributes: [Attribute]) {
  claim @open_tags == old @open_tags + [tag]

  @add_line("<{tag_contents(tag, attributes)}>")
  @open_tags.push(tag)
}

pub fn Document.add(edit self, element: Element) { @add_line(element.text) }

// Adds an element whose children each get a line.
pub fn Document.add_parent(edit self, tag: Tag, attributes: [Attribute], children: [Element]) {
  claim @open_tags == old @open_tags

  if children.is_empty() { return @add(empty_element(tag, attributes)) }
  @open(tag, attributes)
  for child in children { @add(child) }
  @close()
}

internal fn Document.close(edit self) {
  proved require not @open_tags.is_empty()
  claim @open_tags == (old @open_tags)[..old @open_tags.size - 1]

  tag = @open_tags.pop() else panic("only an open element is closed")
  @add_line("</{tag.spelling}>")
}

internal fn Document.into_text(take self) -> Text {
  proved require @open_tags.is_empty()

  @text
}

fn Document.add_line(edit self, line: Str) {
  for _ in @open_tags { @text.add("  ") }
  @text.add(line)
  @text.push('\n')
}

// What goes between the brackets of a start tag.
fn tag_contents(tag: Tag, attributes: [Attribute]) -> Text {
  // No value can end the tag, or end its own quotes and start another attribute.
  claim has_tags(result, 0) and result.bytes.count_of('"') == 2 * attributes.size

  var text: Text = tag.spelling
  for at, each in attributes {
    invariant has_tags(text, 0) and text.bytes.count_of('"') == 2 * at

    text.add(" {each.name.name}=\"{each.escaped}\"")
  }

  text
}

fn content(raw: [u8]) -> Text {
  claim has_no_markup(result)

  var joined = ""
  for line in escape.lines(raw) {
    joined.add(line)
    joined.push('\n')
  }

  without_markup(joined.trim_suffix("\n"))
}

fn without_markup(text: Str) -> Text {
  claim has_no_markup(result)

  // Most text has nothing to escape, and each `replace` would copy it.
  if text.find_in(special_bytes) is none { return text }
  text.replace("&", "&amp;").replace("<", "&lt;").replace(">", "&gt;").replace("\"", "&quot;")
}

const special_bytes = ascii_set("&<>\"")

pub spec fn numbered(text: [u8], number: Int) -> [u8] { text + " (" + signed_decimal(number) + ")" }

spec fn has_no_markup(text: [u8]) -> Bool {
  every byte in text { byte is not '<' | '>' | '"' }
}

spec fn has_tags(text: [u8], count: Int) -> Bool {
  text.count_of('<') == count and text.count_of('>') == count
}
