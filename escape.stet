// Makes text from tests safe to put in a report.

// Returns the bytes as text that stays on one line, wherever it's read or shown. Line breaks,
// other control characters and invalid UTF-8 are spelled out, as in `\x1b`. Tabs are kept.
pub fn one_line(raw: [u8]) -> Text {
  claim has_no_controls(result)

  var line = "", at = 0
  while at < raw.size {
    invariant has_no_controls(line)
    decreases raw.size - at

    byte = raw[at]
    if byte is ' '..='~' | '\t' {
      line.push(byte)
      at += 1
    } else if raw.decode_char(at) is some((char, size)) and is_printable_beyond_ascii(char) {
      line.push_char(char)
      at += size
    } else {
      line.add(`\x`)
      line.push(hex_digit(byte / 16))
      line.push(hex_digit(byte % 16))
      at += 1
    }
  }

  line
}

// XML has no way to write U+FFFE or U+FFFF.
fn is_printable_beyond_ascii(char: Char) -> Bool {
  char > '\u{7f}' and not char.is_unsafe_to_print() and char is not '\u{fffe}' | '\u{ffff}'
}

fn hex_digit(value: u8) -> Ascii {
  require value < 16

  if value < 10 { '0' + value } else { 'a' + (value - 10) }
}

// Splits the bytes into lines, which end at LF, CR LF or CR, and passes each through `one_line`.
// A terminal would print what follows a lone CR over the start of its line.
pub fn lines(raw: [u8]) -> List<Text> {
  claim every line in result { has_no_controls(line) }

  var found = List<Text>(), at = 0
  while at < raw.size {
    invariant every line in found { has_no_controls(line) }
    decreases raw.size - at

    rest = raw[at..]
    size = rest.find_in(line_breaks) else rest.size
    found.push(one_line(rest[..size]))
    at += size + if rest[size..].starts_with("\r\n") { 2 } else { 1 }
  }

  found
}

const line_breaks = ascii_set("\r\n")

// The text has none of ASCII's control characters, apart from tabs.
pub spec fn has_no_controls(text: [u8]) -> Bool {
  every byte in text { byte == '\t' or (byte >= ' ' and byte != 0x7f) }
}
