// Makes text from tests safe to put in a report.

// Returns the bytes as text that stays on one line, wherever it's read or shown. Line breaks,
// other control characters and invalid UTF-8 are spelled out, as in `\x1b`. Tabs are kept.
pub fn one_line(raw: [u8]) -> Text {
  claim has_no_controls(result)

  var line = "", at = 0
  while at < raw.size {
    decreases raw.size - at

    byte = raw[at]
    if byte is ' '..='~' | '\t' {
      line.push(byte)
      at += 1
    } else if raw.decode_char(at) is some((char, size)) and is_printable_beyond_ascii(char) {
      line.push_char(char)
      at += size
    } else {
      line.add(`\x`)
      line.push(hex_digit(byte / 16))
      line.push(hex_digit(byte % 16))
      at += 1
    }
  }

  line
}

// XML has no way to write U+FFFE or U+FFFF.
fn is_printable_beyond_ascii(char: Char) -> Bool {
  char > '\u{7f}' and not char.is_unsafe_to_print() and char is not '\u{fffe}' | '\u{ffff}'
}

fn hex_digit(value: u8) -> Ascii {
  require value < 16

  if value < 10 { '0' + value } else { 'a' + (value - 10) }
}

// Splits the bytes into lines, which end at LF, CR LF or CR, and passes each through `one_line`.
// A terminal would print what follows a lone CR over the start of its line.
pub fn lines(raw: [u8]) -> Lines { Lines { rest: raw } }

pub type Lines { rest: [u8] }

pub Lines is Iterator {
  fn next(edit self) -> Text? {
    claim if result is some(line) { has_no_controls(line) }

    if @rest.is_empty() { return none }
    size = @rest.find_in(line_breaks) else @rest.size
    line = one_line(@rest[..size])
    @rest = @rest[size..]
    @rest = @rest.strip_prefix("\r\n") else @rest[min(1, @rest.size)..]
    line
  }
}

const line_breaks = ascii_set("\r\n")

// The text has none of ASCII's control characters, apart from tabs.
pub spec fn has_no_controls(text: [u8]) -> Bool {
  every byte in text { byte == '\t' or (byte >= ' ' and byte != 0x7f) }
}
