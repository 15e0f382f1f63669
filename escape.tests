test one_line {
  "plain\ttext, é and 日本"   => "plain\ttext, é and 日本"
  "a\nok 1\r"                 => `a\x0aok 1\x0d`
  "\u{1b}[2K\u{8}\u{0}\u{7f}" => `\x1b[2K\x08\x00\x7f`
  "\u{85}\u{2028}"            => `\xc2\x85\xe2\x80\xa8`
  "\u{ffff}"                  => `\xef\xbf\xbf`
}

expect one_line([0xff, 'a', 0xe6, 0x97]) == `\xffa\xe6\x97`

fn line_list(raw: [u8]) -> List<Text> { lines(raw).list() }

test line_list {
  ""               => []
  "\n"             => [""]
  "a\n"            => ["a"]
  "a\r\nb\rc\n\nd" => ["a", "b", "c", "", "d"]
  "a\n\rb\u{c}c"   => ["a", "", `b\x0cc`]
}

// What Python, JavaScript or Java takes for the end of a line.
const line_ends = "\n\r\u{b}\u{c}\u{1c}\u{1d}\u{1e}\u{85}\u{2028}\u{2029}"

test "no character gets through that ends a line, moves a cursor or is forbidden in XML" {
  for code in 0..=0xffff {
    char = Char.of(u32(code)) else continue
    shown = one_line("{char}")
    is_control = (code < 0x20 and char != '\t') or 0x7f <= code <= 0x9f
    if is_control or code >= 0xfffe or line_ends.contains("{char}") {
      expect shown == "{char}".bytes.map(byte => `\x` + Int(byte).hex(2)).join("")
    } else if not char.is_unsafe_to_print() {
      expect shown == "{char}"
    }
  }
}

test "any bytes become lines that are safe to print" (raw: List<u8>) {
  for line in lines(raw) {
    for char in line.chars { expect char == '\t' or not char.is_unsafe_to_print() }
  }

  expect line_list(raw).is_empty() == raw.is_empty()
}
