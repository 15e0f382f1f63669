// Lemmas about how `#` and backslashes are escaped.
part of tap

proof fn directive_follows_name(start: [u8], name: [u8], directive: [u8]) {
  require every byte in start { byte != '#' and byte != '\\' }
  require is_escaped(name)
  claim directive_in(start + name + directive) == directive_in(directive)

  reading_skips(start, name + directive)
  reading_skips(name, directive)
}

proof fn reading_skips(text: [u8], rest: [u8]) {
  require is_escaped(text)
  claim directive_in(text + rest) == directive_in(rest)
  claim is_escaped(text + rest) == is_escaped(rest)

  if text.size > 0 {
    reading_skips(text[if text[0] == '\\' { 2 } else { 1 }..], rest)
  }
}

proof fn replacing_escapes(text: [u8]) {
  claim is_escaped(text.replace(`\`, `\\`).replace("#", `\#`))

  if text.size > 0 {
    spec doubled = text[1..].replace(`\`, `\\`)
    replacing_escapes(text[1..])
    replace_first(text[0], text[1..], '\\', `\\`)
    replace_first(text[0], doubled, '#', `\#`)
    replace_first('\\', ['\\'] + doubled, '#', `\#`)
  }
}

proof fn replace_first(first: u8, rest: [u8], byte: u8, with_bytes: [u8]) {
  claim ([first] + rest).replace([byte], with_bytes)
    == (if first == byte { with_bytes } else { [first] }) + rest.replace([byte], with_bytes)

  finds_byte([first] + rest, byte)
}

proof fn finds_byte(text: [u8], byte: u8) { claim text.find_bytes([byte]) == text.find(byte) }
