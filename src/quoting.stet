// Text keys as the report shows them.

const max_whole_bytes = 100
const bytes_at_each_end = 40

// A very long key keeps both its ends, since paths often differ only at one.
pub fn quoted(text: [u8]) -> Text {
  if text.size <= max_whole_bytes { return in_quotes(text) }
  start = text[..bytes_at_each_end].trim_partial_char()
  end = text[text[..text.size - bytes_at_each_end].trim_partial_char().size..]
  "{in_quotes(start)}...{in_quotes(end)} ({text.size.with_commas()} bytes)"
}

fn in_quotes(text: [u8]) -> Text {
  var shown = "", at = 0
  while at < text.size {
    if text.decode_char(at) is some((char, size)) {
      shown.add(escaped(char))
      at += size
    } else {
      shown.add("\\x{text[at].hex(2)}")
      at += 1
    }
  }

  "\"{shown}\""
}

fn escaped(char: Char) -> Text {
  code = Int(char)
  match char {
    '"' | '\\' => "\\{char}"
    '\t' => `\t`
    '\r' => `\r`
    '\u{feff}' => `\u{feff}`  // A file's byte-order mark is part of its first key.
    _ if not char.is_unsafe_to_print() => "{char}"
    _ if code < 0x80 => "\\x{code.hex(2)}"
    else => "\\u\{{code.hex(1)}}"
  }
}
