test "control characters and invalid bytes are escaped" {
  expect quoted(" café #1 ") == `" café #1 "`
  expect quoted(`a"b\x00`) == `"a\"b\\x00"`
  expect quoted("\0\t\r\u{1b}[m\u{7f}\u{9b}\u{202e}") == `"\x00\t\r\x1b[m\x7f\u{9b}\u{202e}"`
  expect quoted("\u{feff}a") == `"\u{feff}a"`
  expect quoted([0x9b, 'z', 0xc3]) == `"\x9bz\xc3"`
}

test "a very long key keeps both ends, and no character is cut in two" {
  expect quoted("a".repeat(100)).size == 102
  expect quoted("<" + "é".repeat(999) + ">")
    == "\"<{"é".repeat(19)}\"...\"{"é".repeat(20)}>\" (2,000 bytes)"
}

test "any key is short and safe to print" (text: List<u8>) {
  shown = quoted(text)
  expect shown.size <= 402 and shown.char_list().all(char => not char.is_unsafe_to_print())
}
