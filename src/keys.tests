test "a key is decimal, or hex after 0x" {
  expect parse_line("4096", :decimal) == 4096
  expect parse_line("000123", :decimal) == 123
  expect parse_line(" 0x7F00\t# a page", :decimal) == 0x7f00
  expect parse_line("0X10", :hex) == 16
  expect parse_line("10", :hex) == 16
  expect parse_line(each("", "  ", "# 12"), :decimal) is none
}

test "the ends of the range" {
  expect parse_line("18446744073709551615", :decimal) == u64.max_value()
  expect parse_line("-1", :decimal) == u64.max_value()
  expect parse_line("-0", :decimal) == 0
  expect parse_line("-9223372036854775808", :decimal) == u64(1) << 63
  too_large = each("18446744073709551616", "0x10000000000000000", "-9223372036854775809")
  expect parse_line(too_large, :decimal) fails :too_large
}

test "anything else is refused" {
  bad = each("7f00", "0x", "-", "--1", "+1", "1 2", "1.5", "0x-1", "SN-1")
  expect parse_line(bad, :decimal) fails :not_a_number
  expect parse_line("7g", :hex) fails :not_hex
}

test "every key reads back, however it's written" (key: u64) {
  expect parse_line("{key}", :decimal) == key
  expect parse_line("{Int.wrap(key)}", :decimal) == key
  expect parse_line("0x{key.hex(1)}", :decimal) == key
  expect parse_line(key.hex(16), :hex) == key
}

test "a repeated key keeps its first place" {
  keys = Keys.of([7, 0, 7, 3, 0, 7])
  expect keys.list == [7, 0, 3] and keys.repeats == 3
}
