import random

test "a key is decimal, or hex after 0x" {
  expect parse_line("4096", :decimal)?.key == 4096
  expect parse_line("000123", :decimal)?.key == 123
  expect parse_line(" 0x7F00\t# a page", :decimal)?.key == 0x7f00
  expect parse_line("0X10", :hex)?.key == 16
  expect parse_line("10", :hex)?.key == 16
  expect parse_line(each("", "  ", "# 12"), :decimal) is none
}

test "a key comes with its notation, which a comment doesn't change" {
  (sign, prefix) = (each("", "-"), each("", "0x", "0X"))
  expect parse_line(" {sign}{prefix}0 # -0x1", each(Radix.all))?.notation
    == Notation { is_hex: prefix != "", is_signed: sign != "" }
}

test "the ends of the range" {
  expect parse_line("18446744073709551615", :decimal)?.key == u64.max_value()
  expect parse_line("-1", :decimal)?.key == u64.max_value()
  expect parse_line("-0", :decimal)?.key == 0
  expect parse_line("-9223372036854775808", :decimal)?.key == u64(1) << 63
  too_large = each("18446744073709551616", "0x10000000000000000", "-9223372036854775809")
  expect parse_line(too_large, :decimal) fails :too_large
}

test "anything else is refused" {
  bad = each("7f00", "0x", "-", "--1", "+1", "1 2", "1.5", "0x-1", "SN-1")
  expect parse_line(bad, :decimal) fails :not_a_number
  expect parse_line("7g", :hex) fails :not_hex
}

test "every key reads back, however it's written" (key: u64) {
  expect parse_line("{key}", :decimal)?.key == key
  expect parse_line("{Int.wrap(key)}", :decimal)?.key == key
  expect parse_line("0x{key.hex(1)}", :decimal)?.key == key
  expect parse_line(key.hex(16), :hex)?.key == key
}

test "a repeated key keeps its first place" {
  keys = Keys.of(KeyList.of([7, 0, 7, 3, 0, 7]))
  expect keys.list.unpacked() == [7, 0, 3] and keys.repeats == 3
}

fn expect_each_once(given: [u64]) {
  keys = Keys.of(KeyList.of(given))
  expect keys.list.unpacked() == Set.of(given).into_list()
  expect keys.repeats == given.size - keys.list.count()
}

test "any keys are counted once" (given: List<u64>, again: List<u8>) {
  expect_each_once(given + again.filter_map(index => given.get(Int(index))))
}

test "one repeat is found in keys that otherwise rise" {
  var given = List.filled_by(1000, index => u64(index))
  at = each(1, 255, 256, 257, 999)
  given[at] = given[at - 1]
  expect_each_once(given)
}

test "repeats are found in a long list, even whole batches of them" {
  var rng = random.new(3)
  range = each(100, 50_000, 5_000_000)
  expect_each_once(List.filled_by(40_000, _ => u64(rng.below(range)) *% 0x1234_5678_9abc_def1))
}
