fn described(keys: [u64], notation: Notation = Notation {}) -> Text {
  Pattern.of(KeyList.of(keys)).describe(notation)
}

const hex = Notation { is_hex: true }
const signed = Notation { is_signed: true }

test "patterns in words" {
  expect described([7]) == "only 7"
  expect described([9, 3]) == "from 3 to 9"
  expect described([30, 10, 20]) == "from 10 to 30 in steps of 10"
  expect described([1, 2, 5]) == "from 1 to 5"
  expect described([0x7f00_0000_0008, 0x7f00_0000_0048, 0x7f00_0000_0108], hex)
    == "from 0x7f0000000008 to 0x7f0000000108, all a multiple of 64 apart"
  expect described([u64.wrap(-3), 0, 3], signed) == "from -3 to 3 in steps of 3"
  expect described([0, u64(1) << 63], hex) == "from 0x0 to 0x8000000000000000"
  expect described([u64.wrap(-3), 0, 3]) == "from 0 to 18446744073709551613"
}

test "alignment counts shared low bits, even if they aren't zero" {
  expect Pattern.of(KeyList.of([0x108, 0x148, 0x208])).alignment() == 6
  expect Pattern.of(KeyList.of([5])).alignment() == 64
}

test "every key fits its pattern" (first: u64, others: List<u64>) {
  keys = Set.of([first] + others).into_list()
  pattern = Pattern.of(KeyList.of(keys))
  for range in [pattern.unsigned, pattern.signed] {
    expect keys.has(range.lowest) and keys.has(range.lowest +% range.span)
    for key in keys {
      gap = key -% range.lowest
      expect gap <= range.span and (gap == 0 or gap % range.stride == 0)
      expect (key ^ first) & ~pattern.varying_bits == 0
    }
  }

  expect not described(keys).is_empty()
}

test "the stride is the largest that divides every gap" (start: u64, step: u16, counts: List<u16>) {
  keys = Set.of([start] + counts.map(count => start +% (u64(step) * u64(count)))).into_list()
  expect_largest_strides(keys)
}

test "keys of both signs have a stride for each range" (middle: i8, step: u16, counts: List<i8>) {
  for edge in [u64(0), u64(1) << 63] {
    offsets = ([0] + counts.map(count => Int(count))).map(count => Int(middle) + Int(step) * count)
    expect_largest_strides(Set.of(offsets.map(offset => edge +% u64.wrap(offset))).into_list())
  }
}

fn expect_largest_strides(keys: [u64]) {
  pattern = Pattern.of(KeyList.of(keys))
  for range in [pattern.unsigned, pattern.signed] {
    var stride: u64 = 0
    for key in keys { stride = stride.gcd(key -% range.lowest) }
    expect range.stride == stride
  }
}

test "one key at the end of a long list changes the pattern" {
  keys = List.filled_by(40_000, index => u64(24 * index))
  expect described(keys) == "from 0 to 959976 in steps of 24"
  expect described(keys + [u64.wrap(-6)], signed) == "from -6 to 959976, all a multiple of 6 apart"
}
