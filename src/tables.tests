import ./plain { PlainTable }

// Fills a table with as many of the keys as it can hold. The others and the misses are looked up.
fn compare_with_plain(combination: Combination, keys: [u64], misses: [u64]) {
  stored = Set.of(keys).into_list().first_items(combination.slots() - 1)
  plain = PlainTable.of(combination, stored)
  var table = Table.new(combination)
  for key in stored { expect table.insert(key) == plain.look_up(key) }
  for key in keys + misses {
    if not stored.has(key) { expect table.miss(key) == plain.look_up(key) }
  }
}

test "colliding keys, counted by hand" {
  var linear = Table.new(Combination { hash: :low_bits, probing: :linear, bits: 3 })
  expect linear.insert(6) == Search { home: 6, slot: 6, probes: 1 }
  expect linear.insert(14) == Search { home: 6, slot: 7, probes: 2 }
  expect linear.insert(22) == Search { home: 6, slot: 0, probes: 3 }
  expect linear.miss(7) == Search { home: 7, slot: 1, probes: 3 }
  expect linear.miss(5) == Search { home: 5, slot: 5, probes: 1 }

  var quadratic = Table.new(Combination { hash: :low_bits, probing: :quadratic, bits: 3 })
  for index, slot in [6, 7, 1, 4] {
    expect quadratic.insert(u64(6 + 8 * index)) == Search { home: 6, slot, probes: index + 1 }
  }
}

type SmallBits = Int where 1 <= it <= 9

test "any keys take the plain table's probes" (
  hash: Hash,
  probing: Probing,
  bits: SmallBits,
  keys: List<u64>,
  misses: List<u64>,
) {
  compare_with_plain(Combination { hash, probing, bits }, keys, misses)
}

// Evenly spaced keys make the long searches that the shortcuts are for.
data Series { start: u16, stride: u8, shift: SmallBits, count: u8 }

test "overlapping series of keys take the plain table's probes" (
  probing: Probing,
  bits: SmallBits,
  series: [Series; 3],
  misses: List<u64>,
) {
  keys = series.flat_map(one => List.filled_by(Int(one.count), index => {
    u64(Int(one.start) + ((index * Int(one.stride)) << (one.shift - 1)))
  }))

  compare_with_plain(Combination { hash: :low_bits, probing, bits }, keys, misses)
}

test "a table with one free slot takes the plain table's probes" {
  bits = each(1, 5, 6, 7, 9)
  stride = each(1, 64, 100, 4096)
  keys = List.filled_by((1 << bits) + 40, index => u64(500 + index * stride))
  hash: Hash = each(Hash.low_bits, Hash.murmur)
  compare_with_plain(Combination { hash, probing: each(Probing.all), bits }, keys, [0, 63, 64, 511])
}

test "two long runs that share their homes take the plain table's probes" {
  start = each(0, 1700)  // The second of these wraps around the end of the table.
  keys = List.filled_by(1400, index => u64(((index / 700) << 40) + start + index % 700))
  misses = List.filled_by(300, index => u64((1 << 50) + 7 * index))
  compare_with_plain(Combination { hash: :low_bits, probing: :quadratic, bits: 11 }, keys, misses)
}

test "the first triangle that reaches a distance" (distance: u32) {
  n = first_triangle_reaching(Int(distance) + 1)
  expect triangle(n - 1) <= distance < triangle(n)
}
