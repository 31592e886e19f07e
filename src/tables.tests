import random
import ./plain { PlainTable }

// Returns each search's home and probes.
fn Table.searches(edit self, keys: [u64], inserts: Bool) -> List<(Int, Int)> {
  var all = List<(Int, Int)>()
  if inserts {
    @insert(KeyList.of(keys), (homes, extras) => all.append(with_probes(homes, extras)))
  } else {
    @miss(KeyList.of(keys), (homes, extras) => all.append(with_probes(homes, extras)))
  }

  all
}

fn with_probes(homes: [u32], extras: Extras) -> List<(Int, Int)> {
  expect extras.probes[homes.size..].all(extra => extra == 0)
  List.filled_by(homes.size, k => (Int(homes[k]), 1 + Int(extras.probes[k])))
}

fn Table.taken_slots(self) -> List<Int> {
  var slots = List<Int>()
  for at, word in @taken {
    if word == 0 { continue }
    for slot in 64 * at..min(64 * at + 64, @combination.slots()) {
      if @is_taken(u32(slot)) { slots.push(slot) }
    }
  }

  slots
}

// Fills a table with as many of the keys as it can hold. The others and the misses are looked up.
fn compare_with_plain(combination: Combination, keys: [u64], misses: [u64]) -> Table {
  stored = Set.of(Set.of(keys).into_list().first_items(combination.slots() - 1))
  absent = (keys + misses).filter(key => not stored.has(key))
  plain = PlainTable.of(combination, stored.keys())
  var table = Table.new(combination)
  hits = stored.map(key => plain.look_up(key))
  expect table.searches(stored.keys(), true) == hits.map(hit => (hit.home, hit.probes))
  expect table.searches(absent, false)
    == absent.map(key => plain.look_up(key)).map(miss => (miss.home, miss.probes))
  expect table.taken_slots() == hits.map(hit => hit.slot).sorted()
  table
}

test "colliding keys, counted by hand" {
  var linear = Table.new(Combination { hash: :low_bits, probing: :linear, bits: 3 })
  expect linear.searches([6, 14, 22], true) == [(6, 1), (6, 2), (6, 3)]
  expect linear.searches([7, 5], false) == [(7, 3), (5, 1)]
  expect linear.taken_slots() == [0, 6, 7]

  var quadratic = Table.new(Combination { hash: :low_bits, probing: :quadratic, bits: 3 })
  slots = [6, 7, 1, 4]
  for index in 0..4 {
    expect quadratic.searches([u64(6 + 8 * index)], true) == [(6, index + 1)]
    expect quadratic.taken_slots() == slots[..=index].sorted()
  }
}

type SmallBits = Int where 1 <= it <= 9

test "any keys take the plain table's probes" (
  hash: Hash,
  probing: Probing,
  bits: SmallBits,
  keys: List<u64>,
  misses: List<u64>,
) {
  _ = compare_with_plain(Combination { hash, probing, bits }, keys, misses)
}

// Evenly spaced keys make the long searches that the shortcuts are for.
data Series { start: u16, stride: u8, shift: SmallBits, count: u8 }

test "overlapping series of keys take the plain table's probes" (
  probing: Probing,
  bits: SmallBits,
  series: [Series; 3],
  misses: List<u64>,
) {
  keys = series.flat_map(one => List.filled_by(Int(one.count), index => {
    u64(Int(one.start) + ((index * Int(one.stride)) << (one.shift - 1)))
  }))

  _ = compare_with_plain(Combination { hash: :low_bits, probing, bits }, keys, misses)
}

test "a table with one free slot takes the plain table's probes" {
  bits = each(1, 5, 6, 7, 9)
  stride = each(1, 64, 100, 4096)
  keys = List.filled_by((1 << bits) + 40, index => u64(500 + index * stride))
  hash: Hash = each(Hash.low_bits, Hash.murmur)
  _ = compare_with_plain(Combination { hash, probing: each(Probing.all), bits }, keys, [
    0, 63, 64, 511,
  ])
}

test "two long runs that share their homes take the plain table's probes" {
  start = each(0, 1700)  // The second of these wraps around the end of the table.
  keys = List.filled_by(1400, index => u64(((index / 700) << 40) + start + index % 700))
  misses = List.filled_by(300, index => u64((1 << 50) + 7 * index))
  _ = compare_with_plain(
    Combination { hash: :low_bits, probing: :quadratic, bits: 11 },
    keys,
    misses,
  )
}

// Each stretch is keys with homes in a row, or one home if its stride is 0. They make runs that are
// long enough to be linked, and that grow into each other and around the end.
test "long runs take the plain table's probes" (
  probing: Probing,
  stretches: [(u16, u8); 6],
  seed: u8,
) {
  var keys = List<u64>(), rng = random.new(seed)
  for index, (start, stride) in stretches {
    for at in 0..600 {
      keys.push(u64(((600 * index + at) << 12) + (Int(start) + at * Int(stride % 3)) % 4096))
    }
  }

  if seed % 2 == 0 { rng.shuffle(edit keys) }
  misses = List.filled_by(100, _ => rng.next())
  _ = compare_with_plain(Combination { hash: :low_bits, probing, bits: 12 }, keys[..3000], misses)
}

test "links and resumed searches take the plain table's probes" {
  // Two runs of 1,280 slots meet, and one of them wraps around.
  homes = [3500, 700, 3501, 760]
  keys = List.filled_by(3000, index => u64((index << 12) + homes[index % 4]))
  misses = List.filled_by(300, index => u64((1 << 50) + 13 * index))
  expect not compare_with_plain(
    Combination { hash: :low_bits, probing: :linear, bits: 12 },
    keys,
    misses,
  ).links.is_empty()

  // There are more homes than the first cache holds, and no solid run to jump over.
  spaced = List.filled_by(60_000, index => u64((index << 17) + 128 * (index % 1000)))
  expect compare_with_plain(
    Combination { hash: :low_bits, probing: :quadratic, bits: 17 },
    spaced,
    [],
  ).quadratic_leaves_masks
}

type HoleSpacing = Int where 2 <= it <= 3000

// Some misses are swept for, and others come to a word that has been swept already.
test "misses in a long run with holes take the plain table's probes" (
  spacing: HoleSpacing,
  start: u16,
  seed: u8,
) {
  var rng = random.new(seed)
  keys = List.filled_by(7000, at => u64(Int(start) + at)).filter(key => key % u64(spacing) != 0)
  misses = List.filled_by(200, _ => u64((1 << 50) + Int(start) + rng.below(1000)))
  _ = compare_with_plain(
    Combination { hash: :low_bits, probing: :quadratic, bits: 13 },
    keys,
    misses,
  )
}

// No word is full, and the searches from most homes never come to one of these holes.
test "a sweep goes around the end of a table of any size" {
  set_time_limit(120s)
  bits = each(13, 32)
  keys = List.filled_by(7000, at => u64((1 << bits) + at - 1000)).filter(key => key % 45 != 0)
  misses = keys[800..1100].map(key => key + (1 << 50))
  combination = Combination { hash: :low_bits, probing: :quadratic, bits }
  expect compare_with_plain(combination, keys, misses).sweeps.has(u32((1 << (bits - 6)) - 1))
}

// With 2^32 slots, it's the 32-bit arithmetic itself that wraps around, and not the mask.
test "runs around the end of the largest tables take the plain table's probes" {
  set_time_limit(120s)
  (bits, probing) = (each(31, 32), each(Probing.all))

  // A pile on the last slot, and then a solid run across the end, which is long enough for links.
  homes = List.filled(100, -1) + List.filled_by(1300, at => at - 700) + [-700, -699, -64, -700, 0]
  keys = List.filled_by(homes.size, at => u64((at << 32) + homes[at].floor_mod(1 << bits)))
  misses = keys.filter(key => key % 41 == 0).map(key => key + (1 << 60))
  _ = compare_with_plain(Combination { hash: :low_bits, probing, bits }, keys, misses)
}

test "the first triangle that reaches a distance" (steps: u32, ahead: u32) {
  distance = triangle(steps / 2) + u64(ahead) + 1
  n = first_triangle_reaching(distance)
  expect triangle(n - 1) < distance <= triangle(n)
}

test "a triangle reaches itself, however large" {
  n = each(u32(1), 2, 94_906_267, 3_037_000_500, u32.max_value() - 1)
  expect first_triangle_reaching(triangle(n)) == n
  expect first_triangle_reaching(triangle(n) + 1) == n + 1
}

test "double hashing remembers where the keys with one number stopped" {
  var table = Table.new(Combination { hash: :murmur, probing: :double, bits: each(10, 32) })
  probes = table.searches(List.filled(1000, u64(5)), true).map(search => search.1)
  expect probes == List.filled_by(1000, at => at + 1)
  expect table.stops.values() == [999] and table.searches([5], false)[0].1 == 1001
  expect table.stops.values() == [1000]
}
