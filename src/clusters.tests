import ./hashes { Hash }
import ./plain { PlainTable, plain_residents }
import ./residents { Pile }
import ./tables { Probing }

test "a run that wraps around is one cluster" {
  combination = Combination { hash: :low_bits, probing: :linear, bits: 3 }
  found = survey(combination, KeyList.of([15, 7, 0, 4]), KeyList.of([8, 12]))
  pile = Pile { home: 7, count: 2, examples: [7, 15], varying_bits: 8 }
  expect found.worst[0] == Cluster {
    run: Run { start: 7, length: 3 },
    extra_hit_probes: 2,
    extra_miss_probes: 2,
    residents: Residents { count: 3, examples: [7, 15, 0], largest_pile: pile, common_gap: none },
  }

  expect found.worst.size == 2 and found.worst[1].run == Run { start: 4, length: 1 }
  expect found.home_count == 3 and found.varying_slot_bits == 7
}

fn plain_clusters(table: PlainTable, keys: [u64], misses: [u64]) -> List<Cluster> {
  size = table.combination.slots()
  var all = List<Cluster>()
  for start in 0..size {
    if not table.slots.has(start) or table.slots.has((start + size - 1) % size) { continue }
    var length = 0, extra_hit_probes = 0, extra_miss_probes = 0
    while table.slots.has((start + length) % size) {
      for key in keys + misses {
        search = table.look_up(key)
        if search.home != (start + length) % size { continue }
        if keys.has(key) {
          extra_hit_probes += search.probes - 1
        } else {
          extra_miss_probes += search.probes - 1
        }
      }

      length += 1
    }

    run = Run { start, length }
    residents = plain_residents(run, table.combination, keys)
    if extra_hit_probes + extra_miss_probes > 0 {
      all.push(Cluster { run, extra_hit_probes, extra_miss_probes, residents })
    }
  }

  all.sorted_by(cluster => -cluster.extra_hit_probes - cluster.extra_miss_probes)
}

type SmallBits = Int where 1 <= it <= 8

test "the worst clusters are those of the plain table" (
  hash: Hash,
  probing: Probing,
  bits: SmallBits,
  series: (u8, u8),
  others: List<u16>,
) {
  // A series makes a run that's long enough to cross words and to wrap around.
  in_series = List.filled_by(1 + Int(series.1) / 2, index => u64(Int(series.0) + index))
  all_keys = Set.of(in_series + others.map(key => u64(key))).into_list()
  count = min((1 << bits) - 1, (all_keys.size * 3).ceil_div(4))
  (keys, misses) = (all_keys[..count], all_keys[count..])
  combination = Combination { hash, probing, bits }
  table = PlainTable.of(combination, keys)
  found = survey(combination, KeyList.of(keys), KeyList.of(misses))
  expect found.worst == plain_clusters(table, keys, misses).first_items(3)
  expect found.home_count == Set.of(keys.map(key => table.look_up(key).home)).size
}

test "a cluster of many words, whose probes don't fit in 16 bits" {
  keys = List.filled_by(700, index => u64((index << 10) + 900))
  combination = Combination { hash: :low_bits, probing: :linear, bits: 10 }
  [cluster] =
    survey(combination, KeyList.of(keys), KeyList.of([0, 600])).worst else panic("one run")
  expect cluster.run == Run { start: 900, length: 700 }
  expect cluster.extra_hit_probes == 699 * 700 / 2 and cluster.extra_miss_probes == 576
}
