import ./hashes { Hash }
import ./plain { PlainTable }
import ./tables { Probing }

test "a run that wraps around is one cluster" {
  combination = Combination { hash: :low_bits, probing: :linear, bits: 3 }
  found = survey(combination, KeyList.of([15, 7, 0, 4]), KeyList.of([8, 12]))
  members = [Member { home: 7, key: 7 }, Member { home: 7, key: 15 }, Member { home: 0, key: 0 }]
  expect found.worst[0] == Cluster {
    run: Run { start: 7, length: 3 },
    extra_hit_probes: 2,
    extra_miss_probes: 2,
    members,
  }

  expect found.worst.size == 2 and found.worst[1].run == Run { start: 4, length: 1 }
  expect found.home_count == 3 and found.varying_slot_bits == 7
}

fn plain_clusters(table: PlainTable, keys: [u64], misses: [u64]) -> List<Cluster> {
  size = table.slots.size
  var all = List<Cluster>()
  for start in 0..size {
    if table.slots[start] is none or table.slots[(start + size - 1) % size] is not none { continue }
    var cluster = Cluster { run: Run { start, length: 0 } }
    while table.slots[(start + cluster.run.length) % size] is not none {
      home = (start + cluster.run.length) % size
      for key in keys.sorted() + misses {
        search = table.look_up(key)
        if search.home != home { continue }
        if keys.has(key) {
          cluster.extra_hit_probes += search.probes - 1
          cluster.members.push(Member { home, key })
        } else {
          cluster.extra_miss_probes += search.probes - 1
        }
      }

      cluster.run.length += 1
    }

    if cluster.extra_hit_probes + cluster.extra_miss_probes > 0 { all.push(cluster) }
  }

  all.sorted_by(cluster => -cluster.extra_hit_probes - cluster.extra_miss_probes)
}

type SmallBits = Int where 1 <= it <= 8

test "the worst clusters are those of the plain table" (
  hash: Hash,
  probing: Probing,
  bits: SmallBits,
  series: (u8, u8),
  others: List<u16>,
) {
  // A series makes a run that's long enough to cross words and to wrap around.
  in_series = List.filled_by(1 + Int(series.1) / 2, index => u64(Int(series.0) + index))
  all_keys = Set.of(in_series + others.map(key => u64(key))).into_list()
  count = min((1 << bits) - 1, (all_keys.size * 3).ceil_div(4))
  (keys, misses) = (all_keys[..count], all_keys[count..])
  combination = Combination { hash, probing, bits }
  table = PlainTable.of(combination, keys)
  found = survey(combination, KeyList.of(keys), KeyList.of(misses))
  expect found.worst == plain_clusters(table, keys, misses).first_items(3)
  expect found.home_count == Set.of(keys.map(key => table.look_up(key).home)).size
}
