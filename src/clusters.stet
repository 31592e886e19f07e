// The worst clusters in a table. A cluster is a run of full slots with an empty one at each end. It
// takes the blame for every probe after the first in the lookups that start inside it.
import bitset { BitSet }
import sorted/numbers
import ./hashes { SlotBits }
import ./packed { KeyList }
import ./residents { Residents }
import ./tables { Combination, Run, Table }

const max_clusters = 3

pub data Cluster {
  run: Run,
  extra_hit_probes: Int = 0,
  extra_miss_probes: Int = 0,
  residents: Residents,
}

pub data Survey {
  worst: List<Cluster>,
  home_count: Int,         // How many slots are some key's home.
  varying_slot_bits: Int,  // The bits in which those slots differ.
}

// How many home slots a random hash would be expected to give the keys.
pub fn homes_by_chance(key_count: Size, bits: SlotBits) -> Int {
  slots = F64(1 << bits)
  expected = slots * (1.0 - (1.0 - 1.0 / slots).pow(F64(key_count)))
  expected.round().to_int() else panic("it's at most the number of slots")
}

// Builds the table again, since a trial keeps only its totals.
pub fn survey(combination: Combination, keys: KeyList, misses: KeyList) -> Survey {
  require 0 < keys.count() < combination.slots()

  var table = Table.new(combination), homes = BitSet.new(), varying_slot_bits = 0
  var slow_hits = List<u64>(), slow_misses = List<u64>()
  first_home = combination.hash.home(keys.key(0), combination.bits)
  table.insert(keys, (batch_homes, extras) => {
    for k, home in batch_homes {
      homes.add(Int(home))
      varying_slot_bits |= Int(home) ^ first_home
      if extras.probes[k] > 0 { slow_hits.push(pack(home, extras.probes[k])) }
    }
  })

  table.miss(misses, (batch_homes, extras) => {
    for k, home in batch_homes {
      if extras.probes[k] > 0 { slow_misses.push(pack(home, extras.probes[k])) }
    }
  })

  numbers.sort_u64s(edit slow_hits)
  numbers.sort_u64s(edit slow_misses)
  var worst = worst_runs(table, combination.slots(), slow_hits, slow_misses)
  for edit cluster in worst {
    cluster.residents = Residents.of(cluster.run, combination, keys)
  }

  Survey { worst, home_count: homes.count(), varying_slot_bits }
}

// A slow lookup is its home above its extra probes, so that millions of them sort quickly by home.
fn pack(home: u32, extra_probes: u32) -> u64 { (u64(home) << 32) | u64(extra_probes) }

fn home_of(lookup: u64) -> Int { Int(lookup >> 32) }

fn extra_probes_of(lookup: u64) -> Int { Int(u32.wrap(lookup)) }

// Ties go to the run that starts first.
fn worst_runs(table: Table, slots: Int, slow_hits: [u64], slow_misses: [u64]) -> List<Cluster> {
  var worst = List<Cluster>()
  table.each_run(run => {
    cluster = Cluster {
      run,
      residents: Residents { count: 0, examples: [], largest_pile: none, common_gap: none },
      extra_hit_probes: extra_probes_in(run, slots, slow_hits),
      extra_miss_probes: extra_probes_in(run, slots, slow_misses),
    }

    place = worst.count(other => other.extra_probes() >= cluster.extra_probes())
    if cluster.extra_probes() > 0 and place < max_clusters {
      worst.insert(place, cluster)
      worst.truncate(max_clusters)
    }
  })

  worst
}

fn Cluster.extra_probes(self) -> Int { @extra_hit_probes + @extra_miss_probes }

// The second part is for a run that wraps around the end of the table.
fn extra_probes_in(run: Run, slots: Int, lookups: [u64]) -> Int {
  end = run.start + run.length
  extra_probes_between(run.start, end, lookups) + extra_probes_between(0, end - slots, lookups)
}

fn extra_probes_between(start: Int, end: Int, lookups: [u64]) -> Int {
  if end <= start { return 0 }
  var total = 0
  for lookup in lookups[lookups.partition_point(earlier => home_of(earlier) < start)..] {
    if home_of(lookup) >= end { break }
    total += extra_probes_of(lookup)
  }

  total
}
