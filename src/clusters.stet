// The worst clusters in a table. A cluster is a run of full slots with an empty one at each end. It
// takes the blame for every probe after the first in the lookups that start inside it.
import parallel
import ./blame { Blame }
import ./model
import ./packed { KeyList, batch_size }
import ./residents { Residents }
import ./tables { Combination, Run, Table }

const max_clusters = 3

pub data Cluster { run: Run, extra_hit_probes: Int, extra_miss_probes: Int, residents: Residents }

pub data Survey {
  worst: List<Cluster>,
  home_count: Int,         // How many slots are some key's home.
  varying_slot_bits: Int,  // The bits in which those slots differ.
}

pub fn survey(combination: Combination, keys: KeyList, misses: KeyList) -> Survey {
  require 0 < keys.count() < combination.slots()
  proved require model.can_be_measured(keys, misses)

  (worst, (home_count, varying_slot_bits)) = parallel.both_complete(
    () => worst_clusters(combination, keys, misses),
    () => spread_of_homes(combination, keys),
  )

  Survey { worst, home_count, varying_slot_bits }
}

// A trial keeps only its totals, so this builds the table again to find its runs, and then once
// more to charge each key's probes to its run.
fn worst_clusters(combination: Combination, keys: KeyList, misses: KeyList) -> List<Cluster> {
  proved require model.can_be_measured(keys, misses)

  var table = Table.new(combination)
  has_collisions = table.insert(keys, (_, _) => {}).total > 0
  var blame = Blame(table.run_starts())
  if has_collisions {
    table.clear()
    table.insert(keys, (homes, extras) => blame.add(homes, extras))
  }

  table.miss(misses, (homes, extras) => blame.add(homes, extras))
  worst = blame.worst(max_clusters)
  runs = worst.map(blamed => table.run_from(blamed.start))
  (in_misses, all_residents) = parallel.both_complete(
    () => extra_miss_probes(edit table, runs, misses),
    () => parallel.map(runs, run => Residents.of(run, combination, keys)),
  )

  List.filled_by(runs.size, index => Cluster {
    run: runs[index],
    extra_hit_probes: worst[index].extra_probes - in_misses[index],
    extra_miss_probes: in_misses[index],
    residents: all_residents[index],
  })
}

fn extra_miss_probes(edit table: Table, runs: [Run], misses: KeyList) -> List<Int> {
  proved require table.is_plain() and model.are_absent(misses.whole(), table.stored)

  var totals = List.filled(runs.size, 0)
  mask = u32(table.combination.slots() - 1)
  table.miss(misses, (homes, extras) => {
    for index, run in runs {
      totals[index] += extra_probes_in(run, mask, homes, extras.probes[..homes.size])
    }
  })

  totals
}

simd fn extra_probes_in(run: Run, mask: u32, homes: [u32], extra: [u32]) -> Int {
  require homes.size == extra.size <= batch_size

  (start, length) = (u32(run.start), u32(run.length))
  var total = 0
  for k, home in homes {
    total += Int(if (home -% start) & mask < length { extra[k] } else { 0 })
  }

  total
}

// Returns how many slots are some key's home, and the bits in which those slots differ.
simd fn spread_of_homes(combination: Combination, keys: KeyList) -> (Int, Int) {
  first = u32(combination.hash.home(keys.key(0), combination.bits))
  var is_home = List.filled(combination.slots().ceil_div(64), u64(0))
  var homes = [u32(0); batch_size], varying_bits: u32 = 0
  keys.each_batch((_, batch) => {
    combination.hash.homes(batch, combination.bits, edit homes)
    for home in homes { varying_bits |= home ^ first }
    for home in homes { is_home[home >> 6] |= u64(1) << Int(home & 63) }
  })

  (is_home.sum(word => word.count_ones()), Int(varying_bits))
}
