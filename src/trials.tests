import ./plain { PlainTable }

fn plain_probes(table: PlainTable, keys: [u64]) -> Probes {
  counts = keys.map(key => table.look_up(key).probes)
  Probes { lookups: keys.size, total: counts.sum(), worst: counts.max() else panic("no keys") }
}

test "each trial has the counts of its plain table" (hash: Hash, others: List<u64>) {
  // The first key is stored and the last is a miss, so neither list is empty.
  all_keys = Set.of([u64(0), 4096] + others).into_list()
  (keys, misses) = (all_keys[..all_keys.size * 2 / 3], all_keys[all_keys.size * 2 / 3..])
  wanted = combinations(usual_sizes(keys.size), [hash], Probing.all)
  trials = run_all(wanted, KeyList.of(keys), KeyList.of(misses))
  expect trials.size == 9 and trials.map(trial => trial.combination) == wanted
  for trial in trials {
    table = PlainTable.of(trial.combination, keys)
    expect trial.hits == plain_probes(table, keys) and trial.misses == plain_probes(table, misses)
  }
}

// Series often have no collisions, or leave the top of a table empty, so tables get shared.
test "a table that stands for others gives each its plain counts" (
  hash: Hash,
  start: u8,
  stride: u8,
  count: u8,
  rows: u8,
) {
  var all_keys = List<u64>()
  for row in 0..1 + Int(rows % 3) {
    for index in 0..2 + Int(count) / 2 {
      all_keys.push(u64((row << 40) + Int(start) + index * (1 + Int(stride % 5))))
    }
  }

  misses = List.filled_by(100, index => u64((1 << 50) + 11 * index))
  sizes = usual_sizes(all_keys.size) + [12]
  for trial in run_all(
    combinations(sizes, [hash], Probing.all),
    KeyList.of(all_keys),
    KeyList.of(misses),
  ) {
    table = PlainTable.of(trial.combination, all_keys)
    expect trial.hits == plain_probes(table, all_keys)
      and trial.misses == plain_probes(table, misses)
  }
}

fn tables_from_one(probing: Probing, keys: [u64]) -> Int {
  others = combinations([9, 8, 7], [:low_bits], Probing.all)
  combination = Combination { hash: :low_bits, probing, bits: 9 }
  job = Job { combination, others: others.filter(other => other != combination) }
  run_job(job, KeyList.of(keys), KeyList.of([1000])).size
}

test "tables are shared when they can be" {
  expect tables_from_one(each(Probing.all), [1, 2, 300]) == 9
  expect tables_from_one(:double, [1, 129]) == 6
  expect tables_from_one(:quadratic, [1, 513]) == 3
  expect tables_from_one(:linear, [127, 639]) == 2  // In 128 slots, the second key wraps around.
  expect tables_from_one(:double, [1, 513]) == 1
}

test "the usual sizes start at 7/8 full" {
  expect usual_sizes(1) == [3, 4, 5]
  expect usual_sizes(896) == [10, 11, 12]
  expect usual_sizes(897) == [11, 12, 13]
  expect usual_sizes(3_000_000_000) == [32]
}

test "a mean is rounded up" {
  expect Probes { lookups: 4, total: 6, worst: 3 }.mean_hundredths() == 150
  expect Probes { lookups: 1000, total: 1501, worst: 3 }.mean_hundredths() == 151
}

test "costs, which decide what's cheapest" {
  expect hashes.family(6).map(hash => "{hash} {hash.cost()}").join(", ")
    == "low-bits 1, shift-6 2, xor-shift-16 3, xor-shift-32 3, add-rotate-7 3, add-rotate-56 3, "
      + "multiply-low 4, multiply-top 4, multiply-rotate 5, multiply-fold 6, xor-multiply 6, murmur 13"
  expect combinations([8], [:multiply_top], Probing.all).map(tried => tried.cost()) == [4, 5, 9]
}
