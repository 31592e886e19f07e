import ./plain { PlainTable }

fn plain_probes(table: PlainTable, keys: [u64]) -> Probes {
  counts = keys.map(key => table.look_up(key).probes)
  Probes { lookups: keys.size, total: counts.sum(), worst: counts.max() else panic("no keys") }
}

test "each trial has the counts of its plain table" (hash: Hash, others: List<u64>) {
  // The first key is stored and the last is a miss, so neither list is empty.
  all_keys = Set.of([u64(0), 4096] + others).into_list()
  (keys, misses) = (all_keys[..all_keys.size * 2 / 3], all_keys[all_keys.size * 2 / 3..])
  wanted = combinations(usual_sizes(keys.size), [hash], Probing.all)
  trials = run_all(wanted, KeyList.of(keys), KeyList.of(misses))
  expect trials.size == 9 and trials.map(trial => trial.combination) == wanted
  for trial in trials {
    table = PlainTable.of(trial.combination, keys)
    expect trial.hits == plain_probes(table, keys) and trial.misses == plain_probes(table, misses)
  }
}

test "the usual sizes start at 7/8 full" {
  expect usual_sizes(1) == [3, 4, 5]
  expect usual_sizes(896) == [10, 11, 12]
  expect usual_sizes(897) == [11, 12, 13]
  expect usual_sizes(3_000_000_000) == [32]
}

test "a mean is rounded up" {
  expect Probes { lookups: 4, total: 6, worst: 3 }.mean_hundredths() == 150
  expect Probes { lookups: 1000, total: 1501, worst: 3 }.mean_hundredths() == 151
}

test "costs, which decide what's cheapest" {
  expect hashes.family(6).map(hash => "{hash} {hash.cost()}").join(", ")
    == "low-bits 1, shift-6 2, xor-shift-16 3, xor-shift-32 3, add-rotate-7 3, add-rotate-56 3, "
      + "multiply-low 4, multiply-top 4, multiply-rotate 5, multiply-fold 6, xor-multiply 6, murmur 13"
  expect combinations([8], [:multiply_top], Probing.all).map(tried => tried.cost()) == [4, 5, 9]
}
