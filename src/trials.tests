import sim
import ./plain { PlainTable }

fn plain_probes(table: PlainTable, keys: [u64]) -> Probes {
  summed(keys.map(key => table.look_up(key).probes))
}

fn summed(counts: [Int]) -> Probes {
  Probes { lookups: counts.size, total: counts.sum(), worst: counts.max() else panic("no keys") }
}

test "each trial has the counts of its plain table" (hash: Hash, others: List<u64>) {
  // The first key is stored and the last is a miss, so neither list is empty.
  all_keys = Set.of([u64(0), 4096] + others).into_list()
  (keys, misses) = (all_keys[..all_keys.size * 2 / 3], all_keys[all_keys.size * 2 / 3..])
  wanted = combinations(usual_sizes(keys.size), [hash], Probing.all)
  trials = run_all(wanted, KeyList.of(keys), KeyList.of(misses))
  expect trials.size == 9 and trials.map(trial => trial.combination) == wanted
  for trial in trials {
    table = PlainTable.of(trial.combination, keys)
    expect trial.hits == plain_probes(table, keys) and trial.misses == plain_probes(table, misses)
  }
}

// Series often have no collisions, or leave the top of a table empty, so tables get shared.
test "a table that stands for others gives each its plain counts" (
  hash: Hash,
  start: u8,
  stride: u8,
  count: u8,
  rows: u8,
) {
  var all_keys = List<u64>()
  for row in 0..1 + Int(rows % 3) {
    for index in 0..2 + Int(count) / 2 {
      all_keys.push(u64((row << 40) + Int(start) + index * (1 + Int(stride % 5))))
    }
  }

  misses = List.filled_by(100, index => u64((1 << 50) + 11 * index))
  sizes = usual_sizes(all_keys.size) + [12]
  for trial in run_all(
    combinations(sizes, [hash], Probing.all),
    KeyList.of(all_keys),
    KeyList.of(misses),
  ) {
    table = PlainTable.of(trial.combination, all_keys)
    expect trial.hits == plain_probes(table, all_keys)
      and trial.misses == plain_probes(table, misses)
  }
}

// In a test, `run_all` finishes each job before it takes the next. This has several under way, and
// finishes them in any order, as the cores do. Returns every trial that any of them found.
fn run_in_any_order(all: [Combination], keys: KeyList, misses: KeyList) -> List<Trial> {
  var agenda = Agenda(all), running = List<Job>(), found = List<Trial>()
  at_once = 2 + Sim.below(7)
  loop {
    while running.size < at_once and agenda.next() is some(job) { running.push(job) }
    if running.is_empty() { break }
    trials = run_job(running.remove(Sim.below(running.size)), keys, misses)
    agenda.record(trials)
    found.extend(trials)
  }

  expect agenda.done.size == all.size and all.all(wanted => found.has(agenda.done[wanted]))
  found
}

// A series of up to 1,500 keys, and a few more that have some of its homes in some of the sizes.
fn keys_that_share_tables() -> List<u64> {
  (start, stride) = (sim.one_of([0, 100, 2000, 4000, 1 << 33]), sim.one_of([1, 1, 2, 3, 16]))
  var keys = List.filled_by(1 + Sim.below(1500), index => u64(start + index * stride))
  distance = u64(1) << sim.one_of([11, 12, 13, 40])
  for _ in 0..sim.one_of([0, 1, 40]) { keys.push(keys[Sim.below(keys.size)] + distance) }
  Set.of(keys).into_list()
}

test "whichever jobs finish first, each trial has its plain counts" (hash: Hash, is_mask: Bool) {
  set_time_limit(120s)
  keys = keys_that_share_tables()
  misses = List.filled_by(40, index => u64((1 << 50) + 211 * index))
  all = combinations([11, 12, 13], [if is_mask { Hash.low_bits } else { hash }], Probing.all)
  found = run_in_any_order(all, KeyList.of(keys), KeyList.of(misses))
  for wanted in all {
    table = PlainTable.of(wanted, keys)
    expected = (plain_probes(table, keys), plain_probes(table, misses))
    for trial in found {
      if trial.combination == wanted { expect (trial.hits, trial.misses) == expected }
    }
  }
}

fn tables_from_one(probing: Probing, keys: [u64]) -> Int {
  others = combinations([9, 8, 7], [:low_bits], Probing.all)
  combination = Combination { hash: :low_bits, probing, bits: 9 }
  job = Job { combination, others: others.filter(other => other != combination) }
  run_job(job, KeyList.of(keys), KeyList.of([1000])).size
}

test "tables are shared when they can be" {
  expect tables_from_one(each(Probing.all), [1, 2, 300]) == 9
  expect tables_from_one(:double, [1, 129]) == 6
  expect tables_from_one(:quadratic, [1, 513]) == 3
  expect tables_from_one(:linear, [127, 639]) == 2  // In 128 slots, the second key wraps around.
  expect tables_from_one(:double, [1, 513]) == 1
}

test "the usual sizes start at 7/8 full" {
  expect usual_sizes(1) == [3, 4, 5]
  expect usual_sizes(896) == [10, 11, 12]
  expect usual_sizes(897) == [11, 12, 13]
  expect usual_sizes(3_000_000_000) == [32]
}

test "a mean is rounded up" {
  expect Probes { lookups: 4, total: 6, worst: 3 }.mean_hundredths() == 150
  expect Probes { lookups: 1000, total: 1501, worst: 3 }.mean_hundredths() == 151
}

test "costs, which decide what's cheapest" {
  expect hashes.family(6).map(hash => "{hash} {hash.cost()}").join(", ")
    == "low-bits 1, shift-6 2, xor-shift-16 3, xor-shift-32 3, add-rotate-7 3, add-rotate-56 3, "
      + "multiply-low 4, multiply-top 4, multiply-rotate 5, multiply-fold 6, xor-multiply 6, murmur 13"
  expect combinations([8], [:multiply_top], Probing.all).map(tried => tried.cost()) == [4, 5, 9]
}

// Each of the numbers stands for a text of its own.
fn compare_texts_with_plain(all: [Combination], keys: [u64], misses: [u64]) {
  for trial in run_all(all, KeyList.of(keys), KeyList.of(misses)) {
    var table = PlainTable.of(trial.combination, [])
    for at, key in keys { table.insert(key, "key {at}") }
    hits = List.filled_by(keys.size, at => table.look_up(keys[at], "key {at}").probes)
    missed = List.filled_by(misses.size, at => table.look_up(misses[at], "miss {at}").probes)
    expect table.slots.size == keys.size
    expect trial.hits == summed(hits) and trial.misses == summed(missed)
  }
}

test "texts that share a number each get a slot, and an absent one still misses" (
  hash: Hash,
  numbers: [u64; 5],
  picks: List<u8>,
) {
  set_time_limit(120s)
  keys = [numbers[0]] + picks.map(pick => numbers[pick % 4])
  all = combinations(usual_sizes(keys.size) + usual_sizes(64 * keys.size), [hash], Probing.all)
  compare_texts_with_plain(all, keys, numbers)
}

// Under low-bits, the first three numbers have one home and different steps.
test "many batches of texts with a few numbers take the plain table's probes" {
  numbers: List<u64> = [7, 7 + (1 << 40), 7 + (1 << 63), 2047, 900]
  share = each(1, 3)
  keys = List.filled_by(1500, at => if at % share == 0 { numbers[at % 4] } else { u64(at * at) })
  misses = List.filled_by(600, at => if at % 2 == 0 { numbers[at % 5] } else { u64(at) })
  all = combinations([11, 12], [each(Hash.low_bits, Hash.murmur)], Probing.all)
  compare_texts_with_plain(all, keys, misses)
}
