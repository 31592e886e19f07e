// For proofs only: the plain table that the counts are claimed to be those of. It stores the keys
// themselves, looks at every slot on the way, and really looks up each hit. A key's path comes from
// its number alone, but two texts with one number are still two keys.
import ./bitsets { is_set }
import ./hashes { SlotBits, home_of }
import ./packed { KeyList, WholeKey }
import ./paths { Path }
import ./tables { Combination, step_factor }

// The key in each full slot.
pub type Contents = SpecMap<Int, WholeKey>

// A count of steps has 32 bits, so the program never reports a search that gets this far.
pub const endless = 1 << 32

pub spec fn step_of(key: u64, bits: SlotBits) -> u64 {
  opaque

  ((key *% step_factor) >> (64 - bits)) | 1
}

pub spec fn path_of(combination: Combination, key: WholeKey) -> Path {
  Combination { hash, probing, bits, .. } = combination
  step = if probing is :double { Int(step_of(key.number, bits)) } else { 0 }
  Path { probing, bits, home: home_of(hash, key.number, bits), step }
}

pub spec fn holds_another_key(contents: Contents, slot: Int, key: WholeKey) -> Bool {
  0 <= slot < endless and contents.get(slot) is some(found) and found != key
}

// The first step, from `from` on, that comes to this key or to an empty slot.
pub spec fn last_step(contents: Contents, path: Path, key: WholeKey, from: Int) -> Int {
  claim result >= from
  decreases endless - from

  if from >= endless or not holds_another_key(contents, path.slot(from), key) { return from }
  last_step(contents, path, key, from + 1)
}

// The table after the first `count` keys have gone in.
pub spec fn table_of(combination: Combination, keys: [WholeKey], count: Int) -> Contents {
  decreases count

  if count <= 0 or count > keys.size { return SpecMap<Int, WholeKey>() }
  (earlier, key) = (table_of(combination, keys, count - 1), keys[count - 1])
  path = path_of(combination, key)
  slot = path.slot(last_step(earlier, path, key, 0))
  if earlier.has(slot) { earlier } else { earlier.with_entry(slot, key) }
}

// How many slots a lookup looks at, once all of the stored keys are in the table.
pub spec fn probes(combination: Combination, stored: [WholeKey], key: WholeKey) -> Int {
  claim result >= 1

  1 + last_step(table_of(combination, stored, stored.size), path_of(combination, key), key, 0)
}

// The probes that the first `count` lookups take in all.
pub spec fn total_probes(
  combination: Combination,
  stored: [WholeKey],
  keys: [WholeKey],
  count: Int,
) -> Int {
  decreases count

  if count <= 0 or count > keys.size { return 0 }
  total_probes(combination, stored, keys, count - 1) + probes(combination, stored, keys[count - 1])
}

// The most that any of them takes, or 1 if there are none.
pub spec fn most_probes(
  combination: Combination,
  stored: [WholeKey],
  keys: [WholeKey],
  count: Int,
) -> Int {
  claim result >= 1
  claim if count <= keys.size {
    every at in 0..count { probes(combination, stored, keys[at]) <= result }
  }

  decreases count

  if count <= 0 or count > keys.size { return 1 }
  max(
    most_probes(combination, stored, keys, count - 1),
    probes(combination, stored, keys[count - 1]),
  )
}

// Whether a bit is set for just the full slots.
pub spec fn mirrors(taken: [u64], contents: Contents, bits: SlotBits) -> Bool {
  every slot in 0..1 << bits { is_set(taken, slot) == contents.has(slot) }
}

pub spec fn are_absent<K: Exact>(misses: [K], stored: [K]) -> Bool {
  every key in misses { not stored.has(key) }
}

// The counts are only right for distinct keys, and for misses that aren't among them.
pub spec fn can_be_measured(keys: KeyList, misses: KeyList) -> Bool {
  keys.whole().all_distinct(key => key) and are_absent(misses.whole(), keys.whole())
}

// One pass over some keys, which either fills a table or misses in it.
pub spec data Lookups {
  combination: Combination,
  stored: List<WholeKey>,
  keys: List<WholeKey>,
  inserts: Bool,
}

// A bit for each slot is only enough if no search comes to its own key.
pub spec fn Lookups.are_fair(self) -> Bool {
  if @inserts {
    identical(@keys, @stored) and @keys.all_distinct(key => key)
  } else {
    are_absent(@keys, @stored)
  }
}

// Whether these are the taken slots once this many of the searches are done.
pub spec fn Lookups.have_reached(self, done: Int, taken: [u64]) -> Bool {
  contents = table_of(@combination, @stored, if @inserts { done } else { @stored.size })
  mirrors(taken, contents, @combination.bits)
}

// A search of the bits takes the steps that the plain table's lookup does, and keeps them in step.
pub proof fn search_is_plain(lookups: Lookups, at: Int, steps: u32, was: [u64], now: [u64]) {
  require 0 <= at < lookups.keys.size, lookups.are_fair(), lookups.have_reached(at, was)
  require 1 << lookups.combination.bits <= 64 * was.size
  require path_of(lookups.combination, lookups.keys[at]).is_search(steps, lookups.inserts, was, now)
  claim probes(lookups.combination, lookups.stored, lookups.keys[at]) == 1 + steps
  claim lookups.have_reached(at + 1, now)

  (combination, stored, key) = (lookups.combination, lookups.stored, lookups.keys[at])
  count = if lookups.inserts { at } else { stored.size }
  (contents, path) = (table_of(combination, stored, count), path_of(combination, key))
  only_its_keys_are_in(combination, stored, count, key)
  last_step_is(steps, contents, path, key, 0)

  // Only the slot where the search ends can change, in the bits as in the plain table.
  bitsets.taking_sets_one_bit(path.slot(steps), lookups.inserts, was, now)
  if lookups.inserts { hit_retraces_insert(combination, stored, at) }
}

pub spec fn ends_after(steps: Int, contents: Contents, path: Path, key: WholeKey) -> Bool {
  0 <= steps <= endless
    and (every earlier in 0..steps { holds_another_key(contents, path.slot(earlier), key) })
    and (steps == endless or not holds_another_key(contents, path.slot(steps), key))
}

pub proof fn last_step_is(steps: Int, contents: Contents, path: Path, key: WholeKey, from: Int) {
  require 0 <= from <= steps, ends_after(steps, contents, path, key)
  claim last_step(contents, path, key, from) == steps
  decreases steps - from

  if from < steps { last_step_is(steps, contents, path, key, from + 1) }
}

pub proof fn last_step_ends(contents: Contents, path: Path, key: WholeKey, from: Int) {
  require 0 <= from <= endless
  require every earlier in 0..from { holds_another_key(contents, path.slot(earlier), key) }
  claim ends_after(last_step(contents, path, key, from), contents, path, key)
  decreases endless - from

  if from < endless and holds_another_key(contents, path.slot(from), key) {
    last_step_ends(contents, path, key, from + 1)
  }
}

// How many steps one of the keys takes as it goes in.
pub spec fn insert_steps(combination: Combination, keys: [WholeKey], at: Int) -> Int {
  require 0 <= at < keys.size

  last_step(table_of(combination, keys, at), path_of(combination, keys[at]), keys[at], 0)
}

pub proof fn hit_retraces_insert(combination: Combination, keys: [WholeKey], at: Int) {
  require 0 <= at < keys.size
  claim probes(combination, keys, keys[at]) == 1 + insert_steps(combination, keys, at)

  (path, steps) = (path_of(combination, keys[at]), insert_steps(combination, keys, at))
  last_step_ends(table_of(combination, keys, at), path, keys[at], 0)
  keys_stay_put(combination, keys, at + 1, keys.size)
  prove steps == endless or table_of(combination, keys, at + 1).get(path.slot(steps)) == keys[at]
  last_step_is(steps, table_of(combination, keys, keys.size), path, keys[at], 0)
}

pub proof fn only_its_keys_are_in(
  combination: Combination,
  keys: [WholeKey],
  count: Int,
  other: WholeKey,
) {
  require 0 <= count <= keys.size, every at in 0..count { keys[at] != other }
  claim every slot: Int { table_of(combination, keys, count).get(slot) != other }
  decreases count

  if count > 0 { only_its_keys_are_in(combination, keys, count - 1, other) }
}

pub proof fn keys_stay_put(combination: Combination, keys: [WholeKey], count: Int, later: Int) {
  require 0 <= count <= later <= keys.size
  claim every slot: Int {
    if table_of(combination, keys, count).has(slot) {
      table_of(combination, keys, later).get(slot) == table_of(combination, keys, count).get(slot)
    }
  }

  decreases later

  if count < later { keys_stay_put(combination, keys, count, later - 1) }
}
