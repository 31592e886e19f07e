// The absent keys that each table is asked for.
import random
import ./keys { Keys }
import ./model { are_absent }
import ./packed { KeyList, kept_in }
import ./patterns { Pattern }
import ./sieves

pub const draws_of_each_kind = 10_000
const seed = 1  // This is fixed, so that the same keys always get the same report.

pub type Source =
  | given(repeats: Size, present: Size)  // These count the lines that were left out.
  | made_up(continuing: Size)            // The others are random.
  | with_x                               // These are made up too, from texts.

pub data Misses { list: KeyList, source: Source }

// Takes the misses from the programmer's own keys.
pub fn given(stored: Keys, take wanted: Keys) -> Misses {
  // No stored key is counted as a miss, and every other key is, in order.
  claim result.list.keys == (old wanted.list.keys).filter(key => not stored.list.keys.has(key))
  claim are_absent(result.list.keys, stored.list.keys)

  // The report's counts of the lines that were left out are right.
  claim result.source is :given(repeats, present)
    and repeats == old wanted.repeats
    and present == old wanted.list.keys.size - result.list.keys.size

  (count, repeats) = (wanted.list.count(), wanted.repeats)
  list = absent(stored, wanted.into_list())
  Misses { source: :given(repeats, count - list.count()), list }
}

// Either kind alone would flatter some hash. The next serial numbers fall neatly into the empty
// part of a table, where a stray key has to walk the whole run of full slots. But it's the next
// aligned addresses that land on a pile of keys, which random ones mostly avoid.
//
// `regular` is the stored keys without the odd ones, and `pattern` is theirs.
pub fn made_up(stored: Keys, regular: KeyList, pattern: Pattern) -> Misses {
  require regular.count() > 0
  claim are_absent(result.list.keys, stored.list.keys)

  // Whatever the keys are, none of the random misses is lost.
  claim result.source is :made_up(continuing)
    and result.list.count() == continuing + draws_of_each_kind

  var rng = random.new(seed), continuing = List<u64>(), strays = List<u64>()

  // This moves all the regular keys to just past the highest one.
  range = pattern.narrower_range()
  offset = range.span +% max(range.stride, 1)
  for _ in 0..draws_of_each_kind {
    continuing.push(regular.key(rng.below(regular.count())) +% offset)
    strays.push(rng.next())
  }

  var list = absent(stored, KeyList.of(continuing))
  continued = list.count()
  list.append(absent(stored, KeyList.of(strays)))

  // The keys may have come from this generator and seed too, so each new try has another seed.
  while list.count() < continued + draws_of_each_kind {
    rng = random.new(rng.next())
    more = List.filled_by(continued + draws_of_each_kind - list.count(), _ => rng.next())
    list.append(absent(stored, KeyList.of(more)))
  }

  Misses { source: :made_up(continued), list }
}

// Returns the candidates that aren't stored, in order.
fn absent(stored: Keys, take candidates: KeyList) -> KeyList {
  claim result.keys == (old candidates.keys).filter(key => not stored.list.keys.has(key))
  claim are_absent(result.keys, stored.list.keys)

  spec all = candidates.keys
  if not patterns.are_apart(stored.list, candidates) {
    present = sieves.likely_shared(stored.list, candidates)
    proof stored_keys_are_what_goes(all, all.size, present, stored.list.keys)
    candidates.remove(:among(present))
  }

  candidates
}

proof fn stored_keys_are_what_goes(keys: [u64], count: Int, present: Set<u64>, stored: [u64]) {
  require 0 <= count <= keys.size, every key in keys { present.has(key) == stored.has(key) }
  claim kept_in(keys, 0, count, :among(present)) == keys[..count].filter(key => not stored.has(key))

  if count > 0 { stored_keys_are_what_goes(keys, count - 1, present, stored) }
}
