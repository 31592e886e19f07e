// The absent keys that each table is asked for.
import random
import ./keys { Keys }
import ./packed { KeyList }
import ./patterns { Pattern }
import ./sieves

pub const draws_of_each_kind = 10_000
const seed = 1  // This is fixed, so that the same keys always get the same report.

pub type Source =
  | given(repeats: Size, present: Size)  // These count the lines that were left out.
  | made_up(continuing: Size)            // The others are random.

pub data Misses { list: KeyList, source: Source }

// Takes the misses from the programmer's own keys.
pub fn given(stored: Keys, take wanted: Keys) -> Misses {
  // No stored key is counted as a miss, and every other key is.
  tested claim set_of(result.list) == set_of(old wanted.list).difference(set_of(stored.list))

  (count, repeats) = (wanted.list.count(), wanted.repeats)
  list = absent(stored, wanted.into_list())
  Misses { source: :given(repeats, count - list.count()), list }
}

// Either kind alone would flatter some hash. The next serial numbers fall neatly into the empty
// part of a table, where a stray key has to walk the whole run of full slots. But it's the next
// aligned addresses that land on a pile of keys, which random ones mostly avoid.
pub fn made_up(stored: Keys, pattern: Pattern) -> Misses {
  require stored.list.count() > 0
  tested claim not set_of(result.list).has_any(set_of(stored.list))

  var rng = random.new(seed), continuing = List<u64>(), strays = List<u64>()

  // This moves all the keys to just past the highest one.
  offset = pattern.span +% max(pattern.stride, 1)
  for _ in 0..draws_of_each_kind {
    continuing.push(stored.list.key(rng.below(stored.list.count())) +% offset)
    strays.push(rng.next())
  }

  var list = absent(stored, KeyList.of(continuing))
  source = Source.made_up(list.count())
  list.append(absent(stored, KeyList.of(strays)))
  Misses { source, list }
}

// Returns the candidates that aren't stored, in order.
fn absent(stored: Keys, take candidates: KeyList) -> KeyList {
  if not patterns.are_apart(stored.list, candidates) {
    candidates.remove(:among(sieves.likely_shared(stored.list, candidates)))
  }

  candidates
}

spec fn set_of(keys: KeyList) -> Set<u64> { Set.of(keys.unpacked()) }
