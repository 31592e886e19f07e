// The absent keys that each table is asked for.
import random
import ./keys { Keys }
import ./patterns { Pattern }

pub const draws_of_each_kind = 10_000
const seed = 1  // This is fixed, so that the same keys always get the same report.

pub type Source =
  | given(repeats: Size, present: Size)  // These count the lines that were left out.
  | made_up(continuing: Size)            // The others are random.

pub data Misses { list: List<u64>, source: Source }

// Takes the misses from the programmer's own keys.
pub fn given(stored: Keys, wanted: Keys) -> Misses {
  // No stored key is counted as a miss, and every other key is.
  claim every key in result.list { wanted.list.has(key) and not stored.list.has(key) }
  claim every key in wanted.list { stored.list.has(key) or result.list.has(key) }

  list = absent(stored, wanted.list)
  Misses { source: :given(wanted.repeats, wanted.list.size - list.size), list }
}

// Either kind alone would flatter some hash. The next serial numbers fall neatly into the empty
// part of a table, where a stray key has to walk the whole run of full slots. But it's the next
// aligned addresses that land on a pile of keys, which random ones mostly avoid.
pub fn made_up(stored: Keys, pattern: Pattern) -> Misses {
  require stored.list.size > 0
  claim every key in result.list { not stored.list.has(key) }

  var rng = random.new(seed), continuing = List<u64>(), strays = List<u64>()

  // This moves all the keys to just past the highest one.
  offset = pattern.span +% max(pattern.stride, 1)
  for _ in 0..draws_of_each_kind {
    continuing.push(stored.list[rng.below(stored.list.size)] +% offset)
    strays.push(rng.next())
  }

  kept = absent(stored, continuing)
  Misses { source: :made_up(kept.size), list: kept + absent(stored, strays) }
}

// There may be far more stored keys than candidates, so it's the candidates that go in a Set.
fn absent(stored: Keys, candidates: [u64]) -> List<u64> {
  claim result.size <= candidates.size
  claim every key in result { candidates.has(key) and not stored.list.has(key) }
  claim every key in candidates { stored.list.has(key) or result.has(key) }

  var remaining = Set.of(candidates)
  for done, key in stored.list {
    invariant every candidate in candidates {
      remaining.has(candidate) == not stored.list[..done].has(candidate)
    }

    remaining.swap_remove(key)
  }

  candidates.filter(key => remaining.has(key))
}
