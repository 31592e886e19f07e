import random
import ./influence { Influence }
import ./packed { KeyList }
import ./residents { Residents }
import ./samples { series }
import ./tables { Combination, Probing, Run }

// The causes of the worst cluster in 1,024 slots.
fn causes_for(
  hash: Hash,
  keys: [u64],
  misses: [u64] = [],
  probing: Probing = :linear,
) -> List<Cause> {
  found =
    clusters.survey(Combination { hash, probing, bits: 10 }, KeyList.of(keys), KeyList.of(misses))
  background = Background { key_count: keys.size, bits: 10, home_count: found.home_count }
  for_integers(found.worst[0], background, Influence.of(hash, 10, keys).weak)
}

test "aligned addresses pile up, since the bits that tell them apart are dropped" {
  expect causes_for(:low_bits, series(0, 64, 512)) == [:weak_bits(0x7c00), :repeated_gap(1024, 31)]
}

test "serial numbers make a solid run, which a miss has to walk" {
  expect causes_for(:low_bits, series(0, 1, 512), [1024]) == [:repeated_gap(1, 511)]
}

test "equal halves cancel out in an xor" {
  expect causes_for(:xor_shift(32), series(0, (1 << 32) + 1, 512))[0]
    == :canceling_bits(0x1ff_0000_01ff)
}

test "a Fibonacci stride defeats the golden ratio" {
  expect causes_for(:multiply_top, series(0, 987, 512)) is [:repeated_gap(987, _)]
}

test "no pattern is read into random keys" {
  var rng = random.new(each(1..20))
  expect causes_for(each(Hash.low_bits, Hash.murmur), List.filled_by(800, _ => rng.next()))
    .is_empty()
}

// Half of the slots are full, so a random hash would put 256 keys in these 512.
test "a solid run with no stride is too full to be chance" {
  var rng = random.new(1)
  keys = List.filled_by(512, index => u64(64 * index + rng.below(64)))
  expect causes_for(:shift(6), keys, [1 << 16]) == [:too_full(256)]
}

// A random hash puts all 200 keys in these 200 of 256 slots once in 10^21 tries.
test "a run that's most of the table can be too full to be chance" {
  expect cause_against_chance(200, 8, home_count: 200, length: 200, count: 200) == :too_full(156)
}

fn cause_against_chance(
  key_count: Size,
  bits: SlotBits,
  home_count: Int,
  length: Int,
  count: Int,
) -> Cause? {
  residents = Residents { count, examples: [], largest_pile: none, common_gap: none }
  run = Run { start: 0, length }
  against_chance(
    Cluster { run, extra_hit_probes: 0, extra_miss_probes: 1, residents },
    Background { key_count, bits, home_count },
  )
}

// Keys that overflowed into a run count as one for each of its slots.
test "a cluster that's too full says so, and any other goes by the table's homes" (
  key_count: KeyCount,
  wanted_bits: SlotBits,
  picks: [u16; 3],
) {
  (home_count, length) = (1 + Int(picks[0]) % key_count, 1 + Int(picks[1]) % key_count)
  count = Int(picks[2]) % (key_count + 1)
  for bits in [key_count.bit_width(), max(wanted_bits, key_count.bit_width())] {
    cause = cause_against_chance(key_count, bits, home_count, length, count)
    if odds.is_too_full(max(count, length), length, key_count, bits) {
      expect cause is some(:too_full(_))
    } else if odds.are_too_few_homes(home_count, key_count, bits) {
      expect cause == :too_few_homes
    } else {
      expect cause is none
    }
  }
}

// Each pile has four keys, which one of a random hash's could have too.
test "small piles all over the table aren't chance" {
  var rng = random.new(1), keys = List<u64>()
  for index in 0..400 {
    high = rng.next() >> 32
    keys.push((high << 32) | (high ^ u64(index / 4 * 10)))
  }

  expect causes_for(:xor_shift(32), keys) == [:too_few_homes]
}

type KeyCount = Int where 1 <= it < 1024

test "chance is never ruled out for random keys" (probing: Probing, count: KeyCount, seed: u64) {
  var rng = random.new(seed)
  keys = List.filled_by(count, _ => rng.next())

  // This has the first key's home, so there's always a cluster.
  miss = keys[0] ^ (u64(1) << 63)
  expect not causes_for(:low_bits, keys, [miss], probing)
    .any(cause => cause is :too_full(_) | :too_few_homes)
}

test "a cluster may have no keys of its own" {
  combination = Combination { hash: :low_bits, probing: :double, bits: 10 }
  run = Run { start: 5, length: 2 }
  nobody = Residents.of(run, combination, KeyList.of([1, 1025]))
  cluster = Cluster { run, extra_hit_probes: 0, extra_miss_probes: 1, residents: nobody }
  background = Background { key_count: 2, bits: 10, home_count: 1 }
  expect for_integers(cluster, background, weak_bits: 0).is_empty() and nobody.largest_pile is none
}
