import random
import ./hashes { Hash }
import ./influence { Influence }
import ./packed { KeyList }
import ./residents { Residents }
import ./tables { Combination, Probing, Run }

// The causes of the worst cluster in 1,024 slots.
fn causes_for(
  hash: Hash,
  keys: [u64],
  misses: [u64] = [],
  probing: Probing = :linear,
) -> List<Cause> {
  found =
    clusters.survey(Combination { hash, probing, bits: 10 }, KeyList.of(keys), KeyList.of(misses))
  weak_bits = Influence.of(hash, 10, keys).weak
  find(found.worst[0], Background {
    key_count: keys.size,
    bits: 10,
    home_count: found.home_count,
    weak_bits,
  })
}

fn series(step: Int) -> List<u64> { List.filled_by(512, index => u64(index * step)) }

test "aligned addresses pile up, since the bits that tell them apart are dropped" {
  expect causes_for(:low_bits, series(64)) == [:weak_bits(0x7c00), :repeated_gap(1024, 31)]
}

test "serial numbers make a solid run, which a miss has to walk" {
  expect causes_for(:low_bits, series(1), [1024]) == [:repeated_gap(1, 511)]
}

test "equal halves cancel out in an xor" {
  expect causes_for(:xor_shift(32), series((1 << 32) + 1))[0] == :canceling_bits(0x1ff_0000_01ff)
}

test "a Fibonacci stride defeats the golden ratio" {
  expect causes_for(:multiply_top, series(987)) is [:repeated_gap(987, _)]
}

test "no pattern is read into random keys" {
  var rng = random.new(each(1..20))
  expect causes_for(each(Hash.low_bits, Hash.murmur), List.filled_by(800, _ => rng.next()))
    .is_empty()
}

// Half of the slots are full, so a random hash would put 256 keys in these 512.
test "a solid run with no stride is too full to be chance" {
  var rng = random.new(1)
  keys = List.filled_by(512, index => u64(64 * index + rng.below(64)))
  expect causes_for(:shift(6), keys, [1 << 16]) == [:too_full(256)]
}

// A random hash puts all 200 keys in these 200 of 256 slots once in 10^21 tries.
test "a run that's most of the table can be too full to be chance" {
  expect cause_against_chance(200, 8, home_count: 200, length: 200, count: 200) == :too_full(156)
}

fn cause_against_chance(
  key_count: Size,
  bits: SlotBits,
  home_count: Int,
  length: Int,
  count: Int,
) -> Cause? {
  residents = Residents { count, examples: [], largest_pile: none, common_gap: none }
  run = Run { start: 0, length }
  against_chance(
    Cluster { run, extra_hit_probes: 0, extra_miss_probes: 1, residents },
    Background { key_count, bits, home_count, weak_bits: 0 },
  )
}

// The exact chance of each count from 0 to `key_count`, when each key in turn may add one to it.
fn chances_of_counts(key_count: Size, chance_of_adding: fn(Int) -> F64) -> List<F64> {
  var chances = List.filled(key_count + 1, 0.0)
  chances[0] = 1.0
  for placed in 0..key_count {
    for count in reverse 0..=placed {
      moved = chances[count] * chance_of_adding(count)
      chances[count + 1] += moved
      chances[count] -= moved
    }
  }

  chances
}

// README.md says that the odds are estimated to within a tenth.
fn expect_ruled_out_just_if_rare(is_ruled_out: Bool, chance: F64) {
  expect if is_ruled_out { chance < 1.1e-13 } else { chance > 0.9e-13 }
}

fn check_every_home_count(key_count: Size, bits: SlotBits) {
  chances = chances_of_counts(key_count, homes => 1.0 - F64(homes) / F64(1 << bits))
  var as_few = 0.0
  for home_count in 1..=key_count {
    as_few += chances[home_count]
    cause = cause_against_chance(key_count, bits, home_count, length: 1, count: 1)
    expect cause is none or cause == :too_few_homes
    expect_ruled_out_just_if_rare(cause is not none, as_few)
  }
}

fn check_every_fullness(key_count: Size, bits: SlotBits, length: Int) {
  chances = chances_of_counts(key_count, _ => F64(length) / F64(1 << bits))
  var as_many = 0.0
  for count in reverse length..=key_count {
    as_many += chances[count]
    cause = cause_against_chance(key_count, bits, home_count: key_count, length, count)
    expect cause is none or cause is some(:too_full(_))
    expect_ruled_out_just_if_rare(cause is not none, as_many)
  }
}

test "chance is ruled out just if the exact odds are under 1 in 10^13" (
  key_count: KeyCount,
  wanted_bits: SlotBits,
  spare: u16,
) {
  for bits in [key_count.bit_width(), max(wanted_bits, key_count.bit_width())] {
    check_every_home_count(key_count, bits)
    check_every_fullness(key_count, bits, length: 1 + Int(spare) % key_count)
    check_every_fullness(key_count, bits, length: key_count - Int(spare) % key_count)
  }
}

test "the odds are as close for thousands of keys" {
  bits = each(13, 14, 20, 32)
  check_every_home_count(5000, bits)
  check_every_fullness(5000, bits, length: each(3, 2500))
}

// A random hash gives 2^31 keys 1,689,937,949 homes on average, give or take 15,329, and puts half
// of them in half of the slots, give or take 23,170. The limit is 7.35 times that far away.
test "the odds keep their precision in the largest table" {
  (key_count, homes, half) = (1 << 31, 1_689_937_949, 1 << 30)
  expect cause_against_chance(key_count, 32, homes - 112_000, length: 1, count: 1) is none
  expect cause_against_chance(key_count, 32, homes - 113_000, length: 1, count: 1) == :too_few_homes
  expect not odds.is_too_full(half + 170_000, 1 << 31, key_count, 32)
  expect odds.is_too_full(half + 171_000, 1 << 31, key_count, 32)
}

// Each pile has four keys, which one of a random hash's could have too.
test "small piles all over the table aren't chance" {
  var rng = random.new(1), keys = List<u64>()
  for index in 0..400 {
    high = rng.next() >> 32
    keys.push((high << 32) | (high ^ u64(index / 4 * 10)))
  }

  expect causes_for(:xor_shift(32), keys) == [:too_few_homes]
}

type KeyCount = Int where 1 <= it < 1024

test "chance is never ruled out for random keys" (probing: Probing, count: KeyCount, seed: u64) {
  var rng = random.new(seed)
  keys = List.filled_by(count, _ => rng.next())

  // This has the first key's home, so there's always a cluster.
  miss = keys[0] ^ (u64(1) << 63)
  expect not causes_for(:low_bits, keys, [miss], probing)
    .any(cause => cause is :too_full(_) | :too_few_homes)
}

test "a cluster may have no keys of its own" {
  combination = Combination { hash: :low_bits, probing: :double, bits: 10 }
  run = Run { start: 5, length: 2 }
  nobody = Residents.of(run, combination, KeyList.of([1, 1025]))
  cluster = Cluster { run, extra_hit_probes: 0, extra_miss_probes: 1, residents: nobody }
  background = Background { key_count: 2, bits: 10, home_count: 1, weak_bits: 0 }
  expect find(cluster, background).is_empty() and nobody.largest_pile is none
}
