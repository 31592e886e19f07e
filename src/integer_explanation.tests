import random
import ./hashes { Hash }
import ./integer_input { input_of }
import ./packed { KeyList }
import ./plain { plain_home }
import ./tables { Combination, Probing }

test "the picture lines up the keys' bits with those that each hash uses" {
  keys = List.filled_by(64, index => u64(0x1_0000 + 16 * index))
  expect input_bits(input_of(keys, [0], [:low_bits, :shift(4)]), 7).contains("""
    bit        63            48 47            32 31            16 15             0
    your keys  0000000000000000 0000000000000000 0000000000000001 000000xxxxxx0000  weak, yet varying
    low-bits   ................ ................ ................ .........#######  7-9
    shift-4    ................ ................ ................ .....#######....  none
    """)
}

fn clusters_text(hash: Hash, keys: [u64], misses: [u64]) -> Text {
  text_for(Combination { hash, probing: :linear, bits: 7 }, keys, misses)
}

fn text_for(combination: Combination, keys: [u64], misses: [u64]) -> Text {
  trial = trials.run_all([combination], KeyList.of(keys), KeyList.of(misses))[0]
  worst_clusters("this table", trial, input_of(keys, misses, [combination.hash]))
}

// Slots 0 and 64 get 8 keys each, which take 0 + 1 + … + 7 extra probes.
test "aligned keys are explained" {
  keys = List.filled_by(16, index => u64(64 * index))
  expect clusters_text(:low_bits, keys, [66]) == """

    WORST CLUSTERS in this table: low-bits, linear probing, 128 slots, 12% full
      The keys have 2 home slots, where a random hash would give about 15.
      The keys share their low 6 bits, and their homes are all a multiple of 64 slots apart.
      1. Slots 64 to 71 (8 in a row) cost 28 extra probes in hits, and 6 in misses.
         It's home to 8 keys, 8 of which share slot 64: 64, 192, 320, ...
         Those differ only in bits 7-9, which this hash barely uses.
         Keys that are 128 apart keep landing together (7 pairs).
      2. Slots 0 to 7 (8 in a row) cost 28 extra probes in hits, and 0 in misses.
         It's home to 8 keys, 8 of which share slot 0: 0, 128, 256, ...
         Those differ only in bits 7-9, which this hash barely uses.
         Keys that are 128 apart keep landing together (7 pairs).

    """
}

test "a perfect table has no clusters" {
  expect clusters_text(:low_bits, [1, 2, 3], [4]).contains("There are none")
}

// The lines about the costliest cluster.
fn worst_one(combination: Combination, keys: [u64], misses: [u64]) -> Text {
  copy text_for(combination, keys, misses).cut_text("\n  2. ").0
}

// They have no common gap and no large pile, and about as many homes as random keys would.
test "a solid run of uneven timestamps isn't put down to chance" {
  var rng = random.new(1), times: List<u64> = [1_700_000_000_000]
  for index in 0..2999 { times.push(times[index] + u64(rng.between(1, 30))) }
  text = worst_one(Combination { hash: :shift(4), probing: :linear, bits: 12 }, times, [0])
  expect not text.contains("may be chance")

  // The run has 2,901 slots, and 3,000 of the table's 4,096 are full.
  expect text.contains("too full to be chance: a random hash would put about 2,125 keys there.")
}

test "keys that a hash sends to one stretch of the table are never put down to chance" (
  hash: Hash,
  probing: Probing,
  start: u16,
  seed: u64,
) {
  // A shift needs enough bits left to reach the stretch.
  if hash is :shift(distance) and distance > 52 { return }

  // These are random but for their homes, so there's no stride to find.
  var rng = random.new(seed), keys = Set<u64>()
  while keys.size < 400 {
    key = rng.next()
    if (plain_home(hash, key, 12) + Int(start)) % 4096 < 200 { keys.add(key) }
  }

  expect not worst_one(Combination { hash, probing, bits: 12 }, keys.into_list(), [rng.next()])
    .contains("may be chance")
}
