import random
import ./hashes { Hash }
import ./influence { Influence }
import ./packed { KeyList }
import ./tables { Combination, Run }

// The causes of the worst cluster in 1,024 slots.
fn causes_for(hash: Hash, keys: [u64], misses: [u64] = []) -> List<Cause> {
  combination = Combination { hash, probing: :linear, bits: 10 }
  found = clusters.survey(combination, KeyList.of(keys), KeyList.of(misses))
  find(
    found.worst[0].residents,
    Influence.of(hash, 10, keys).weak,
    is_crowded(found, keys.size, 10),
  )
}

fn series(step: Int) -> List<u64> { List.filled_by(512, index => u64(index * step)) }

test "aligned addresses pile up, since the bits that tell them apart are dropped" {
  expect causes_for(:low_bits, series(64)) == [:weak_bits(0x7c00), :repeated_gap(1024, 31)]
}

test "serial numbers make a solid run, which a miss has to walk" {
  expect causes_for(:low_bits, series(1), [1024]) == [:repeated_gap(1, 511)]
}

test "equal halves cancel out in an xor" {
  expect causes_for(:xor_shift(32), series((1 << 32) + 1))[0] == :canceling_bits(0x1ff_0000_01ff)
}

test "a Fibonacci stride defeats the golden ratio" {
  expect causes_for(:multiply_top, series(987)) is [:repeated_gap(987, _)]
}

test "no pattern is read into random keys" {
  var rng = random.new(each(1..20))
  expect causes_for(each(Hash.low_bits, Hash.murmur), List.filled_by(800, _ => rng.next()))
    .is_empty()
}

test "a cluster may have no keys of its own" {
  combination = Combination { hash: :low_bits, probing: :double, bits: 10 }
  nobody = Residents.of(Run { start: 5, length: 2 }, combination, KeyList.of([1, 1025]))
  expect find(nobody, 0, true).is_empty() and nobody.largest_pile is none
}
