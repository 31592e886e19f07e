// The odd keys, such as a sentinel, are the few that lack the low bits that all the others share.
import parallel
import ./bitsets { Positions }
import ./packed { Batch, KeyList }

const max_shared_bits = 63

pub type BitCount = Int where 0 <= it <= max_shared_bits

// The lowest few bits of `example`.
pub data LowBits { count: BitCount, example: u64 }

inline fn LowBits.are_in(self, key: u64) -> Bool {
  (key ^ @example) & ((u64(1) << @count) - 1) == 0
}

// How many keys are odd, and what they lack.
pub data OddKeys { count: Size, shared: LowBits }

// Returns none if no key is odd. The keys have to be distinct.
pub fn find(keys: KeyList) -> OddKeys? {
  require keys.count() > 0

  var odd = OddKeys { count: 0, shared: LowBits { count: 0, example: keys.key(0) } }
  while odd.shared.count < max_shared_bits { odd = with_another_bit(keys, odd.shared) else break }

  if odd.count == 0 { none } else { odd }
}

// Returns none if too few keys share the next bit as well, whether it's 0 or 1.
fn with_another_bit(keys: KeyList, known: LowBits) -> OddKeys? {
  require known.count < max_shared_bits

  for example in [known.example, known.example ^ (u64(1) << known.count)] {
    shared = LowBits { count: known.count + 1, example }
    sharing = count_with(keys, shared)
    if 100 * sharing >= 99 * keys.count() {
      return OddKeys { count: keys.count() - sharing, shared }
    }
  }

  none
}

fn count_with(keys: KeyList, bits: LowBits) -> Int {
  parallel.filled_by(keys.part_count(), part => count_in_part(keys, part, bits)).sum()
}

fn count_in_part(keys: KeyList, part: Size, bits: LowBits) -> Int {
  var count = 0
  keys.each_batch_of(part, (_, batch) => { count += count_in_batch(batch, bits) })
  count
}

simd fn count_in_batch(batch: Batch, bits: LowBits) -> Int {
  var count = 0
  for k in 0..batch.count { count += Int(bits.are_in(batch.keys[k])) }
  count
}

// Returns the keys that the made-up misses and the plain shift go by, in order. A file gets what it
// would without its odd keys, so any that are odd among the rest go too.
pub fn leave_out(take keys: KeyList, odd: OddKeys) -> KeyList {
  var positions = Positions(keys.count())
  keys.each_batch((before, batch) => {
    for k, key in batch.items() {
      if not odd.shared.are_in(key) { positions.add(before + k) }
    }
  })

  keys.remove(:at(positions))
  if find(keys) is some(more) { leave_out(keys, more) } else { keys }
}
