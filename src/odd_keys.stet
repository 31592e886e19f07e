// The odd keys, such as a sentinel, are the few that lack the low bits that all the others share.
import parallel
import ./bitsets { Positions }
import ./packed { KeyList }

const max_shared_bits = 63

pub type BitCount = Int where 0 <= it <= max_shared_bits

// The lowest few bits of `example`.
pub data LowBits { count: BitCount, example: u64 }

inline fn LowBits.are_in(self, key: u64) -> Bool {
  claim result == ((key ^ @example).trailing_zeros() >= @count)

  (key ^ @example) & ((u64(1) << @count) - 1) == 0
}

// These bits, with each value of the next one.
fn LowBits.longer(self) -> [LowBits; 2] {
  require @count < max_shared_bits

  count = @count + 1
  [LowBits { count, example: @example }, LowBits { count, example: @example ^ (u64(1) << @count) }]
}

// How many of the keys before `end` have these low bits.
spec fn LowBits.count_before(self, keys: [u64], end: Int) -> Int {
  claim 0 <= result <= max(end, 0)
  claim if @count == 0 and 0 <= end <= keys.size { result == end }
  decreases end

  if end <= 0 or end > keys.size { return 0 }
  @count_before(keys, end - 1) + Int(@are_in(keys[end - 1]))
}

spec fn LowBits.count_in(self, keys: [u64]) -> Int { @count_before(keys, keys.size) }

spec fn LowBits.are_common(self, keys: [u64]) -> Bool { 100 * @count_in(keys) >= 99 * keys.size }

// How many keys are odd, and what they lack.
pub data OddKeys { count: Size, shared: LowBits }

// Returns none if no key is odd. The keys have to be distinct.
pub fn find(keys: KeyList) -> OddKeys? {
  require keys.count() > 0
  claim if result is some(found) {
    found.shared.are_common(keys.keys)
      and found.count == keys.keys.size - found.shared.count_in(keys.keys)
      and found.count > 0
  }

  // No more bits than those are common, and no odd key is overlooked.
  claim every other: LowBits {
    if other.are_common(keys.keys) {
      match result {
        some(found) => other.count <= found.shared.count
        none => other.count_in(keys.keys) == keys.keys.size
      }
    }
  }

  var odd = OddKeys { count: 0, shared: LowBits { count: 0, example: keys.key(0) } }
  while odd.shared.count < max_shared_bits {
    // The bits so far are common. Only one value of the next can be, so nothing is ever undone.
    invariant odd.shared.are_common(keys.keys)
    invariant odd.count == keys.keys.size - odd.shared.count_in(keys.keys)

    odd = with_another_bit(keys, odd.shared) else break
  }

  proof no_more_bits_are_common(odd.shared, keys.keys)
  if odd.count == 0 { none } else { odd }
}

// Returns none if too few keys share the next bit as well, whether it's 0 or 1.
fn with_another_bit(keys: KeyList, known: LowBits) -> OddKeys? {
  for shared in known.longer() {
    sharing = count_with(keys, shared)
    if 100 * sharing >= 99 * keys.count() {
      return OddKeys { count: keys.count() - sharing, shared }
    }
  }

  none
}

fn count_with(keys: KeyList, bits: LowBits) -> Int {
  claim result == bits.count_in(keys.keys)

  var count = 0
  parts = parallel.filled_by(keys.part_count(), part => count_in_part(keys, part, bits))
  for part, in_part in parts {
    invariant count == bits.count_before(keys.keys, keys.part_start(part))

    count += in_part
  }

  count
}

simd fn count_in_part(keys: KeyList, part: Size, bits: LowBits) -> Int {
  spec earlier = bits.count_before(keys.keys, keys.part_start(part))
  claim earlier + result == bits.count_before(keys.keys, keys.part_start(part + 1))

  var count = 0
  keys.each_batch_of(part, (before, batch) => {
    invariant earlier + count == bits.count_before(keys.keys, before)

    var in_batch = 0
    for k in 0..batch.count {
      invariant earlier + count + in_batch == bits.count_before(keys.keys, before + k)

      in_batch += Int(bits.are_in(batch.keys[k]))
    }

    count += in_batch
  })

  count
}

// Returns the keys that the made-up misses and the plain shift go by, in order. A file gets what it
// would without its odd keys, so any that are odd among the rest go too.
pub fn leave_out(take keys: KeyList, odd: OddKeys) -> KeyList {
  var positions = Positions(keys.count())
  keys.each_batch((before, batch) => {
    for k, key in batch.items() {
      if not odd.shared.are_in(key) { positions.add(before + k) }
    }
  })

  keys.remove(:at(positions))
  if find(keys) is some(more) { leave_out(keys, more) } else { keys }
}

proof fn no_more_bits_are_common(shared: LowBits, keys: [u64]) {
  require keys.size > 0, shared.are_common(keys)
  require if shared.count < max_shared_bits {
    not shared.longer()[0].are_common(keys) and not shared.longer()[1].are_common(keys)
  }

  claim every other: LowBits {
    if other.are_common(keys) {
      other.count <= shared.count and other.count_in(keys) >= shared.count_in(keys)
    }
  } by {
    if other.count <= shared.count {
      groups_nest_or_are_apart(other, shared, keys, keys.size)
    } else {
      groups_nest_or_are_apart(shared, other, keys, keys.size)
      groups_nest_or_are_apart(shared.longer()[0], other, keys, keys.size)
      groups_nest_or_are_apart(shared.longer()[1], other, keys, keys.size)
    }
  }
}

// Either all the keys that have `many` have `few` too, or none of them does.
proof fn groups_nest_or_are_apart(few: LowBits, many: LowBits, keys: [u64], end: Int) {
  require few.count <= many.count, 0 <= end <= keys.size
  claim if few.are_in(many.example) {
    few.count_before(keys, end) >= many.count_before(keys, end)
  } else {
    few.count_before(keys, end) + many.count_before(keys, end) <= end
  }

  if end > 0 { groups_nest_or_are_apart(few, many, keys, end - 1) }
}
