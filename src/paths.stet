// For proofs only: the slots that one search looks at, and the arithmetic of wrapping around.
import ./bitsets { is_set }
import ./hashes { SlotBits }
import ./tables { Probing }

// The slot that a position comes to in a table of 2^bits slots.
pub spec fn wrapped(position: Int, bits: SlotBits) -> Int {
  opaque

  claim 0 <= result < 1 << bits and result < 1 << 32
  claim if 0 <= position < 1 << bits { result == position }

  position.floor_mod(1 << bits)
}

// 1 + 2 + … + n, which is how far quadratic probing has gone after n steps.
pub spec fn triangular(n: Int) -> Int { n * (n + 1) / 2 }

// Only double hashing has a `step`. For the others it's 0.
pub spec data Path { probing: Probing, bits: SlotBits, home: Int, step: Int = 0 }

// How far a search has gone after this many steps.
pub spec fn Path.offset(self, steps: Int) -> Int {
  match @probing {
    :linear => steps
    :quadratic => triangular(steps)
    :double => steps * @step
  }
}

pub spec fn Path.slot(self, steps: Int) -> Int { wrapped(@home + @offset(steps), @bits) }

// Whether every slot that comes before this step is taken.
pub spec fn Path.is_full_before(self, steps: Int, taken: [u64]) -> Bool {
  every earlier in 0..steps { is_set(taken, @slot(earlier)) }
}

// Whether a search ends after this many steps, and so turns one set of taken slots into another.
pub spec fn Path.is_search(self, steps: Int, inserts: Bool, was: [u64], now: [u64]) -> Bool {
  steps >= 0 and @is_full_before(steps, was) and bitsets.takes(@slot(steps), inserts, was, now)
}

pub spec fn mask_for(bits: SlotBits) -> u32 {
  opaque

  claim result == (1 << bits) - 1

  u32((1 << bits) - 1)
}

pub proof fn mask_wraps(position: Int, bits: SlotBits) {
  claim u32.wrap(position) & mask_for(bits) == wrapped(position, bits)

  low = u32.wrap(position)
  prove low == position.floor_mod(1 << 32)
  prove low & mask_for(bits) == Int(low) % (1 << bits)
}

pub proof fn mask_wraps_sum(a: u32, b: u32, bits: SlotBits) {
  claim (a +% b) & mask_for(bits) == wrapped(a + b, bits)
  claim (a -% b) & mask_for(bits) == wrapped(a - b, bits)

  mask_wraps(a + b, bits)
}

pub proof fn wrapping_twice(position: Int, more: Int, bits: SlotBits) {
  claim wrapped(wrapped(position, bits) + more, bits) == wrapped(position + more, bits)
}

pub proof fn wrapping_once_around(position: Int, bits: SlotBits) {
  claim wrapped(position + (1 << bits), bits) == wrapped(position, bits)
}

pub proof fn next_slot(path: Path, steps: Int) {
  spec step = match path.probing {
    :linear => 1
    :quadratic => steps + 1
    :double => path.step
  }

  claim path.slot(steps + 1) == wrapped(path.slot(steps) + step, path.bits)

  wrapping_twice(path.home + path.offset(steps), step, path.bits)
}

pub proof fn triangles_grow(n: Int) {
  claim every smaller in 0..n { 0 <= triangular(smaller) < triangular(n) }
  decreases n

  if n > 0 { triangles_grow(n - 1) }
}

pub proof fn wrapping_to_fewer_bits(position: Int, large: SlotBits, small: SlotBits) {
  require small <= large
  claim wrapped(wrapped(position, large), small) == wrapped(position, small)
  decreases large

  if small < large {
    prove wrapped(wrapped(position, large), large - 1) == wrapped(position, large - 1)

    wrapping_to_fewer_bits(position, large - 1, small)
    wrapping_to_fewer_bits(wrapped(position, large), large - 1, small)
  }
}
