// The family of hash functions. Each takes a key to its home slot, which is where probing starts.
import ./packed { Batch, batch_size }
import ./paths { wrapped }

// A table has 2^bits slots.
pub type SlotBits = Int where 1 <= it <= 32

// How far a key is shifted or rotated.
pub type Distance = Int where 1 <= it <= 63

pub const golden_ratio: u64 = 0x9e37_79b9_7f4a_7c15  // This is 2^64 over the golden ratio.
pub const rustc_factor: u64 = 0xf135_7aea_2e62_a9c5  // This is from rustc-hash.
pub const murmur_first: u64 = 0xff51_afd7_ed55_8ccd
pub const murmur_second: u64 = 0xc4ce_b9fe_1a85_ec53

pub type Hash =
  | low_bits
  | shift(Distance)
  | xor_shift(Distance)
  | add_rotate(Distance)
  | multiply_low
  | multiply_top
  | multiply_rotate
  | multiply_fold
  | xor_multiply
  | murmur

pub inline fn Hash.home(self, key: u64, bits: SlotBits) -> Int { Int(@slot(key, bits)) }

// The same, for claims, which seldom need to see the arithmetic.
pub spec fn home_of(hash: Hash, key: u64, bits: SlotBits) -> Int {
  opaque

  claim 0 <= result < 1 << bits

  hash.home(key, bits)
}

inline fn Hash.slot(self, key: u64, bits: SlotBits) -> u64 {
  claim result < 1 << bits

  mask = (u64(1) << bits) - 1
  match self {
    :low_bits => key & mask
    :shift(distance) => (key >> distance) & mask
    :xor_shift(distance) => (key ^ (key >> distance)) & mask
    :add_rotate(distance) => (key +% key.rotate_right(distance)) & mask
    :multiply_low => (key *% golden_ratio) & mask
    :multiply_top => (key *% golden_ratio) >> (64 - bits)
    :multiply_rotate => (key *% rustc_factor).rotate_left(26) & mask
    :multiply_fold => ((key *% golden_ratio) ^ high_product(key, golden_ratio)) & mask
    :xor_multiply => ((key ^ (key >> 32)) *% golden_ratio) >> (64 - bits)
    :murmur => murmur_finalizer(key) & mask
  }
}

// Whether a key's home in half as many slots is the same, but for its top bit.
pub fn Hash.keeps_low_bits(self) -> Bool {
  match self {
    :low_bits | :shift(_) | :xor_shift(_) | :add_rotate(_) => true
    :multiply_low | :multiply_rotate | :multiply_fold | :murmur => true
    :multiply_top | :xor_multiply => false
  }
}

pub proof fn low_bits_are_kept(hash: Hash, key: u64, large: SlotBits, small: SlotBits) {
  require hash.keeps_low_bits(), small <= large
  claim home_of(hash, key, small) == wrapped(home_of(hash, key, large), small)

  (wide, narrow) = ((u64(1) << large) - 1, (u64(1) << small) - 1)
  prove every mixed: u64 { (mixed & wide) & narrow == mixed & narrow }

  // So each hash that ends in a mask can be masked again.
  prove hash.slot(key, small) == hash.slot(key, large) & narrow
  paths.mask_wraps(home_of(hash, key, large), small)
}

// A slot, or a count that's less than the number of slots, for each key in a batch.
pub type PerKey = [u32; batch_size]

// Each case has a loop of its own, in which `home` is just that hash's arithmetic.
pub simd fn Hash.homes(self, batch: Batch, bits: SlotBits, edit homes: PerKey) {
  claim every k in 0..batch_size { homes[k] == home_of(self, batch.keys[k], bits) }

  match self {
    :low_bits => fill_homes(:low_bits, batch, bits, edit homes)
    :shift(distance) => fill_homes(:shift(distance), batch, bits, edit homes)
    :xor_shift(distance) => fill_homes(:xor_shift(distance), batch, bits, edit homes)
    :add_rotate(distance) => fill_homes(:add_rotate(distance), batch, bits, edit homes)
    :multiply_low => fill_homes(:multiply_low, batch, bits, edit homes)
    :multiply_top => fill_homes(:multiply_top, batch, bits, edit homes)
    :multiply_rotate => fill_homes(:multiply_rotate, batch, bits, edit homes)
    :multiply_fold => fill_homes(:multiply_fold, batch, bits, edit homes)
    :xor_multiply => fill_homes(:xor_multiply, batch, bits, edit homes)
    :murmur => fill_homes(:murmur, batch, bits, edit homes)
  }
}

inline fn fill_homes(hash: Hash, batch: Batch, bits: SlotBits, edit homes: PerKey) {
  claim every k in 0..batch_size { homes[k] == home_of(hash, batch.keys[k], bits) }

  for at in 0..batch_size by 16 {
    var row = [u64(0); 16]
    for k in 0..16 { row[k] = hash.slot(batch.keys[at + k], bits) }

    for k in 0..16 { homes[at + k] = u32(row[k]) }
  }
}

// This is `a.mul_high(b)`, put together from 32-bit products, since vectors have only those.
inline fn high_product(a: u64, b: u64) -> u64 {
  claim result == a.mul_high(b)

  (a_low, a_high, b_low, b_high) = (a & 0xffff_ffff, a >> 32, b & 0xffff_ffff, b >> 32)
  middle = a_high * b_low + ((a_low * b_low) >> 32)
  other_middle = a_low * b_high + (middle & 0xffff_ffff)
  a_high * b_high + (middle >> 32) + (other_middle >> 32)
}

pub inline fn murmur_finalizer(key: u64) -> u64 {
  first = (key ^ (key >> 33)) *% murmur_first
  second = (first ^ (first >> 33)) *% murmur_second
  second ^ (second >> 33)
}

// The arithmetic in `home`, in rough cycles: 3 for a multiply, 4 for one that keeps all 128 bits,
// and 1 for anything else.
pub fn Hash.cost(self) -> u8 {
  match self {
    :low_bits => 1
    :shift(_) => 2
    :xor_shift(_) | :add_rotate(_) => 3
    :multiply_low | :multiply_top => 4
    :multiply_rotate => 5
    :multiply_fold | :xor_multiply => 6
    :murmur => 13
  }
}

const without_distance: List<Hash> = [
  :low_bits,
  :multiply_low,
  :multiply_top,
  :multiply_rotate,
  :multiply_fold,
  :xor_multiply,
  :murmur,
]

fn with_distance(distance: Distance) -> List<Hash> {
  [:shift(distance), :xor_shift(distance), :add_rotate(distance)]
}

// The hashes to try, cheapest first. `alignment` is how many low bits are the same in every key
// but the odd ones. The plain shift is fitted to drop just those.
pub fn family(alignment: Int) -> List<Hash> {
  fitted = Distance.of(alignment) else 4
  mixers: List<Hash> = [:xor_shift(16), :xor_shift(32), :add_rotate(7), :add_rotate(56)]
  ([Hash.shift(fitted)] + mixers + without_distance).sorted_by(hash => hash.cost())
}

pub Hash is Shown {
  fn text(self) -> Text {
    match self {
      :low_bits => "low-bits"
      :shift(distance) => "shift-{distance}"
      :xor_shift(distance) => "xor-shift-{distance}"
      :add_rotate(distance) => "add-rotate-{distance}"
      :multiply_low => "multiply-low"
      :multiply_top => "multiply-top"
      :multiply_rotate => "multiply-rotate"
      :multiply_fold => "multiply-fold"
      :xor_multiply => "xor-multiply"
      :murmur => "murmur"
    }
  }
}

pub fn Hash.read(text: Str) -> Hash? {
  (_, ending) = text.cut_last('-')
  candidates = if ending?.to_int() is some(number) {
    with_distance(try Distance.of(number))
  } else {
    without_distance
  }

  candidates.first_where(hash => "{hash}" == text)
}
