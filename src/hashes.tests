import ./plain { plain_home }

// These were worked out with Python's unbounded integers.
test "each hash gives a known slot" {
  key: u64 = 0x0123_4567_89ab_cdef
  expect Hash.low_bits.home(key, 20) == 0xbcdef
  expect Hash.shift(8).home(key, 20) == 0x9abcd
  expect Hash.xor_shift(32).home(key, 20) == 0x88888
  expect Hash.add_rotate(56).home(key, 20) == 0x9bcf0
  expect Hash.multiply_low.home(key, 20) == 0xda89b
  expect Hash.multiply_top.home(key, 20) == 0xc93a
  expect Hash.multiply_rotate.home(key, 20) == 0x7f9df
  expect Hash.multiply_fold.home(key, 20) == 0xf218e
  expect Hash.xor_multiply.home(key, 20) == 0x1296f
  expect Hash.murmur.home(key, 20) == 0x22cea
}

test "each hash gives the plain version's slot, in a table of any size" (hash: Hash, key: u64) {
  // A generated key is often small, so it's also spread over all 64 bits.
  for bits in 1..=32 {
    for tried in [key, ~key, key *% 0x2545_f491_4f6c_dd1d] {
      expect hash.home(tried, bits) == plain_home(hash, tried, bits)
    }
  }
}

test "a home slot is inside the table" (hash: Hash, key: u64, bits: SlotBits) {
  expect 0 <= hash.home(key, bits) < 1 << bits
}

test "a hash can be asked for by its name" (hash: Hash) { expect Hash.read("{hash}") == hash }

test "other names are refused" {
  expect Hash.read(each("", "shift", "shift-0", "shift-64", "shift-+4", "murmur-3")) is none
}

test "the family's shift drops the bits that all keys share" {
  expect family(12)[..2] == [:low_bits, :shift(12)]
  expect family(each(0, 64))[1] == :shift(4)
}

test "a batch has each key's own home" (hash: Hash, keys: [u64; 20], bits: SlotBits) {
  var homes = [u32(0); batch_size]
  hash.homes(Batch.of(keys), bits, edit homes)
  for k, key in keys { expect homes[k] == hash.home(key, bits) }
}

test "a hash that keeps the low bits does" (hash: Hash, key: u64, bits: SlotBits) {
  if hash.keeps_low_bits() {
    expect hash.home(key, bits) == hash.home(key, 32) % (1 << bits)
  }
}

test "the high half of a product" (a: u64, b: u64) {
  expect high_product(a, b) == a.mul_high(b) and high_product(~a, ~b) == (~a).mul_high(~b)
}
