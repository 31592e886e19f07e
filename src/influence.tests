import random

fn random_keys() -> List<u64> {
  var rng = random.new(7)
  List.filled_by(200, _ => rng.next())
}

fn ignoring(mask: u64) -> Influence { Influence { weak: mask, dead: mask } }

test "the bits that a hash throws away are found" {
  keys = random_keys()
  expect Influence.of(:low_bits, 12, keys) == ignoring(~0xfff)
  expect Influence.of(:shift(4), 12, keys) == ignoring(~0xfff0)
  expect Influence.of(:xor_shift(32), 8, keys) == ignoring(~0xff_0000_00ff)

  // A product's bit depends only on the key's bits at or below it.
  expect Influence.of(:multiply_low, 12, keys) == ignoring(~0xfff)
  expect Influence.of(:multiply_rotate, 12, keys).dead == u64.max_value() <<% (38 + 12)
  expect Influence.of(each(Hash.multiply_top, Hash.murmur), 12, keys) == ignoring(0)
}

// The factor starts with the bits 1001 1110 0011 0111. Times 2^3 that leaves 1111 0001 on top, so
// in a table of 4 slots, flipping bit 3 goes almost once around, and seldom reaches another slot.
test "a bit that only matters through a carry is weak, but not dead" {
  influence = Influence.of(:multiply_top, 2, random_keys())
  expect (influence.weak >> 3) & 1 == 1 and (influence.dead >> 3) & 1 == 0
}

test "a sample covers the whole list" {
  expect sample(KeyList.of([5, 6, 7])) == [5, 6, 7]
  picked = sample(KeyList.of(List.filled_by(8192, index => u64(index))))
  expect picked.size == 4096 and picked[0] == 0 and picked[4095] == 8190
}
