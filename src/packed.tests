import random

fn expect_kept(keys: [u64]) {
  list = KeyList.of(keys)
  expect list.count() == keys.size and list.unpacked() == keys
  for index, key in keys { expect list.key(index) == key }
}

test "any keys are kept" (keys: List<u64>) { expect_kept(keys) }

test "keys are kept, whichever of their bits vary" (shared: u64, varying: [u8; 5], count: u8) {
  var rng = random.new(1), mask: u64 = 0
  for bit in varying { mask |= u64(1) << Int(bit % 64) }
  expect_kept(List.filled_by(3 * Int(count), _ => shared ^ (rng.next() & mask)))
}

fn planes_for(keys: [u64]) -> Int? {
  if Block.of(Batch.of(keys)).packing is :planes(_, _, planes) { planes.size } else { none }
}

test "only the bits that vary are stored" {
  expect planes_for([7, 7]) == 0
  expect planes_for(List.filled_by(256, page => u64(0x7f00_0000_0000 + 4096 * page))) == 1
  expect planes_for([0, 0x8000_0000_0000_0001]) == 2
  expect planes_for([0, 0xffff_ffff_ffff]) == 3
  expect planes_for([0, 0x1_ffff_ffff_ffff]) is none
}

test "lists are joined, and read in parts, in order" {
  keys = List.filled_by(40_000, index => u64(index * index))
  var list = KeyList.of(keys[..300])
  list.append(KeyList())
  list.append(KeyList.of(keys[300..]))
  expect list.key(299) == keys[299] and list.key(300) == keys[300]

  var parts = List.filled(list.part_count(), List<u64>())
  for index, edit part in parts {
    list.each_batch_of(index, (_, batch) => part.extend(batch.items()))
  }

  expect parts.size == 2 and parts.flatten() == keys
}
