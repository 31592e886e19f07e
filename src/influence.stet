// How much each bit of a key affects its home slot, found by flipping that bit in real keys.
import ./hashes { Hash, SlotBits }
import ./packed { Batch, KeyList, batch_size }

const max_sample = 4096

// Each is a mask of key bits. Flipping a weak bit moved fewer than half of the keys, where a good
// hash moves nearly all. A dead bit moved none, and so is weak too.
pub data Influence { weak: u64, dead: u64 }

// Returns keys from all through the list, or all of them if there are few.
pub fn sample(keys: KeyList) -> List<u64> {
  size = min(keys.count(), max_sample)
  List.filled_by(size, index => keys.key(index * keys.count() / size))
}

pub fn Influence.of(hash: Hash, bits: SlotBits, keys: [u64]) -> Influence {
  var moved = [0; 64]
  for some_keys in keys.chunks(batch_size) {
    count_moves(hash, bits, Batch.of(some_keys), edit moved)
  }

  var weak: u64 = 0, dead: u64 = 0
  for bit, count in moved {
    if 2 * count < keys.size { weak |= u64(1) << bit }
    if count == 0 { dead |= u64(1) << bit }
  }

  Influence { weak, dead }
}

// For each bit, adds the number of keys that get another home when it's flipped.
simd fn count_moves(hash: Hash, bits: SlotBits, batch: Batch, edit moved: [Int; 64]) {
  var homes = [u32(0); batch_size]
  var other_homes = [u32(0); batch_size]
  var flipped = Batch { count: batch.count }
  hash.homes(batch, bits, edit homes)
  for bit, edit total in moved {
    for k in 0..batch_size { flipped.keys[k] = batch.keys[k] ^ (u64(1) << bit) }
    hash.homes(flipped, bits, edit other_homes)
    var count = 0
    for k in 0..batch.count { count += Int(homes[k] != other_homes[k]) }
    total += count
  }
}
