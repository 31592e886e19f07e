// How much each bit of a key affects its home slot, found by flipping that bit in real keys.
import ./hashes { Hash, SlotBits }

const max_sample = 4096

// Each is a mask of key bits. Flipping a weak bit moved fewer than half of the keys, where a good
// hash moves nearly all. A dead bit moved none, and so is weak too.
pub data Influence { weak: u64, dead: u64 }

// Returns keys from all through the list, or all of them if there are few.
pub fn sample(keys: [u64]) -> List<u64> {
  size = min(keys.size, max_sample)
  List.filled_by(size, index => keys[index * keys.size / size])
}

pub fn Influence.of(hash: Hash, bits: SlotBits, keys: [u64]) -> Influence {
  var weak: u64 = 0, dead: u64 = 0
  for bit in 0..64 {
    flip = u64(1) << bit
    moved = keys.count(key => hash.home(key ^ flip, bits) != hash.home(key, bits))
    if 2 * moved < keys.size { weak |= flip }
    if moved == 0 { dead |= flip }
  }

  Influence { weak, dead }
}
