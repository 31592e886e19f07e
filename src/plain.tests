// The plain version of a table, for tests to compare with. It stores the keys themselves, looks at
// every slot on the way, and really looks up each hit.
import ./tables { Combination }

// Where a search started and ended, and how many slots it looked at, including both of those.
pub data Search { home: Int, slot: Int, probes: Int }

pub type PlainTable { combination: Combination, pub readonly slots: List<u64?> }

pub fn PlainTable.of(combination: Combination, keys: [u64]) -> PlainTable {
  var table = PlainTable { combination, slots: List.filled_by(1 << combination.bits, _ => none) }
  for key in keys { table.slots[table.look_up(key).slot] = key }
  table
}

pub fn PlainTable.look_up(self, key: u64) -> Search {
  home = @combination.hash.home(key, @combination.bits)
  step = Int((key *% 0xd6e8_feb8_6659_fd93) >> (64 - @combination.bits)) | 1
  for attempt in 0..@slots.size {
    offset = match @combination.probing {
      :linear => attempt
      :quadratic => attempt * (attempt + 1) / 2
      :double => attempt * step
    }

    slot = (home + offset) % @slots.size
    if @slots[slot] is none or @slots[slot] == key {
      return Search { home, slot, probes: attempt + 1 }
    }
  }

  panic("every probing order reaches the empty slot")
}
