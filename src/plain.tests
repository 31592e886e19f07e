// The plain version of a table, for tests to compare with. It stores the keys themselves, looks at
// every slot on the way, and really looks up each hit.
import ./residents { Gap, Pile, Residents }
import ./tables { Combination, Run }

// Where a search started and ended, and how many slots it looked at, including both of those.
pub data Search { home: Int, slot: Int, probes: Int }

pub type PlainTable { pub readonly combination: Combination, pub readonly slots: List<u64?> }

pub fn PlainTable.of(combination: Combination, keys: [u64]) -> PlainTable {
  var table = PlainTable { combination, slots: List.filled_by(1 << combination.bits, _ => none) }
  for key in keys { table.slots[table.look_up(key).slot] = key }
  table
}

pub fn PlainTable.look_up(self, key: u64) -> Search {
  home = @combination.hash.home(key, @combination.bits)
  step = Int((key *% 0xd6e8_feb8_6659_fd93) >> (64 - @combination.bits)) | 1
  for attempt in 0..@slots.size {
    offset = match @combination.probing {
      :linear => attempt
      :quadratic => attempt * (attempt + 1) / 2
      :double => attempt * step
    }

    slot = (home + offset) % @slots.size
    if @slots[slot] is none or @slots[slot] == key {
      return Search { home, slot, probes: attempt + 1 }
    }
  }

  panic("every probing order reaches the empty slot")
}

// Lists the keys whose homes are in a run, sorts them, and reads the summary off the list.
pub fn plain_residents(run: Run, combination: Combination, keys: [u64]) -> Residents {
  slots = combination.slots()
  members = keys
    .map(key => ((combination.hash.home(key, combination.bits) + slots - run.start) % slots, key))
    .filter(member => member.0 < run.length)
    .sorted()

  var largest_pile: Pile? = none
  for pile in members.chunks_by(member => member.0) {
    if pile.size <= (largest_pile?.count else 1) { continue }
    var varying_bits: u64 = 0
    for (_, key) in pile { varying_bits |= key ^ pile[0].1 }
    examples = pile.first_items(3).map(member => member.1)
    largest_pile = Pile {
      home: (run.start + pile[0].0) % slots,
      count: pile.size,
      examples,
      varying_bits,
    }
  }

  var counts = Map<u64, Int>(), common_gap: Gap? = none
  for index in 1..members.size {
    difference = members[index].1 -% members[index - 1].1
    counts.increment(min(difference, u64(0) -% difference))
  }

  if counts.entry_list().max_by(entry => entry.value) is some(commonest)
      and commonest.value >= 3
      and 4 * commonest.value >= members.size - 1 {
    common_gap = Gap { distance: commonest.key, pairs: commonest.value }
  }

  examples = members.first_items(3).map(member => member.1)
  Residents { count: members.size, examples, largest_pile, common_gap }
}
