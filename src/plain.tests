// The plain version of a table, for tests to compare with. It stores the keys themselves, looks at
// every slot on the way, and really looks up each hit. It has its own copy of each hash, so that a
// slip in the program's isn't in both.
import ./hashes { Hash, SlotBits }
import ./residents { Gap, Pile, Residents }
import ./tables { Combination, Run }

pub fn plain_home(hash: Hash, key: u64, bits: SlotBits) -> Int {
  golden: u64 = 11_400_714_819_323_198_485
  (slots, keys_for_each_slot) = (u64(2).pow(bits), u64(2).pow(64 - bits))
  Int(match hash {
    :low_bits => key % slots
    :shift(distance) => key / u64(2).pow(distance) % slots
    :xor_shift(distance) => xor_shifted(key, distance) % slots
    :add_rotate(distance) => (key +% rotated_left(key, 64 - distance)) % slots
    :multiply_low => (key *% golden) % slots
    :multiply_top => (key *% golden) / keys_for_each_slot
    :multiply_rotate => rotated_left(key *% 0xf135_7aea_2e62_a9c5, 26) % slots
    :multiply_fold => ((key *% golden) ^ key.mul_high(golden)) % slots
    :xor_multiply => (xor_shifted(key, 32) *% golden) / keys_for_each_slot
    :murmur => {
      first = xor_shifted(key, 33) *% 0xff51_afd7_ed55_8ccd
      xor_shifted(xor_shifted(first, 33) *% 0xc4ce_b9fe_1a85_ec53, 33) % slots
    }
  })
}

fn xor_shifted(key: u64, distance: Int) -> u64 { key ^ (key >> distance) }

fn rotated_left(key: u64, distance: Int) -> u64 { (key <<% distance) | (key >> (64 - distance)) }

// The slot that a search for this key looks at after this many others.
pub fn plain_slot(combination: Combination, key: u64, attempt: Int) -> Int {
  offset = match combination.probing {
    :linear => attempt
    :quadratic => attempt * (attempt + 1) / 2
    :double => attempt * (Int((key *% 0xd6e8_feb8_6659_fd93) >> (64 - combination.bits)) | 1)
  }

  (plain_home(combination.hash, key, combination.bits) + offset) % (1 << combination.bits)
}

// Where a search started and ended, and how many slots it looked at, including both of those.
pub data Search { home: Int, slot: Int, probes: Int }

// Only the full slots are kept, so that it can be as large as any real one.
pub type PlainTable {
  pub readonly combination: Combination,
  pub readonly slots: Map<Int, (u64, List<u8>)>,
}

pub fn PlainTable.of(combination: Combination, keys: [u64]) -> PlainTable {
  var table = PlainTable { combination, slots: Map() }
  for key in keys { table.insert(key) }
  table
}

// A text comes with the number that it was folded to.
pub fn PlainTable.insert(edit self, key: u64, text: [u8] = []) {
  @slots[@look_up(key, text).slot] = (key, copy text)
}

pub fn PlainTable.look_up(self, key: u64, text: [u8] = []) -> Search {
  home = plain_slot(@combination, key, 0)
  for attempt in 0..1 << @combination.bits {
    slot = plain_slot(@combination, key, attempt)
    if @slots.get(slot) is some(found) and (found.0 != key or found.1 != text) { continue }
    return Search { home, slot, probes: attempt + 1 }
  }

  panic("every probing order reaches the empty slot")
}

// Lists the keys whose homes are in a run, sorts them, and reads the summary off the list.
pub fn plain_residents(run: Run, combination: Combination, keys: [u64]) -> Residents {
  slots = combination.slots()
  members = keys
    .map(key => ((plain_slot(combination, key, 0) + slots - run.start) % slots, key))
    .filter(member => member.0 < run.length)
    .sorted()

  var largest_pile: Pile? = none
  for pile in members.chunks_by(member => member.0) {
    if pile.size <= (largest_pile?.count else 1) { continue }
    var varying_bits: u64 = 0
    for (_, key) in pile { varying_bits |= key ^ pile[0].1 }
    examples = pile.first_items(3).map(member => member.1)
    largest_pile = Pile {
      home: (run.start + pile[0].0) % slots,
      count: pile.size,
      examples,
      varying_bits,
    }
  }

  var counts = Map<u64, Int>(), common_gap: Gap? = none
  for index in 1..members.size {
    difference = members[index].1 -% members[index - 1].1
    counts.increment(min(difference, u64(0) -% difference))
  }

  if counts.entry_list().max_by(entry => entry.value) is some(commonest)
      and commonest.value >= 3
      and 4 * commonest.value >= members.size - 1 {
    common_gap = Gap { distance: commonest.key, pairs: commonest.value }
  }

  examples = members.first_items(3).map(member => member.1)
  Residents { count: members.size, examples, largest_pile, common_gap }
}

// The most low bits that 99 in 100 of some distinct keys share, and the keys that share them.
pub fn plain_sharing(keys: [u64]) -> (Int, List<u64>) {
  for bits in reverse 1..64 {
    for _, group in keys.group_by(key => key % u64(2).pow(bits)) {
      if 100 * group.size >= 99 * keys.size { return (bits, group) }
    }
  }

  (0, keys)
}

// A file goes by what it would get without its odd keys, and so in the end by one that has none.
pub fn plain_regular(keys: [u64]) -> List<u64> {
  (_, others) = plain_sharing(keys)
  if others.size == keys.size { others } else { plain_regular(others) }
}

// Evenly spaced keys, with a few strays among them that may or may not be rare enough to be odd.
pub data Dump { first: u64, step: u8, alignment: Alignment, count: DumpSize, strays: Strays }
pub type Alignment = Int where 1 <= it <= 55
pub type DumpSize = Int where 98 <= it <= 400
pub type Strays = List<Stray> where 1 <= it.size <= 3

// A stray is some strides from the first key, but has one of the shared bits flipped.
pub data Stray { position: u16, strides: i16, bit: u8 }

pub fn Dump.keys(self) -> List<u64> {
  stride = u64(@step | 1) << @alignment
  var keys = List.filled_by(@count, index => @first +% (u64(index) *% stride))
  for stray in @strays {
    flipped = u64(1) << (Int(stray.bit) % @alignment)
    key = (@first +% (u64.wrap(stray.strides) *% stride)) ^ flipped
    keys.insert(Int(stray.position) % (keys.size + 1), key)
  }

  Set.of(keys).into_list()
}
