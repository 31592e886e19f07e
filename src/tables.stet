// Flat tables with open addressing, and the probes that they take.
//
// A probe is a look at one slot. A hit ends at its key's slot, and a miss at the first empty one.
// Nothing is ever removed, so finding a key takes the same probes as inserting it did. The keys are
// also distinct, so a table only has to remember which slots are taken, at one bit for each.
//
// A bad hash can take n^2 probes on n keys. To count those exactly without making them all, a
// search jumps over slots that an earlier one found to be taken, and adds them to its count.
import ./hashes { Hash, SlotBits }

// The cost is the arithmetic that it adds to the hash's, in the same rough cycles.
pub table Probing | cost: u8 {
  linear          | 0  // Try home, home + 1, home + 2 and so on.
  quadratic       | 1  // Try home, home + 1, home + 3, home + 6 and so on.
  double          | 5  // Go in equal steps, whose size is a second hash of the key.
}

pub data Combination { hash: Hash, probing: Probing, bits: SlotBits }

pub fn Combination.slots(self) -> Int { 1 << @bits }

pub fn Combination.cost(self) -> Int { Int(@hash.cost()) + Int(@probing.cost) }

// Where a search started and ended, and how many slots it looked at, including both of those.
pub data Search { home: Int, slot: Int, probes: Int }

// Full slots with an empty one at each end. They may wrap around the end of the table.
pub data Run { start: Int, length: Int }

pub const step_factor: u64 = 0xd6e8_feb8_6659_fd93
const all_taken = u64.max_value()

// A quadratic search tries this many slots before it looks for a shortcut, or leaves one.
const short_search = 16

pub type Table {
  combination: Combination,
  free_slots: Int,

  // Slot s is bit s % 64 of word s / 64. In a table of under 64 slots, the spare bits are set.
  taken: List<u64>,

  // A word with a free slot points at itself, and a full one points at a later word, with only full
  // words between them.
  next_open: List<u32>,

  // For quadratic probing. The probes that the latest long search from each home took.
  long_searches: Map<Int, Int>,
}

pub fn Table.new(combination: Combination) -> Table {
  slots = combination.slots()
  words = slots.ceil_div(64)
  Table {
    combination,
    free_slots: slots,
    taken: List.filled(words, if slots < 64 { all_taken <<% slots } else { u64(0) }),
    next_open: List.filled_by(words, word => u32(word)),
    long_searches: Map(),
  }
}

// Adds a key that isn't in the table yet. One slot has to stay empty, or a miss would never end.
pub inline fn Table.insert(edit self, key: u64) -> Search {
  require @free_slots > 1

  search = @miss(key)
  word = search.slot >> 6
  @taken[word] |= u64(1) << (search.slot & 63)
  if @taken[word] == all_taken { @next_open[word] = u32((word + 1) % @taken.size) }
  @free_slots -= 1
  search
}

// Looks up a key that isn't in the table. This edits only the shortcuts.
pub inline fn Table.miss(edit self, key: u64) -> Search {
  home = @combination.hash.home(key, @combination.bits)
  match @combination.probing {
    :linear => @search_linear(home)
    :quadratic => @search_quadratic(home)
    :double => @search_double(home, key)
  }
}

// Starts to fetch a key's home slot, since a large table isn't in the cache.
pub inline fn Table.prefetch(self, key: u64) {
  @taken.prefetch(@combination.hash.home(key, @combination.bits) >> 6)
}

// Visits the runs in the order of their first slots.
pub fn Table.each_run(self, visit: fn(Run)) {
  for word, bits in @taken {
    previous_bit = u64(Int(@is_taken(@wrapped(64 * word - 1))))
    var starts = bits & ~((bits <<% 1) | previous_bit)
    while starts != 0 {
      start = 64 * word + starts.trailing_zeros()
      if start >= @combination.slots() { return }  // These are a small table's spare bits.
      var length = 1
      while @is_taken(@wrapped(start + length)) { length += 1 }
      visit(Run { start, length })
      starts &= starts - 1
    }
  }
}

inline fn Table.is_taken(self, slot: Int) -> Bool { (@taken[slot >> 6] >> (slot & 63)) & 1 == 1 }

inline fn Table.wrapped(self, slot: Int) -> Int { slot & (@combination.slots() - 1) }

inline fn Table.search_linear(edit self, home: Int) -> Search {
  free_in_word = ~@taken[home >> 6] >> (home & 63)
  slot = if free_in_word != 0 {
    home + free_in_word.trailing_zeros()
  } else {
    @first_free_after(home >> 6)
  }

  Search { home, slot, probes: @wrapped(slot - home) + 1 }
}

// Returns the first free slot in the words after this one, wrapping around at the end.
fn Table.first_free_after(edit self, start: Int) -> Int {
  var word = (start + 1) & (@taken.size - 1)
  while @next_open[word] != word {
    @next_open[word] = @next_open[@next_open[word]]  // This halves the path for the next search.
    word = Int(@next_open[word])
  }

  64 * word + (~@taken[word]).trailing_zeros()
}

inline fn Table.search_quadratic(edit self, home: Int) -> Search {
  var slot = home
  for probes in 1..=short_search {
    if not @is_taken(slot) { return Search { home, slot, probes } }
    slot = @wrapped(slot + probes)
  }

  @resume_quadratic(home)
}

// All keys with one home try the same slots, so each can start where an earlier one stopped.
fn Table.resume_quadratic(edit self, home: Int) -> Search {
  var probes = @long_searches.get(home) else short_search, looks = 0
  loop {
    offset = triangle(probes - 1)
    slot = @wrapped(home + offset)
    if not @is_taken(slot) {
      if looks > short_search { @long_searches[home] = probes }
      return Search { home, slot, probes }
    }

    // In a long run of full slots, go straight to the first probe that's past its end.
    probes = if @taken[slot >> 6] == all_taken {
      first_triangle_reaching(offset + @wrapped(@first_free_after(slot >> 6) - slot)) + 1
    } else {
      probes + 1
    }

    looks += 1
  }
}

// 1 + 2 + … + n, which is how far quadratic probing has gone after n steps.
fn triangle(n: Int) -> Int { Int(u64(n) * u64(n + 1) / 2) }

// Returns the least n whose triangle is at least this distance.
fn first_triangle_reaching(distance: Int) -> Int {
  root = Int((2 * u64(distance)).isqrt())
  if triangle(root) >= distance { root } else { root + 1 }
}

inline fn Table.search_double(self, home: Int, key: u64) -> Search {
  // An odd step reaches every slot.
  step = Int((key *% step_factor) >> (64 - @combination.bits)) | 1
  var slot = home, probes = 1
  while @is_taken(slot) {
    slot = @wrapped(slot + step)
    probes += 1
  }

  Search { home, slot, probes }
}
