// Flat tables with open addressing, and the probes that they take.
//
// A probe is a look at one slot. A hit ends at its key's slot, and a miss at the first empty one.
// Nothing is ever removed, so finding a key takes the same probes as inserting it did. The keys are
// also distinct, so a table only has to remember which slots are taken, at one bit for each. It
// never compares their numbers, which may repeat if they were folded from texts.
//
// A bad hash can take n^2 probes on n keys. To count those exactly without making them all, a
// search jumps over slots that an earlier one found to be taken, and adds them to its count.
part linear
part quadratic
part sweeping
part double
part converting
part proofs/batches
part proofs/linear
part proofs/quadratic
part proofs/sweeping
part proofs/double
part proofs/converting

import masks
import ./bitsets { is_set, only_grows }
import ./folds { Folding, HashName }
import ./hashes { Hash, PerKey, SlotBits }
import ./packed { Batch, BatchCount, KeyList, WholeKey, batch_size }
import ./model { Lookups }
import ./paths { Path, mask_for, triangular, wrapped }
import ./resuming { Resumes }

// The cost is the arithmetic that it adds to the hash's, in the same rough cycles.
pub table Probing | cost: u8 {
  linear          | 0  // Try home, home + 1, home + 2 and so on.
  quadratic       | 1  // Try home, home + 1, home + 3, home + 6 and so on.
  double          | 5  // Go in equal steps, whose size is a second hash of the key.
}

// Only texts have a folding. A table is given the numbers that it made.
pub data Combination { hash: Hash, probing: Probing, bits: SlotBits, folding: Folding? = none }

pub fn Combination.slots(self) -> Int { 1 << @bits }

pub fn Combination.hash_name(self) -> HashName { HashName { fold: @folding?.fold, hash: @hash } }

pub fn Combination.hash_cost(self) -> Int { (@folding?.cost() else 0) + Int(@hash.cost()) }

pub fn Combination.cost(self) -> Int { @hash_cost() + Int(@probing.cost) }

// Where the searches for a batch of keys start, and for double hashing, how far they step.
data Starts {
  count: BatchCount = 0,
  homes: PerKey = [0; batch_size],
  words: PerKey = [0; batch_size],  // The word that has each home.
  steps: PerKey = [0; batch_size],
  stretch: ProofOnly<Stretch>,
}

// How many probes each search in a batch took after its first. Past the end of the batch, it's 0.
pub data Extras { probes: PerKey = [0; batch_size] }

pub simd fn Extras.total_and_most(self) -> (Int, Int) {
  claim result.0 == sum_of(@probes, batch_size) and result.1 == most_of(@probes, batch_size)

  var total: u64 = 0, most: u32 = 0
  for extra in @probes {
    total += u64(extra)
    most = max(most, extra)
  }

  (Int(total), Int(most))
}

// The probes that lookups took after their first: in all, and the most for any one.
pub data Tally { total: Int = 0, most: Int = 0 }

// Whether it has the plain table's counts for the first `count` of these lookups.
pub spec fn Tally.is_exact(
  self,
  combination: Combination,
  stored: [WholeKey],
  keys: [WholeKey],
  count: Int,
) -> Bool {
  count + @total == model.total_probes(combination, stored, keys, count)
    and 1 + @most == model.most_probes(combination, stored, keys, count)
}

// Full slots with an empty one at each end. They may wrap around the end of the table.
pub data Run { start: Int, length: Int }

const all_taken = u64.max_value()

type WordIndex = Int where 0 <= it < 1 << 26

pub type Table {
  pub readonly combination: Combination,
  mask: u32,  // This is one less than the number of slots.
  free_slots: Int,

  // Slot s is bit s % 64 of word s / 64. In a table of under 64 slots, the spare bits are set.
  taken: List<u64>,

  pub readonly stored: ProofOnly<List<WholeKey>> = proof_only([]),

  // The shortcuts, which never change a count. Each starts out knowing nothing, and what it learns
  // holds only for this many slots.
  links: List<i32> = [],
  resumes: Resumes = Resumes(),
  sweeps: Sweeps = Map(),
  stops: Stops = Map(),

  // Each probing order has a loop for short searches and one for long ones. These choose between
  // them, going by the batches so far.
  linear_leaves_words: Bool = false,     // The last batch often went past the home's word.
  quadratic_leaves_masks: Bool = false,  // The last batch often went past the masked words.
  double_uses_stops: Bool = false,       // Some batch had a mean of over `far_mean_steps`.
}
  claim @mask == mask_for(@combination.bits) and @taken.size == word_count(@combination.bits)
  claim are_spare_bits_set(@taken, @combination.bits)
  claim @links.is_empty() or are_links_right(@links, @taken)
  claim are_resumes_right(@resumes, @taken, @combination.bits)
  claim are_sweeps_right(@sweeps, @taken, @combination.bits)
  claim are_stops_right(@stops, @taken, @combination.bits)

// Whether just the slots are taken that the stored keys fill in the plain table.
pub spec fn Table.is_plain(self) -> Bool {
  model.mirrors(@taken, model.table_of(@combination, @stored, @stored.size), @combination.bits)
}

spec fn word_count(bits: SlotBits) -> Int {
  opaque

  claim 1 <= result <= 1 << 26
  claim if bits < 6 { result == 1 and 1 << bits < 64 } else { 64 * result == 1 << bits } by {
    cases bits
  }

  (1 << bits).ceil_div(64)
}

spec fn are_spare_bits_set(taken: [u64], bits: SlotBits) -> Bool {
  every slot in 1 << bits..64 * taken.size { is_set(taken, slot) }
}

// Every search changes the slots through this. Taking more of them never spoils a shortcut.
inline fn Table.take_slots(edit self, word: u32, slots: u64) {
  claim word < @taken.size
  claim @taken == (old @taken).with_item_at(word, (old @taken)[word] | slots)
  claim only_grows(old @taken, @taken)

  @taken[word] |= slots
}

pub fn Table.new(combination: Combination) -> Table {
  claim result.combination == combination and result.stored.is_empty() and result.is_plain()

  Table.empty(combination, List.filled(combination.slots().ceil_div(64), 0))
}

// Removes every key, and keeps the memory.
pub fn Table.clear(edit self) {
  claim @combination == old @combination and @stored.is_empty() and @is_plain()

  @taken.fill(0)
  self = Table.empty(@combination, replace(edit @taken, []))
}

fn Table.empty(combination: Combination, take taken: List<u64>) -> Table {
  proved require taken.size == word_count(combination.bits) and every word in taken { word == 0 }
  claim result.combination == combination and result.stored.is_empty() and result.is_plain()

  slots = combination.slots()
  if slots < 64 { taken[0] = all_taken <<% slots }
  Table { combination, mask: u32(slots - 1), free_slots: slots, taken }
}

// Fills an empty table with distinct keys, in order, and gives `visit` each batch's homes and extra
// probes. One slot has to stay empty, or a miss would never end.
pub fn Table.insert(edit self, keys: KeyList, visit: fn([u32], Extras)) -> ignorable Tally {
  require @free_slots > keys.count()
  proved require @stored.is_empty() and @is_plain() and keys.whole().all_distinct(key => key)
  claim @combination == old @combination and @stored == keys.whole() and @is_plain()
  claim result.is_exact(@combination, keys.whole(), keys.whole(), keys.keys.size)

  @stored = proof_only(keys.whole())
  tally = @search(keys, true, visit)
  @free_slots -= keys.count()
  tally
}

// Looks up keys that aren't in the table. This edits only the shortcuts.
pub fn Table.miss(edit self, keys: KeyList, visit: fn([u32], Extras)) -> ignorable Tally {
  proved require @is_plain() and model.are_absent(keys.whole(), @stored)
  claim @combination == old @combination and @stored == old @stored and @is_plain()
  claim result.is_exact(@combination, @stored, keys.whole(), keys.keys.size)

  @search(keys, false, visit)
}

// A large table isn't in the cache. So each batch is hashed a turn early, and its home slots are
// fetched during the searches of the one before.
inline fn Table.search(edit self, keys: KeyList, inserts: Bool, visit: fn([u32], Extras)) -> Tally {
  spec lookups = (old self).lookups(keys.whole(), inserts)
  proved require lookups.are_fair() and lookups.have_reached(0, @taken)
  claim lookups.have_reached(keys.keys.size, @taken)
  claim result.is_exact(@combination, @stored, keys.whole(), keys.keys.size)

  var starts = [Starts { stretch: proof_only(Stretch { lookups, first: 0 }) }; 2]
  var batch = Batch {}, extras = Extras {}, tally = Tally {}
  for turn in 0..keys.batch_count() {
    spec waiting = starts[turn % 2]

    invariant identical(waiting.stretch.lookups, lookups) and @is_ready(waiting, 0, inserts)
    invariant waiting.stretch.first + waiting.count == keys.batch_start(turn)
    invariant waiting.is_tallied(0, tally) and (waiting.count > 0 or extras.are_zero_from(0))

    keys.read_batch(turn, edit batch)
    spec stretch = Stretch { lookups, first: keys.batch_start(turn) }
    @combination.start(batch, proof_only(stretch), edit starts[(turn + 1) % 2])
    now = starts[turn % 2]
    @search_batch(now, starts[(turn + 1) % 2].words, inserts, edit extras, edit tally)
    visit(now.homes[..now.count], extras)
  }

  last = starts[keys.batch_count() % 2]
  @search_batch(last, last.words, inserts, edit extras, edit tally)
  visit(last.homes[..last.count], extras)
  tally
}

simd fn Combination.start(self, batch: Batch, stretch: ProofOnly<Stretch>, edit starts: Starts) {
  proved require stretch.lookups.combination == self and stretch.lookups.are_fair()
  proved require stretch.starts_with(batch)
  claim starts.count == batch.count and identical(starts.stretch, stretch)
  claim starts.fit(@bits) and starts.are_right()

  (starts.count, starts.stretch) = (batch.count, stretch)
  @hash.homes(batch, @bits, edit starts.homes)
  for k in 0..batch_size { starts.words[k] = starts.homes[k] >> 6 }
  if @probing is :double { fill_steps(batch, @bits, edit starts.steps) }
}

// `later` has the words to prefetch.
fn Table.search_batch(
  edit self,
  starts: Starts,
  later: PerKey,
  inserts: Bool,
  edit extras: Extras,
  edit tally: Tally,
) {
  proved require @is_ready(starts, 0, inserts) and starts.is_tallied(0, tally)
  proved require starts.count > 0 or extras.are_zero_from(0)
  claim @has_searched(starts, inserts, extras.probes) and extras.are_zero_from(starts.count)
  claim starts.is_tallied(starts.count, tally)

  if starts.count == 0 { return }
  match @combination.probing {
    :linear => @search_linear(starts, later, inserts, edit extras.probes)
    :quadratic => @search_quadratic(starts, later, inserts, edit extras.probes)
    :double => @search_double(starts, later, inserts, edit extras.probes)
  }

  extras.probes[starts.count..].fill(0)
  proof batch_adds_up(starts, extras, tally, batch_size)
  (total, most) = extras.total_and_most()
  tally = Tally { total: tally.total + total, most: max(tally.most, most) }
}

// Whether more than one in eight of a full batch are over the limit.
simd fn are_often_over(extra: PerKey, limit: u32) -> Bool {
  var count = 0
  for at in 0..batch_size by 32 {
    count += masks.bitmask_x32(k => extra[at + k] > limit).count_ones()
  }

  count > batch_size / 8
}

// Compiles `search` once for inserts and once for misses, so that neither asks which it is.
inline fn specialized(inserts: Bool, search: fn(Bool)) {
  if inserts { search(true) } else { search(false) }
}

// For when most searches end in their home's word. One loop does those, and has nothing else in it.
// `probing` is a constant, so that each order has its own copy.
inline fn Table.search_word_first(
  edit self,
  probing: Probing,
  starts: Starts,
  later: PerKey,
  inserts: Bool,
  edit extra: PerKey,
) {
  proved require @is_ready(starts, 0, inserts) and @can_use_words(probing)
  claim @is_ready(starts, starts.count, inserts) and starts.are_found(starts.count, extra)

  var k: BatchCount = 0
  loop {
    // The table is the plain one after k searches, and those have their plain counts.
    invariant k <= starts.count and @is_ready(starts, k, inserts) and starts.are_found(k, extra)

    k = @search_home_words(probing, starts, later, k, inserts, edit extra)
    if k >= starts.count { return }
    spec was = @taken
    home = starts.homes[k]
    extra[k] = if probing is :linear {
      @find_linear(home, inserts)
    } else {
      @find_near(home, inserts)
    }

    proof next_search(starts, k, starts.steps_in(k, extra[k]), was, @taken)
    k += 1
  }
}

spec fn Table.can_use_words(self, probing: Probing) -> Bool {
  probing == @combination.probing
    and (probing is :linear or probing is :quadratic and @combination.bits >= 6)
}

// Returns the first search that it leaves undone.
inline fn Table.search_home_words(
  edit self,
  probing: Probing,
  starts: Starts,
  later: PerKey,
  from: BatchCount,
  inserts: Bool,
  edit extra: PerKey,
) -> BatchCount {
  proved require from <= starts.count and @can_use_words(probing)
  proved require @is_ready(starts, from, inserts) and starts.are_found(from, extra)
  claim result <= starts.count
  claim @is_ready(starts, result, inserts) and starts.are_found(result, extra)

  var at = from
  while at + 4 <= starts.count {
    for ahead in 0..4 {
      spec was = @taken
      k = at + ahead
      @taken.prefetch(Int(later[k]))
      (word, home) = (starts.words[k], starts.homes[k])
      found = if probing is :linear {
        @find_in_word(word, home, inserts)
      } else {
        @try_home_word(word, home, inserts)
      }

      extra[k] = found else return k
      proof next_search(starts, k, starts.steps_in(k, extra[k]), was, @taken)
    }

    at += 4
  }

  at
}

// Returns a bit for each slot, set if a run starts there.
pub fn Table.run_starts(self) -> List<u64> {
  var starts = List.filled_by(@taken.size, at => {
    carried = u64(Int(@is_taken(@wrapped(64 * at - 1))))
    @taken[at] & ~((@taken[at] <<% 1) | carried)
  })

  if @combination.bits < 6 { starts[0] &= ~(all_taken <<% @combination.slots()) }
  starts
}

pub fn Table.run_from(self, start: Int) -> Run {
  var length = 0
  loop {
    slot = @wrapped(start + length)
    if not @is_taken(slot) { return Run { start, length } }
    length += if @taken[slot >> 6] == all_taken { 64 - Int(slot & 63) } else { 1 }
  }
}

inline fn Table.wrapped(self, slot: Int) -> u32 { u32.wrap(slot) & @mask }

inline fn Table.wrapped_word(self, word: Int) -> WordIndex {
  spec words = @taken.size
  claim result < words and result == word.floor_mod(words)
  claim if -words <= word < 2 * words {
    result == if word < 0 { word + words } else if word < words { word } else { word - words }
  }

  word & Int(@mask >> 6)
}

// The slot that's this far past another.
inline fn Table.moved(self, slot: u32, by: u32) -> u32 {
  claim result == wrapped(slot + by, @combination.bits)

  proof paths.mask_wraps_sum(slot, by, @combination.bits)
  (slot +% by) & @mask
}

inline fn Table.is_taken(self, slot: u32) -> Bool {
  claim result == is_set(@taken, slot) and slot < 64 * @taken.size

  (@taken[slot >> 6] >> Int(slot & 63)) & 1 == 1
}

inline fn Table.take_slot(edit self, slot: u32) {
  proved require not is_set(@taken, slot)
  claim bitsets.takes(slot, true, old @taken, @taken)

  @take_slots(slot >> 6, bit_for(slot))
}

inline fn Table.prefetch(self, slot: u32) { @taken.prefetch(Int(slot >> 6)) }

inline fn bit_for(slot: u32) -> u64 { u64(1) << Int(slot & 63) }
