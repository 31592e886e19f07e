// What it is for a batch's searches to keep in step with the plain table's.
part of tables

// A batch's place in a pass over some keys.
spec data Stretch { lookups: Lookups, first: Int }

spec fn Stretch.starts_with(self, batch: Batch) -> Bool {
  0 <= @first
    and @first + batch.count <= @lookups.keys.size
    and every k in 0..batch.count { batch.keys[k] == @lookups.keys[@first + k].number }
}

spec fn Table.lookups(self, keys: [WholeKey], inserts: Bool) -> Lookups {
  Lookups { combination: @combination, stored: @stored, keys, inserts }
}

spec fn Starts.fit(self, bits: SlotBits) -> Bool {
  every k in 0..batch_size { @homes[k] < 1 << bits and @words[k] == @homes[k] >> 6 }
}

spec fn Starts.path(self, k: Int) -> Path {
  require 0 <= k < batch_size

  (probing, bits) = (@stretch.lookups.combination.probing, @stretch.lookups.combination.bits)
  Path { probing, bits, home: @homes[k], step: if probing is :double { @steps[k] } else { 0 } }
}

// Whether each search starts and steps as its key's does.
spec fn Starts.are_right(self) -> Bool {
  opaque

  Stretch { lookups, first } = @stretch
  lookups.are_fair()
    and 0 <= first
    and first + @count <= lookups.keys.size
    and every k in 0..@count {
      @path(k) == model.path_of(lookups.combination, lookups.keys[first + k])
    }
}

// Whether these are the taken slots once this many of the batch's searches are done.
spec fn Starts.have_reached(self, done: Int, taken: [u64]) -> Bool {
  @stretch.lookups.have_reached(@stretch.first + done, taken)
}

// The probes that search k takes after its first, in the plain table.
spec fn Starts.plain_steps(self, k: Int) -> Int {
  opaque

  Stretch { lookups, first } = @stretch
  key = lookups.keys.get(first + k) else return 0
  model.probes(lookups.combination, lookups.stored, key) - 1
}

spec fn Table.is_ready(self, starts: Starts, done: Int, inserts: Bool) -> Bool {
  starts.stretch.lookups.combination == @combination
    and starts.stretch.lookups.inserts == inserts
    and starts.fit(@combination.bits)
    and starts.are_right()
    and starts.have_reached(done, @taken)
}

spec fn Starts.are_counted(self, done: Int, extra: PerKey) -> Bool {
  every k in 0..min(done, batch_size) { extra[k] == @plain_steps(k) }
}

spec fn Table.has_searched(self, starts: Starts, inserts: Bool, extra: PerKey) -> Bool {
  @is_ready(starts, starts.count, inserts) and starts.are_counted(starts.count, extra)
}

// A linear search finds a slot, and its steps are only worked out afterward.
spec fn Starts.steps_in(self, k: Int, found: u32) -> u32 {
  require 0 <= k < batch_size

  combination = @stretch.lookups.combination
  if combination.probing is :linear {
    linear_steps(found, @homes[k], combination.bits)
  } else {
    found
  }
}

spec fn Starts.are_found(self, done: Int, found: PerKey) -> Bool {
  every k in 0..min(done, batch_size) { @steps_in(k, found[k]) == @plain_steps(k) }
}

proof fn next_search(starts: Starts, k: Int, steps: u32, was: [u64], now: [u64]) {
  spec lookups = starts.stretch.lookups

  require 0 <= k < starts.count, starts.are_right(), starts.have_reached(k, was)
  require was.size == word_count(lookups.combination.bits)
  require starts.path(k).is_search(steps, lookups.inserts, was, now)

  claim steps == starts.plain_steps(k) and starts.have_reached(k + 1, now)

  model.search_is_plain(lookups, starts.stretch.first + k, steps, was, now)
}

spec fn Extras.are_zero_from(self, from: Int) -> Bool {
  every k in max(from, 0)..batch_size { @probes[k] == 0 }
}

spec fn Starts.is_tallied(self, done: Int, tally: Tally) -> Bool {
  Stretch { lookups, first } = @stretch
  tally.is_exact(lookups.combination, lookups.stored, lookups.keys, first + done)
}

spec fn sum_of(extra: PerKey, count: Int) -> Int {
  if 0 < count <= batch_size { sum_of(extra, count - 1) + extra[count - 1] } else { 0 }
}

spec fn most_of(extra: PerKey, count: Int) -> Int {
  if 0 < count <= batch_size { max(most_of(extra, count - 1), Int(extra[count - 1])) } else { 0 }
}

proof fn batch_adds_up(starts: Starts, extras: Extras, tally: Tally, count: Int) {
  spec lookups = starts.stretch.lookups
  spec end = starts.stretch.first + min(count, starts.count)

  require 0 <= count <= batch_size, starts.are_right(), starts.is_tallied(0, tally)
  require starts.are_counted(starts.count, extras.probes), extras.are_zero_from(starts.count)

  claim end + tally.total + sum_of(extras.probes, count)
    == model.total_probes(lookups.combination, lookups.stored, lookups.keys, end)
  claim 1 + max(tally.most, most_of(extras.probes, count))
    == model.most_probes(lookups.combination, lookups.stored, lookups.keys, end)

  decreases count

  if count > 0 { batch_adds_up(starts, extras, tally, count - 1) }
}
