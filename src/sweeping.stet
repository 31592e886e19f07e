// Long quadratic misses. A run with a hole here and there is too broken to jump over, and yet a
// search can step over every hole. If each miss has a home of its own, none can resume another's.
//
// But at any step, the searches from a word's 64 homes are at 64 slots in a row. So a sweep makes
// them all at once, in about the time of one, and is kept for the misses that come later. Inserts
// don't sweep, since each key would take the slot that its neighbors' searches end at.
part of tables

// For each word that has been swept, the steps from each of its slots to a free one.
type Sweeps = Map<u32, [u32; 64]>

spec fn are_sweeps_right(sweeps: Sweeps, taken: [u64], bits: SlotBits) -> Bool {
  every word, steps in sweeps { is_sweep_right(word, steps, taken, bits) }
}

inline fn Table.swept_steps(self, home: u32) -> u32? {
  claim if result is some(steps) {
    quadratic_path(home, @combination.bits).is_full_before(steps, @taken)
  }

  if @sweeps.is_empty() { return none }
  (try @sweeps.get(home >> 6))[home & 63]
}

// Sweeps a home's word, and returns the steps from that home.
fn Table.sweep(edit self, home: u32) -> u32 {
  proved require @combination.bits >= 6
  claim quadratic_path(home, @combination.bits).is_full_before(result, @taken)

  found = @steps_from_word(home >> 6)
  @sweeps[home >> 6] = found
  found[home & 63]
}

simd fn Table.steps_from_word(self, word: u32) -> [u32; 64] {
  spec bits = @combination.bits
  proved require bits >= 6 and word < 1 << 26
  claim is_sweep_right(word, result, @taken, bits)

  var found = [u32(0); 64], searching = all_taken
  var steps: u32 = 0, slot = @quadratic_slot(64 * word, 0)
  loop {
    invariant slot == path_from(word, 0, bits).slot(steps)
    invariant is_sweep_right(word, found, @taken, bits)

    // So the step at which a search ends is a safe one to resume from.
    invariant have_passed(word, searching, steps, @taken, bits)

    full = @slots_from(slot)
    proof neighbors_step_together(word, searching, full, steps, @taken, bits)
    if searching & ~full != 0 {
      record_steps(searching & ~full, steps, edit found)
      searching &= full
      if searching == 0 { return found }
    }

    proof paths.next_slot(path_from(word, 0, bits), steps)
    steps += 1
    slot = @moved(slot, steps)
  }
}

inline fn record_steps(ended: u64, steps: u32, edit found: [u32; 64]) {
  claim every k in 0..64 {
    found[k] == (old found)[k] or has_bit(ended, k) and found[k] == steps
  }

  var rest = ended
  while rest != 0 {
    invariant rest & ~ended == 0

    found[rest.trailing_zeros()] = steps
    rest &= rest - 1
  }
}

// Returns a bit for each of the 64 slots from this one on, set if it's taken.
inline fn Table.slots_from(self, slot: u32) -> u64 {
  proved require @combination.bits >= 6 and slot < 1 << @combination.bits
  claim are_slots_from(slot, result, @taken, @combination.bits)

  (at, skipped) = (Int(slot >> 6), Int(slot & 63))
  next = @wrapped_word(at + 1)
  full = joined(@taken[at], @taken[next], skipped)
  proof slots_span_two_words(slot, next, full, @taken, @combination.bits)
  full
}

// The 64 bits that follow the first few of two words.
inline fn joined(low: u64, high: u64, skipped: Int) -> u64 {
  proved require 0 <= skipped < 64
  claim is_joined(result, low, high, skipped)

  (low >> skipped) | ((high <<% 1) <<% (63 - skipped))
}
