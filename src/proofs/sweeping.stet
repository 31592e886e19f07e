// Why a sweep passes only over taken slots, for each of its 64 searches.
part of tables

spec fn path_from(word: Int, k: Int, bits: SlotBits) -> Path {
  Path { probing: :quadratic, bits, home: 64 * word + k }
}

spec fn is_sweep_right(word: Int, steps: [u32; 64], taken: [u64], bits: SlotBits) -> Bool {
  every k in 0..64 { path_from(word, k, bits).is_full_before(steps[k], taken) }
}

// Whether the searches that have a bit in `searching` found only taken slots before this step.
spec fn have_passed(word: Int, searching: u64, steps: Int, taken: [u64], bits: SlotBits) -> Bool {
  every k in 0..64 {
    if has_bit(searching, k) { path_from(word, k, bits).is_full_before(steps, taken) }
  }
}

spec fn is_joined(both: u64, low: u64, high: u64, skipped: Int) -> Bool {
  every k in 0..64 {
    has_bit(both, k)
      == if skipped + k < 64 { has_bit(low, skipped + k) } else { has_bit(high, skipped + k - 64) }
  }
}

spec fn are_slots_from(slot: Int, full: u64, taken: [u64], bits: SlotBits) -> Bool {
  every k in 0..64 { has_bit(full, k) == is_set(taken, wrapped(slot + k, bits)) }
}

proof fn slots_span_two_words(slot: Int, next: Int, full: u64, taken: [u64], bits: SlotBits) {
  require bits >= 6, taken.size == word_count(bits), 0 <= slot < 1 << bits
  require next == if slot / 64 + 1 < taken.size { slot / 64 + 1 } else { 0 }
  require is_joined(full, taken[slot / 64], taken[next], slot % 64)
  claim are_slots_from(slot, full, taken, bits)
}

proof fn neighbors_step_together(
  word: Int,
  searching: u64,
  full: u64,
  steps: Int,
  taken: [u64],
  bits: SlotBits,
) {
  require steps >= 0, have_passed(word, searching, steps, taken, bits)
  require are_slots_from(path_from(word, 0, bits).slot(steps), full, taken, bits)
  claim have_passed(word, searching & full, steps + 1, taken, bits)

  prove every k in 0..64 {
    path_from(word, k, bits).slot(steps) == wrapped(path_from(word, 0, bits).slot(steps) + k, bits)
  } by {
    paths.wrapping_twice(64 * word + triangular(steps), k, bits)
  }
}
