// Why a search by words finds the first free slot.
part of tables

proof fn carry_finds_free_bit(word: u64, from: u32) {
  spec carried = word +% (u64(1) <<% Int(from))
  spec found = carried & ~word

  require from < 64

  claim every k in 0..64 {
    if from <= k < found.trailing_zeros() { has_bit(word, k) }
  }

  claim if found != 0 {
    from <= found.trailing_zeros() < 64
      and not has_bit(word, found.trailing_zeros())
      and word | carried == word | (u64(1) <<% found.trailing_zeros())
  }
}

proof fn increment_finds_free_bit(word: u64) {
  spec free = (~word).trailing_zeros()

  require word != all_taken

  claim every k in 0..64 {
    if k < free { has_bit(word, k) }
  }

  claim free < 64 and not has_bit(word, free) and word | (word +% 1) == word | (u64(1) <<% free)
}

proof fn nearest_free_slot_ends_search(
  slot: Int,
  from_word: u32,
  home: u32,
  bits: SlotBits,
  inserts: Bool,
  was: [u64],
  now: [u64],
) {
  require was.size == word_count(bits), are_spare_bits_set(was, bits), home < 1 << bits
  require bitsets.takes(slot, inserts, was, now), from_word == u32.wrap(slot) -% (home & ~63)
  require every free in 0..64 * was.size {
    if not is_set(was, free) {
      distance(home, slot, 64 * was.size) <= distance(home, free, 64 * was.size)
    }
  }

  claim is_linear_search(from_word, home, bits, inserts, was, now)

  (path, steps) = (Path { probing: :linear, bits, home }, distance(home, slot, 1 << bits))
  prove slot < 1 << bits
  prove from_word -% (home & 63) == u32(slot) -% home by bits
  paths.mask_wraps_sum(u32(slot), home, bits)
  paths.wrapping_once_around(slot - home, bits)
  prove every step in 0..steps + 1 {
    path.slot(step) == if home + step < 1 << bits { home + step } else { home + step - (1 << bits) }
  }
}
