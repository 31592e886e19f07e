// Lets one table stand for another that its keys would fill in the same way.
part of tables

// Turns this into the table that the same keys would build with another combination, and returns
// true, if it's plain that each key would take the same probes there. `has_collisions` says whether
// any took more than one. If this returns false, the table is as it was.
pub fn Table.convert(edit self, other: Combination, has_collisions: Bool) -> Bool {
  spec was = old self
  claim @stored == was.stored and @combination == if result { other } else { was.combination }
  claim if was.is_plain() and (has_collisions or are_all_at_home(was.combination, @stored)) {
    @is_plain() and take_same_probes(@combination, was.combination, @stored)
  }

  if other.folding != @combination.folding { return false }
  if other.hash != @combination.hash or other.bits > @combination.bits { return false }
  if has_collisions and other.probing != @combination.probing { return false }
  key_count = @combination.slots() - @free_slots
  if other.bits < @combination.bits {
    if not other.hash.keeps_low_bits() or other.bits < 6 or other.slots() <= key_count {
      return false
    }

    words = other.slots() / 64
    if has_collisions {
      // No search left the smaller table, or it would have taken a slot beyond it. But double
      // hashing's steps depend on the size.
      if other.probing is :double or @taken[words..].any(word => word != 0) { return false }
    } else if has_overlap(@taken, words) {
      return false
    }

    var taken = replace(edit @taken, [])
    shrink(edit taken, words, proof_only(other.bits))
    proof words_wrap_as_slots_do(was.taken, taken, was.combination.bits, other.bits)

    // It's built anew, so that no shortcut is left over from the larger table.
    (mask, free_slots) = (u32(other.slots() - 1), other.slots() - key_count)
    self = Table { combination: other, mask, free_slots, taken, stored: @stored }
  } else {
    @combination = other
  }

  proof if was.is_plain() and (has_collisions or are_all_at_home(was.combination, @stored)) {
    converted_table_is_plain(was.combination, other, @stored, was.taken, @taken)
  }

  true
}

pub spec fn are_all_at_home(combination: Combination, stored: [WholeKey]) -> Bool {
  every key in stored { model.probes(combination, stored, key) == 1 }
}

pub spec fn take_same_probes(one: Combination, other: Combination, stored: [WholeKey]) -> Bool {
  every key in stored {
    model.probes(one, stored, key) == model.probes(other, stored, key)
  }
}

// Whether no earlier word shares a taken slot with this one, in a table of this many words.
spec fn is_apart(taken: [u64], at: Int, words: Int) -> Bool {
  0 <= at < taken.size and words > 0 and every earlier in 0..at {
    if earlier % words == at % words { taken[earlier] & taken[at] == 0 }
  }
}

// Whether two taken slots would be the same one if the table were shrunk to this many words.
fn has_overlap(taken: [u64], words: Size) -> Bool {
  proved require words > 0
  claim if not result {
    every at in 0..taken.size { is_apart(taken, at, words) }
  }

  for first in 0..words {
    invariant every at in 0..taken.size {
      if at % words < first { is_apart(taken, at, words) }
    }

    var merged: u64 = 0, at = first
    while at < taken.size {
      invariant at >= 0 and at % words == first
      invariant every earlier in 0..min(at, taken.size) {
        if earlier % words == first {
          taken[earlier] & ~merged == 0 and is_apart(taken, earlier, words)
        }
      }

      if merged & taken[at] != 0 { return true }
      merged |= taken[at]
      at += words
    }
  }

  false
}

// Whether this bit is set in a word before `end` that wraps onto this one.
spec fn wraps_onto(taken: [u64], end: Int, words: Int, word: Int, bit: Int) -> Bool {
  words > 0 and any at in 0..min(end, taken.size) { at % words == word and has_bit(taken[at], bit) }
}

spec fn is_shrunk(was: [u64], end: Int, words: Int, now: [u64]) -> Bool {
  words <= now.size and every word in 0..words {
    every bit in 0..64 {
      has_bit(now[word], bit) == wraps_onto(was, end, words, word, bit)
    }
  }
}

// Wraps the later words onto the first few, as a smaller mask does to their slots.
inline fn shrink(edit taken: List<u64>, words: Size, bits: ProofOnly<SlotBits>) {
  proved require words == word_count(bits) and words <= taken.size
  claim taken.size == words and is_shrunk(old taken, old taken.size, words, taken)

  for at in words..taken.size {
    invariant taken.size == old taken.size and is_shrunk(old taken, at, words, taken)
    invariant every later in words..taken.size { taken[later] == (old taken)[later] }

    prove at & (words - 1) == at % words by { cases bits }
    taken[at & (words - 1)] |= taken[at]
  }

  taken.truncate(words)
}
