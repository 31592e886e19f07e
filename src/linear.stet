// Linear probing, a word of slots at a time, and the links that lead over long runs of full words.
part of tables

simd fn Table.search_linear(
  edit self,
  starts: Starts,
  later: PerKey,
  inserts: Bool,
  edit extra: PerKey,
) {
  proved require @is_ready(starts, 0, inserts) and @combination.probing is :linear
  claim @has_searched(starts, inserts, extra)

  // This leaves each search's slot in `extra`, counted from the start of its home's word.
  specialized(inserts, is_insert => {
    if @linear_leaves_words {
      for k in 0..starts.count {
        invariant @is_ready(starts, k, is_insert) and starts.are_found(k, extra)

        spec was = @taken
        @taken.prefetch(Int(later[k]))
        extra[k] = @find_linear(starts.homes[k], is_insert)
        proof next_search(starts, k, starts.steps_in(k, extra[k]), was, @taken)
      }
    } else {
      @search_word_first(:linear, starts, later, is_insert, edit extra)
    }
  })

  @linear_leaves_words = are_often_over(extra, 63)
  for k in 0..batch_size { extra[k] = (extra[k] -% (starts.homes[k] & 63)) & @mask }
}

// The steps to a slot that's counted from the start of its home's word.
spec fn linear_steps(slot: u32, home: u32, bits: SlotBits) -> u32 {
  (slot -% (home & 63)) & mask_for(bits)
}

spec fn is_linear_search(
  slot: u32,
  home: u32,
  bits: SlotBits,
  inserts: Bool,
  was: [u64],
  now: [u64],
) -> Bool {
  Path { probing: :linear, bits, home }.is_search(linear_steps(slot, home, bits), inserts, was, now)
}

// Adding the home's bit carries into the first free one.
inline fn Table.find_in_word(edit self, at: u32, home: u32, inserts: Bool) -> u32? {
  proved require home < 1 << @combination.bits and at == home >> 6
  claim if result is some(slot) {
    is_linear_search(slot, home, @combination.bits, inserts, old @taken, @taken)
  } else {
    @taken == old @taken and every slot in home..64 * at + 64 { is_set(@taken, slot) }
  }

  spec was = @taken
  word = @taken[at]
  carried = word +% bit_for(home)
  found = carried & ~word
  proof carry_finds_free_bit(word, home & 63)
  if found == 0 { return none }
  if inserts { @take_slots(at, carried) }
  slot = u32(found.trailing_zeros())
  proof nearest_free_slot_ends_search(
    64 * at + slot,
    slot,
    home,
    @combination.bits,
    inserts,
    was,
    @taken,
  )
  slot
}

inline fn Table.find_linear(edit self, home: u32, inserts: Bool) -> u32 {
  proved require home < 1 << @combination.bits
  claim is_linear_search(result, home, @combination.bits, inserts, old @taken, @taken)

  if @find_in_word(home >> 6, home, inserts) is some(slot) { return slot }
  spec was = @taken
  at = @open_word(@wrapped_word(Int(home >> 6) + 1))
  open = @taken[at]
  proof increment_finds_free_bit(open)
  if inserts { @take_slots(u32(at), open + 1) }
  slot = 64 * at + (~open).trailing_zeros()
  from_word = u32(slot) -% (home & ~63)
  prove every free in 0..64 * was.size {
    if not is_set(was, free) {
      distance(home, slot, 64 * was.size) <= distance(home, free, 64 * was.size)
    }
  } by {
    prove was[free / 64] != all_taken
  }

  proof nearest_free_slot_ends_search(
    slot, from_word, home, @combination.bits, inserts, was, @taken,
  )
  from_word
}

// How far it is forward from one place to another, in a ring of this size.
spec fn distance(from: Int, to: Int, size: Int) -> Int {
  if from <= to { to - from } else { to - from + size }
}

// Links are a union-find over the words. A group is some words in a row, all full but perhaps the
// last. Its first word has the distance forward to its last, and the others have a negative
// distance to an earlier word in the group. So when a run grows, one link changes for every search
// through it.
//
// There are none until a search has had to pass this many words, which a good hash seldom does.
const words_worth_linking = 16

// No link leads over a word that has a free slot, or back to one.
spec fn are_links_right(links: [i32], taken: [u64]) -> Bool {
  links.size == taken.size and every word in 0..links.size {
    every open in 0..taken.size {
      if taken[open] != all_taken {
        -taken.size < links[word] - distance(word, open, taken.size) <= 0
      }
    }
  }
}

// Whether this many words in a row are full.
spec fn are_full(taken: [u64], from: Int, count: Int) -> Bool {
  every open in 0..taken.size {
    if taken[open] != all_taken { count <= distance(from, open, taken.size) }
  }
}

spec fn is_next_open(taken: [u64], start: Int, word: Int) -> Bool {
  0 <= word < taken.size
    and taken[word] != all_taken
    and are_full(taken, start, distance(start, word, taken.size))
}

// Returns the first word from `start` on that has a free slot, wrapping around at the end.
inline fn Table.open_word(edit self, start: WordIndex) -> WordIndex {
  claim is_next_open(@taken, start, result)

  if @taken[start] != all_taken { return start }
  if not @links.is_empty() {
    first = @wrapped_word(start + min(@links[start], 0))
    forward = @links[first]
    last = @wrapped_word(first + forward)
    if forward >= 0 and @taken[last] != all_taken { return last }
  }

  @join_groups(start)
}

// Does the same when the links are out of date, and mends them.
fn Table.join_groups(edit self, start: WordIndex) -> WordIndex {
  proved require start < @taken.size and @taken[start] == all_taken
  claim is_next_open(@taken, start, result)

  if @links.is_empty() {
    for ahead in 1..words_worth_linking {
      invariant are_full(@taken, start, ahead)

      word = @wrapped_word(start + ahead)
      if @taken[word] != all_taken { return word }
    }

    @links = List.filled(@taken.size, 0)
  }

  first = @first_in_group(start)
  var length = @links[first] + 1
  while @taken[@wrapped_word(first + length - 1)] == all_taken {
    invariant length >= 1 and are_full(@taken, first, length - 1)
    invariant are_links_right(@links, @taken)

    forward = replace(edit @links[@wrapped_word(first + length)], -length)
    if forward < 0 { panic("a group starts where the one before it ends") }
    length += forward + 1
  }

  @links[first] = length - 1
  @wrapped_word(first + length - 1)
}

inline fn Table.first_in_group(edit self, start: WordIndex) -> WordIndex {
  proved require start < @taken.size and @taken[start] == all_taken and not @links.is_empty()
  claim result < @taken.size and @links.size == @taken.size and @links[result] >= 0
  claim are_full(@taken, result, distance(result, start, @taken.size) + 1)

  var first = start
  while @links[first] < 0 {
    invariant first < @taken.size
      and are_full(@taken, first, distance(first, start, @taken.size) + 1)

    first = @wrapped_word(first + @links[first])
  }

  // The words on the way there can now lead straight to it.
  var behind = i32(@wrapped_word(start - first))
  while behind > 0 {
    // So a link from this word back to the first leads over no free slot.
    invariant behind < @taken.size and are_full(@taken, first, behind)

    back = replace(edit @links[@wrapped_word(first + behind)], -behind)
    if back >= 0 { panic("only a group's first word leads forward") }
    behind += back
  }

  first
}
