// Linear probing, a word of slots at a time, and the links that lead over long runs of full words.
part of tables

simd fn Table.search_linear(
  edit self,
  starts: Starts,
  later: PerKey,
  inserts: Bool,
  edit extra: PerKey,
) {
  // This leaves each search's slot in `extra`, counted from the start of its home's word.
  specialized(inserts, is_insert => {
    if @are_searches_far {
      for k in 0..starts.count {
        @taken.prefetch(Int(later[k]))
        extra[k] = @find_linear(starts.homes[k], is_insert)
      }
    } else {
      @search_word_first(
        starts,
        later,
        edit extra,
        (edit word, home) => find_in_word(edit word, home, is_insert),
        (edit table, home) => table.find_linear(home, is_insert),
      )
    }
  })

  @are_searches_far = count_over(extra, 63) > batch_size / 8
  for k in 0..batch_size { extra[k] = (extra[k] -% (starts.homes[k] & 63)) & @mask }
}

// Adding the home's bit carries into the first free one.
inline fn find_in_word(edit word: u64, home: u32, inserts: Bool) -> u32? {
  carried = word +% bit_for(home)
  found = carried & ~word
  if found == 0 { return none }
  if inserts { word |= carried }
  u32(found.trailing_zeros())
}

inline fn Table.find_linear(edit self, home: u32, inserts: Bool) -> u32 {
  if find_in_word(edit @taken[home >> 6], home, inserts) is some(slot) { return slot }
  at = @open_word(@wrapped_word(Int(home >> 6) + 1))
  open = @taken[at]
  if inserts { @taken[at] = open | (open + 1) }
  u32(64 * at + (~open).trailing_zeros()) -% (home & ~63)
}

// Links are a union-find over the words. A group is some words in a row, all full but perhaps the
// last. Its first word has the distance forward to its last, and the others have a negative
// distance to an earlier word in the group. So when a run grows, one link changes for every search
// through it.
//
// There are none until a search has had to pass this many words, which a good hash seldom does.
const words_worth_linking = 16

// Returns the first word from `start` on that has a free slot, wrapping around at the end.
inline fn Table.open_word(edit self, start: WordIndex) -> WordIndex {
  if @taken[start] != all_taken { return start }
  if not @links.is_empty() {
    first = @wrapped_word(start + min(@links[start], 0))
    forward = @links[first]
    last = @wrapped_word(first + forward)
    if forward >= 0 and @taken[last] != all_taken { return last }
  }

  @join_groups(start)
}

// Does the same when the links are out of date, and mends them.
fn Table.join_groups(edit self, start: WordIndex) -> WordIndex {
  if @links.is_empty() {
    for ahead in 1..words_worth_linking {
      word = @wrapped_word(start + ahead)
      if @taken[word] != all_taken { return word }
    }

    @links = List.filled(@taken.size, 0)
  }

  var first = start
  while @links[first] < 0 { first = @wrapped_word(first + @links[first]) }

  // The words on the way there can now lead straight to it.
  var word = start
  while word != first {
    earlier = @wrapped_word(word + @links[word])
    @links[word] = i32(-@wrapped_word(word - first))
    word = earlier
  }

  var length = @links[first] + 1
  while @taken[@wrapped_word(first + length - 1)] == all_taken {
    length += replace(edit @links[@wrapped_word(first + length)], -length) + 1
  }

  @links[first] = length - 1
  @wrapped_word(first + length - 1)
}
