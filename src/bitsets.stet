// Sets of small numbers, with a bit for each. Number n is bit n % 64 of word n / 64.

pub spec fn is_set(words: [u64], at: Int) -> Bool {
  0 <= at < 64 * words.size and has_bit(words[at / 64], at % 64)
}

// Whether no bit was cleared.
pub spec fn only_grows(was: [u64], now: [u64]) -> Bool {
  now.size == was.size and every at in 0..64 * was.size {
    if is_set(was, at) { is_set(now, at) }
  }
}

// Whether this bit was clear, and `now` is the same but that it's set if `sets` is true.
pub spec fn takes(at: Int, sets: Bool, was: [u64], now: [u64]) -> Bool {
  if at < 0 or at >= 64 * was.size or is_set(was, at) { return false }
  with_bit = was.with_item_at(at / 64, was[at / 64] | (u64(1) <<% (at % 64)))
  now == if sets { with_bit } else { was }
}

pub proof fn taking_sets_one_bit(at: Int, sets: Bool, was: [u64], now: [u64]) {
  require takes(at, sets, was, now)
  claim every other in 0..64 * was.size {
    is_set(now, other) == (is_set(was, other) or sets and other == at)
  }

  claim only_grows(was, now)
}

// The step of a loop over a word's set bits, which takes the lowest and clears it.
pub proof fn lowest_bit_is_first(word: u64) {
  require word != 0
  claim has_bit(word, word.trailing_zeros())
  claim every k in 0..64 {
    if k < word.trailing_zeros() { not has_bit(word, k) }
  }

  claim every k in 0..64 {
    has_bit(word & (word - 1), k) == (has_bit(word, k) and k != word.trailing_zeros())
  }
}

// A set of positions in a list.
pub type Positions { words: List<u64> }

pub spec fn Positions.holds(self, at: Int) -> Bool { is_set(@words, at) }

pub fn Positions.new(size: Size) -> Positions {
  claim every at: Int { not result.holds(at) }

  Positions { words: List.filled(size.ceil_div(64), 0) }
}

pub inline fn Positions.add(edit self, at: Int) {
  claim every other: Int { @holds(other) == (other == at or (old self).holds(other)) }

  @words[at >> 6] |= u64(1) << (at & 63)
}

pub fn Positions.add_all(edit self, other: Positions) {
  claim every at: Int { @holds(at) == (other.holds(at) or (old self).holds(at)) }

  for index, word in other.words {
    invariant @words.size == old @words.size and index <= @words.size
    invariant every at in 0..@words.size {
      @words[at] == if at < index { (old @words)[at] | other.words[at] } else { (old @words)[at] }
    }

    @words[index] |= word
  }
}

pub inline fn Positions.has(self, at: Int) -> Bool {
  claim result == @holds(at)

  (@words[at >> 6] >> (at & 63)) & 1 == 1
}

pub fn Positions.is_empty(self) -> Bool {
  claim if result {
    every at: Int { not @holds(at) }
  }

  @words.all(word => word == 0)
}
