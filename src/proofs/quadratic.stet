// Why the masks and the jumps of quadratic probing pass only over taken slots.
part of tables

// How many of a mask's bits are below this one.
fn rank_in(tried: u64, bit: Int) -> Int {
  require 0 <= bit < 64
  claim never panics

  (tried & ~(all_taken <<% bit)).count_ones()
}

// What `try_slots` does: it finds the lowest of the tried slots that's free.
spec fn is_try(at: Int, tried: u64, found: u32?, inserts: Bool, was: [u64], now: [u64]) -> Bool {
  if at < 0 or at >= was.size { return false }
  free = (tried & ~was[at]).trailing_zeros()
  (every bit in 0..free { not has_bit(tried, bit) or has_bit(was[at], bit) })
    and if found is some(steps) {
      has_bit(tried, free)
        and steps == rank_in(tried, free)
        and bitsets.takes(64 * at + free, inserts, was, now)
    } else {
      free == 64 and now == was
    }
}

proof fn first_free_among(word: u64, tried: u64) {
  spec free = tried & ~word
  spec first = free.trailing_zeros()
  claim every bit in 0..64 {
    if bit < first and has_bit(tried, bit) { has_bit(word, bit) }
  }

  claim if free != 0 {
    first < 64 and has_bit(tried, first) and not has_bit(word, first)
  }

  claim if free != 0 { free & (u64(0) -% free) == u64(1) <<% first }
  claim if free != 0 { tried & word & (free -% 1) == tried & ~(all_taken <<% first) }
}

// For each place that a home can have in its word, the steps that come before each masked word.
const steps_before_word: [[u8; masked_words + 1]; 64] = count_steps_before_words()

fn count_steps_before_words() -> [[u8; masked_words + 1]; 64] {
  var all = [[u8(0); masked_words + 1]; 64]
  for home in 0..64 {
    for ahead in 0..masked_words {
      all[home][ahead + 1] = all[home][ahead] + u8(probe_masks[home][ahead].count_ones())
    }
  }

  all
}

// Whether a mask has just the slots of the steps from `first` up to `end`, in order. The home is
// at bit `home` of its word, which is negative if that's an earlier word.
spec fn is_mask_of(tried: u64, home: Int, first: Int, end: Int) -> Bool {
  end == first + tried.count_ones()
    and (every step in first..end { has_bit(tried, home + triangular(step)) })
    and every bit in 0..64 {
      if has_bit(tried, bit) {
        first <= first + rank_in(tried, bit) < end
          and home + triangular(first + rank_in(tried, bit)) == bit
      }
    }
}

// The same test, which the build runs on every mask.
fn passes_as_mask_of(tried: u64, home: i16, first: u8, end: u8) -> Bool {
  claim if result { is_mask_of(tried, home, first, end) }

  for step in Int(first)..Int(end) {
    invariant every done in first..step { has_bit(tried, home + triangular(done)) }

    bit = Int(home) + Int(triangle(u32(step)))
    if bit < 0 or bit >= 64 or (tried >> bit) & 1 == 0 { return false }
  }

  Int(end) == Int(first) + tried.count_ones() and every bit in 0..64 {
    step = Int(first) + rank_in(tried, bit)
    (tried >> bit) & 1 == 0 or step < end and Int(home) + Int(triangle(u32(step))) == bit
  }
}

spec fn is_mask_right(home: Int, ahead: Int) -> Bool {
  require 0 <= home < 64, 0 <= ahead < masked_words

  before = steps_before_word[home]
  is_mask_of(probe_masks[home][ahead], home - 64 * ahead, before[ahead], before[ahead + 1])
    and before[0] == 0
    and probe_masks[0][0] <<% home == probe_masks[home][0]
}

// A proof knows only a constant's value and its type, so the type says what passing means.
type MaskCheck { has_passed: Bool }
  claim if @has_passed {
    every home in 0..64 {
      every ahead in 0..masked_words { is_mask_right(home, ahead) }
    }
  }

const mask_check: MaskCheck = check_masks()

fn check_masks() -> MaskCheck {
  MaskCheck {
    has_passed: every home in 0..64 {
      every ahead in 0..masked_words { check_mask(home, ahead) }
    },
  }
}

fn check_mask(home: Int, ahead: Int) -> Bool {
  require 0 <= home < 64, 0 <= ahead < masked_words
  claim if result { is_mask_right(home, ahead) }

  before = steps_before_word[home]
  passes_as_mask_of(
    probe_masks[home][ahead],
    i16(home - 64 * ahead),
    before[ahead],
    before[ahead + 1],
  )
    and before[0] == 0
    and probe_masks[0][0] <<% home == probe_masks[home][0]
}

proof fn mask_is_right(home: u32, ahead: Int) {
  require 0 <= ahead < masked_words
  claim is_mask_right(home & 63, ahead)

  prove mask_check.has_passed
}

proof fn masked_search(
  home: u32,
  bits: SlotBits,
  ahead: Int,
  word: Int,
  found: u32?,
  inserts: Bool,
  was: [u64],
  now: [u64],
) {
  spec path = quadratic_path(home, bits)
  spec before = steps_before_word[home & 63]

  require 0 <= ahead < masked_words, bits >= 6, was.size == word_count(bits)
  require word == ((home >> 6) + ahead).floor_mod(was.size)
  require path.is_full_before(before[ahead], was)
  require is_try(word, probe_masks[home & 63][ahead], found, inserts, was, now)

  claim if found is some(steps) {
    path.is_search(before[ahead] + steps, inserts, was, now)
  } else {
    now == was and path.is_full_before(before[ahead + 1], was)
  }

  mask_is_right(home, ahead)
  from = (home & 63) - 64 * ahead
  prove every step in before[ahead]..before[ahead + 1] {
    0 <= from + triangular(step) < 64 and path.slot(step) == 64 * word + from + triangular(step)
  }

  if found is some(steps) { paths.triangles_grow(before[ahead] + steps) }
}

proof fn jump_passes_taken_slots(path: Path, steps: Int, past: Int, open: Int, taken: [u64]) {
  spec slot = path.slot(steps)

  require path.probing is :quadratic, steps >= 0, path.is_full_before(steps, taken)
  require taken.size == word_count(path.bits), taken[slot / 64] == all_taken
  require is_next_open(taken, slot / 64, open)
  require past <= 0
    or triangular(past - 1) < triangular(steps) + wrapped(64 * open - slot, path.bits)

  claim path.is_full_before(past, taken)

  paths.wrapping_once_around(64 * open - slot, path.bits)
  paths.triangles_grow(past - 1)
  prove every step in steps..past { is_set(taken, path.slot(step)) } by {
    further = triangular(step) - triangular(steps)
    paths.wrapping_twice(path.home + triangular(steps), further, path.bits)
    prove taken[path.slot(step) / 64] == all_taken
  }
}
