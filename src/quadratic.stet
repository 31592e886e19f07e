// Quadratic probing. A near search makes a word's probes at once, through a mask. A far one resumes
// the last search from its home, or else jumps over the run of full slots there. A miss that's
// still long after that is left to a sweep.
part of tables

// A search that takes more steps than this has left the masked words, wherever it started.
const near_steps = 31

fn Table.search_quadratic(
  edit self,
  starts: Starts,
  later: PerKey,
  inserts: Bool,
  edit extra: PerKey,
) {
  proved require @is_ready(starts, 0, inserts) and @combination.probing is :quadratic
  claim @has_searched(starts, inserts, extra)

  // The masks can't wrap around a table that's smaller than a word.
  if @quadratic_leaves_masks or @combination.bits < 6 {
    @search_far(starts, inserts, edit extra)
  } else {
    @search_near(starts, later, inserts, edit extra)
  }

  @quadratic_leaves_masks = are_often_over(extra, near_steps)
}

const masked_words = 8

// For each place that a home can have in its word, the slots that it tries in that word and the
// next few.
const probe_masks: [[u64; masked_words]; 64] = make_probe_masks()

fn make_probe_masks() -> [[u64; masked_words]; 64] {
  var all = [[u64(0); masked_words]; 64]
  for home in 0..64 {
    var slot = home, steps = 0
    while slot < 64 * masked_words {
      all[home][slot >> 6] |= bit_for(u32(slot))
      steps += 1
      slot += steps
    }
  }

  all
}

simd fn Table.search_near(
  edit self,
  starts: Starts,
  later: PerKey,
  inserts: Bool,
  edit extra: PerKey,
) {
  proved require @is_ready(starts, 0, inserts) and @can_use_words(:quadratic)
  claim @has_searched(starts, inserts, extra)

  specialized(
    inserts,
    is_insert => @search_word_first(:quadratic, starts, later, is_insert, edit extra),
  )
}

inline fn in_home_word(home: u32) -> u64 { probe_masks[0][0] <<% Int(home & 63) }

spec fn quadratic_path(home: u32, bits: SlotBits) -> Path {
  Path { probing: :quadratic, bits, home }
}

// Returns the number of steps to the first free slot.
inline fn Table.find_near(edit self, home: u32, inserts: Bool) -> u32 {
  spec path = quadratic_path(home, (old self).combination.bits)
  proved require home < 1 << @combination.bits and @combination.bits >= 6
  claim path.is_search(result, inserts, old @taken, @taken)

  if @try_home_word(home >> 6, home, inserts) is some(steps) { return steps }
  proof mask_is_right(home, 0)
  var passed = u32(in_home_word(home).count_ones())
  for ahead in 1..masked_words {
    invariant @taken == old @taken and path.is_full_before(passed, @taken)
    invariant passed == steps_before_word[home & 63][ahead]

    tried = probe_masks[home & 63][ahead]
    word = @wrapped_word(Int(home >> 6) + ahead)
    spec was = @taken
    found = @try_slots(u32(word), tried, inserts)
    proof mask_is_right(home, ahead)
    proof masked_search(home, @combination.bits, ahead, word, found, inserts, was, @taken)
    if found is some(steps) { return passed + steps }
    passed += u32(tried.count_ones())
  }

  @find_one_far(home, inserts)
}

inline fn Table.try_home_word(edit self, at: u32, home: u32, inserts: Bool) -> u32? {
  spec path = quadratic_path(home, (old self).combination.bits)
  proved require home < 1 << @combination.bits and @combination.bits >= 6 and at == home >> 6
  claim if result is some(steps) {
    path.is_search(steps, inserts, old @taken, @taken)
  } else {
    @taken == old @taken and path.is_full_before(steps_before_word[home & 63][1], @taken)
  }

  spec was = @taken
  found = @try_slots(at, in_home_word(home), inserts)
  proof mask_is_right(home, 0)
  proof masked_search(home, @combination.bits, 0, at, found, inserts, was, @taken)
  found
}

// Returns how many of these slots in a word come before the first free one.
inline fn Table.try_slots(edit self, at: u32, tried: u64, inserts: Bool) -> u32? {
  claim is_try(at, tried, result, inserts, old @taken, @taken)

  word = @taken[at]
  free = tried & ~word
  proof first_free_among(word, tried)
  if free == 0 { return none }
  steps = (tried & word & (free - 1)).count_ones()
  if inserts { @take_slots(at, free & (u64(0) -% free)) }
  u32(steps)
}

// This keeps the rare case out of the near searches' loop.
fn Table.find_one_far(edit self, home: u32, inserts: Bool) -> u32 {
  proved require home < 1 << @combination.bits
  claim quadratic_path(home, @combination.bits).is_search(result, inserts, old @taken, @taken)

  @find_far(home, inserts)
}

simd fn Table.search_far(edit self, starts: Starts, inserts: Bool, edit extra: PerKey) {
  proved require @is_ready(starts, 0, inserts) and @combination.probing is :quadratic
  claim @has_searched(starts, inserts, extra)

  specialized(inserts, is_insert => {
    for k in 0..starts.count {
      invariant @is_ready(starts, k, is_insert) and starts.are_counted(k, extra)

      spec was = @taken
      extra[k] = @find_far(starts.homes[k], is_insert)
      proof next_search(starts, k, extra[k], was, @taken)
    }
  })
}

// No search is told to start past a free slot.
spec fn are_resumes_right(resumes: Resumes, taken: [u64], bits: SlotBits) -> Bool {
  every home: u32 {
    every steps: u32 {
      if resumes.offers(home, steps) { quadratic_path(home, bits).is_full_before(steps, taken) }
    }
  }
}

inline fn Table.find_far(edit self, home: u32, inserts: Bool) -> u32 {
  spec path = quadratic_path(home, (old self).combination.bits)
  proved require home < 1 << @combination.bits
  claim path.is_search(result, inserts, old @taken, @taken)

  if not inserts and @swept_steps(home) is some(from) { return @walk(home, from, inserts).0 }
  if @resumes.find(home) is some(place) {
    (steps, _) = @walk(home, @resumes.steps_at(place), inserts)
    @resumes.update(place, steps + u32(Int(inserts)))
    return steps
  }

  (steps, looks) = @walk(home, @steps_past_run(proof_only(path), home, 0), inserts)
  if looks > 2 { @resumes.add(home, steps + u32(Int(inserts)), looks) }
  steps
}

// A shortcut costs several looks, and most runs are too short to repay it. So a walk tries one only
// at its 6th look, its 38th, its 70th and so on.
const first_shortcut_look = 6
const looks_between_shortcuts = 32  // This has to be a power of two.

// A good hash takes these 70 looks once in thousands of misses, in a table that's 7/8 full.
const first_sweep_look = first_shortcut_look + 2 * looks_between_shortcuts

inline fn is_shortcut_due(looks: Int) -> Bool {
  looks & (looks_between_shortcuts - 1) == first_shortcut_look
}

// Returns a step that a walk can skip to. A miss that two jumps haven't ended is swept, if the
// table has a whole word to sweep. Any other search jumps over the full words that it has come to.
inline fn Table.shortcut(
  edit self,
  home: u32,
  slot: u32,
  steps: u32,
  looks: Int,
  inserts: Bool,
) -> u32 {
  spec path = quadratic_path(home, (old self).combination.bits)
  proved require slot == path.slot(steps) and path.is_full_before(steps, @taken)
  claim path.is_full_before(result, @taken)

  if not inserts and looks >= first_sweep_look and @combination.bits >= 6 { return @sweep(home) }
  @steps_past_run(proof_only(path), slot, steps)
}

// Goes on from a step to the first free slot. Returns its step, and how many slots were looked at.
inline fn Table.walk(edit self, home: u32, from: u32, inserts: Bool) -> (u32, Int) {
  spec path = quadratic_path(home, (old self).combination.bits)
  proved require path.is_full_before(from, @taken)
  claim path.is_search(result.0, inserts, old @taken, @taken)
  claim path.is_full_before(result.0 + Int(inserts), @taken)

  var steps = from, slot = @quadratic_slot(home, steps), looks = 1
  while @is_taken(slot) {
    invariant slot == path.slot(steps) and path.is_full_before(steps, @taken)

    proof paths.next_slot(path, steps)
    steps += 1
    slot = @moved(slot, steps)
    looks += 1
    if is_shortcut_due(looks) {
      steps = @shortcut(home, slot, steps, looks, inserts)
      slot = @quadratic_slot(home, steps)
    }
  }

  spec was = @taken
  if inserts {
    @take_slot(slot)
    @prefetch((slot +% steps +% 1) & @mask)  // This is where the home's next key will look.
  }

  proof bitsets.taking_sets_one_bit(slot, inserts, was, @taken)
  (steps, looks)
}

inline fn Table.quadratic_slot(self, home: u32, steps: u32) -> u32 {
  claim result == quadratic_path(home, @combination.bits).slot(steps)

  (home +% u32.wrap(triangle(steps))) & @mask
}

// If a search has come to full words, returns its first step that's past the end of them.
inline fn Table.steps_past_run(edit self, path: ProofOnly<Path>, slot: u32, steps: u32) -> u32 {
  proved require path.probing is :quadratic and path.bits == @combination.bits
  proved require slot == path.slot(steps) and path.is_full_before(steps, @taken)
  claim path.is_full_before(result, @taken)

  if @taken[slot >> 6] != all_taken { return steps }
  open = @open_word(Int(slot >> 6))
  to_end = (u32(64 * open) -% slot) & @mask
  proof paths.mask_wraps_sum(u32(64 * open), slot, @combination.bits)
  past = first_triangle_reaching(triangle(steps) + u64(to_end))
  proof jump_passes_taken_slots(path, steps, past, open, @taken)
  past
}

// 1 + 2 + … + n, which is how far quadratic probing has gone after n steps.
inline fn triangle(n: u32) -> u64 {
  claim result == triangular(n)

  u64(n) * (u64(n) + 1) / 2
}

// Returns the least n whose triangle is at least this distance. The root is within about a half of
// that, which leaves ample room for rounding.
inline fn first_triangle_reaching(distance: u64) -> u32 {
  claim result == 0 or triangular(result - 1) < distance

  root = u32((2.0 * F64(Int(distance))).sqrt().to_int() else panic("it's the root of an Int"))
  root + u32(Int(triangle(root) < distance))
}
