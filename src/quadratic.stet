// Quadratic probing. A near search makes a word's probes at once, through a mask. A far one resumes
// the last search from its home, or else jumps over the run of full slots there.
part of tables

// A search that takes more steps than this has left the masked words, wherever it started.
const near_steps = 31

fn Table.search_quadratic(
  edit self,
  starts: Starts,
  later: PerKey,
  inserts: Bool,
  edit extra: PerKey,
) {
  proved require starts.fit(@combination.bits)

  // The masks can't wrap around a table that's smaller than a word.
  if @are_searches_far or @combination.bits < 6 {
    @search_far(starts, inserts, edit extra)
  } else {
    @search_near(starts, later, inserts, edit extra)
  }

  @are_searches_far = count_over(extra, near_steps) > batch_size / 8
}

const masked_words = 8

// For each place that a home can have in its word, the slots that it tries in that word and the
// next few.
const probe_masks: [[u64; masked_words]; 64] = make_probe_masks()

fn make_probe_masks() -> [[u64; masked_words]; 64] {
  var all = [[u64(0); masked_words]; 64]
  for home in 0..64 {
    var slot = home, steps = 0
    while slot < 64 * masked_words {
      all[home][slot >> 6] |= bit_for(u32(slot))
      steps += 1
      slot += steps
    }
  }

  all
}

simd fn Table.search_near(
  edit self,
  starts: Starts,
  later: PerKey,
  inserts: Bool,
  edit extra: PerKey,
) {
  proved require starts.fit(@combination.bits)

  specialized(
    inserts,
    is_insert => @search_word_first(:quadratic, starts, later, is_insert, edit extra),
  )
}

inline fn in_home_word(home: u32) -> u64 { probe_masks[0][0] <<% Int(home & 63) }

// Returns the number of steps to the first free slot.
inline fn Table.find_near(edit self, home: u32, inserts: Bool) -> u32 {
  if @try_slots(home >> 6, in_home_word(home), inserts) is some(steps) { return steps }
  var passed = u32(in_home_word(home).count_ones())
  for ahead in 1..masked_words {
    tried = probe_masks[home & 63][ahead]
    word = @wrapped_word(Int(home >> 6) + ahead)
    if @try_slots(u32(word), tried, inserts) is some(steps) { return passed + steps }
    passed += u32(tried.count_ones())
  }

  @find_one_far(home, inserts)
}

// Returns how many of these slots in a word come before the first free one.
inline fn Table.try_slots(edit self, at: u32, tried: u64, inserts: Bool) -> u32? {
  word = @taken[at]
  free = tried & ~word
  if free == 0 { return none }
  steps = (tried & word & (free - 1)).count_ones()
  if inserts { @take_slots(at, free & (u64(0) -% free)) }
  u32(steps)
}

// This keeps the rare case out of the near searches' loop.
fn Table.find_one_far(edit self, home: u32, inserts: Bool) -> u32 { @find_far(home, inserts) }

simd fn Table.search_far(edit self, starts: Starts, inserts: Bool, edit extra: PerKey) {
  specialized(inserts, is_insert => {
    for k in 0..starts.count { extra[k] = @find_far(starts.homes[k], is_insert) }
  })
}

inline fn Table.find_far(edit self, home: u32, inserts: Bool) -> u32 {
  if @resumes.find(home) is some(place) {
    (steps, _) = @walk(home, @resumes.steps_at(place), inserts)
    @resumes.update(place, steps + u32(Int(inserts)))
    return steps
  }

  (steps, looks) = @walk(home, @steps_past_run(home, 0), inserts)
  if looks > 2 { @resumes.add(home, steps + u32(Int(inserts)), looks) }
  steps
}

// Goes on from a step to the first free slot. Returns its step, and how many slots were looked at.
inline fn Table.walk(edit self, home: u32, from: u32, inserts: Bool) -> (u32, Int) {
  var steps = from, slot = @quadratic_slot(home, steps), looks = 1
  while @is_taken(slot) {
    steps += 1
    slot = (slot +% steps) & @mask
    looks += 1

    // A jump costs several looks, and most runs are too short to repay it.
    if looks & 31 == 6 {
      steps = @steps_past_run(slot, steps)
      slot = @quadratic_slot(home, steps)
    }
  }

  if inserts {
    @take_slots(slot >> 6, bit_for(slot))
    @prefetch((slot +% steps +% 1) & @mask)  // This is where the home's next key will look.
  }

  (steps, looks)
}

inline fn Table.quadratic_slot(self, home: u32, steps: u32) -> u32 {
  (home +% u32.wrap(triangle(steps))) & @mask
}

// If a search has come to full words, returns its first step that's past the end of them.
inline fn Table.steps_past_run(edit self, slot: u32, steps: u32) -> u32 {
  if @taken[slot >> 6] != all_taken { return steps }
  end = u32(64 * @open_word(Int(slot >> 6)))
  first_triangle_reaching(triangle(steps) + u64((end -% slot) & @mask))
}

// 1 + 2 + … + n, which is how far quadratic probing has gone after n steps.
inline fn triangle(n: u32) -> u64 { u64(n) * (u64(n) + 1) / 2 }

// Returns the least n whose triangle is at least this distance. The root is within about a half of
// that, which leaves ample room for rounding.
inline fn first_triangle_reaching(distance: u64) -> u32 {
  root = u32((2.0 * F64(Int(distance))).sqrt().to_int() else panic("it's the root of an Int"))
  root + u32(Int(triangle(root) < distance))
}
