// Double hashing. Whether a probe finds its slot taken can't be predicted, so a batch is searched
// in rounds that don't branch on it: each round moves every unfinished search one step on.
//
// The rounds see the table as it was before the batch. Slots are never freed, so a key that then
// finds its slot taken by an earlier one in the batch just carries on from there.
//
// Texts that fold to one number all take the same path, which rounds would walk again for each. So
// once searches get far, each one starts where the last on its path stopped.
part of tables

pub const step_factor: u64 = 0xd6e8_feb8_6659_fd93

simd fn fill_steps(batch: Batch, bits: SlotBits, edit steps: PerKey) {
  claim every k in 0..batch_size { steps[k] == model.step_of(batch.keys[k], bits) }

  for at in 0..batch_size by 16 {
    var row = [u64(0); 16]
    for k in 0..16 { row[k] = (batch.keys[at + k] *% step_factor) >> (64 - bits) }
    for k in 0..16 { steps[at + k] = u32(row[k]) | 1 }  // An odd step reaches every slot.
  }
}

// A batch's searches are far if they take more steps than this on average. A good hash takes 7 in a
// table that's 7/8 full.
const far_mean_steps = 16

fn Table.search_double(
  edit self,
  starts: Starts,
  later: PerKey,
  inserts: Bool,
  edit extra: PerKey,
) {
  proved require @is_ready(starts, 0, inserts) and @combination.probing is :double
  claim @has_searched(starts, inserts, extra)

  if @double_uses_stops {
    @search_from_stops(starts, inserts, edit extra)
  } else {
    @search_in_rounds(starts, later, inserts, edit extra)
    @double_uses_stops =
      extra[..starts.count].sum(steps => Int(steps)) > far_mean_steps * batch_size
  }
}

// For a home and a step size, how many steps the last long search took.
type Stops = Map<(u32, u32), u32>

const steps_worth_remembering = 128

spec fn are_stops_right(stops: Stops, taken: [u64], bits: SlotBits) -> Bool {
  every start, steps in stops {
    Path { probing: :double, bits, home: start.0, step: start.1 }.is_full_before(steps, taken)
  }
}

fn Table.search_from_stops(edit self, starts: Starts, inserts: Bool, edit extra: PerKey) {
  proved require @is_ready(starts, 0, inserts) and @combination.probing is :double
  claim @has_searched(starts, inserts, extra)

  for k in 0..starts.count {
    invariant @is_ready(starts, k, inserts) and starts.are_counted(k, extra)

    spec was = @taken
    extra[k] = @find_from_stop(starts.homes[k], starts.steps[k], inserts)
    proof next_search(starts, k, extra[k], was, @taken)
  }
}

inline fn Table.find_from_stop(edit self, home: u32, step: u32, inserts: Bool) -> u32 {
  spec path = Path { probing: :double, bits: (old self).combination.bits, home, step }
  claim path.is_search(result, inserts, old @taken, @taken)

  passed = @stops.get((home, step)) else 0
  from = u32.wrap(u64(home) + u64(passed) * u64(step)) & @mask
  proof paths.mask_wraps(home + path.offset(passed), @combination.bits)
  steps = @search_from(proof_only(path), from, passed, step, inserts)
  if steps > steps_worth_remembering { @stops[(home, step)] = steps }
  steps
}

simd fn Table.search_in_rounds(
  edit self,
  starts: Starts,
  later: PerKey,
  inserts: Bool,
  edit extra: PerKey,
) {
  proved require @is_ready(starts, 0, inserts) and @combination.probing is :double
  claim @has_searched(starts, inserts, extra)

  var slots = [u32(0); batch_size]
  @find_free_slots(starts, edit slots, edit extra)
  if not inserts {
    proof misses_are_done(self, starts, slots, extra, starts.count)
    return
  }

  spec first_taken = @taken
  for k in 0..starts.count {
    invariant @is_ready(starts, k, true) and starts.are_counted(k, extra)
    invariant only_grows(first_taken, @taken)

    @taken.prefetch(Int(later[k]))
    spec was = @taken
    spec path = double_path(starts, k, @combination.bits)
    extra[k] = @search_from(proof_only(path), slots[k], extra[k], starts.steps[k], true)
    proof bitsets.taking_sets_one_bit(path.slot(extra[k]), true, was, @taken)
    proof next_search(starts, k, extra[k], was, @taken)
  }
}

// Takes each search to the first slot that's free as the table stands.
inline fn Table.find_free_slots(self, starts: Starts, edit slots: PerKey, edit extra: PerKey) {
  proved require starts.fit(@combination.bits)
  claim @are_under_way(starts, slots, extra) and every slot in slots { not is_set(@taken, slot) }

  var moved = [u64(0); batch_size / 64]
  for k in 0..batch_size { (slots[k], extra[k]) = (starts.homes[k], 0) }

  // While many searches are unfinished, it's quickest to try them all, with vectors.
  while @step_all(starts, edit slots, edit extra, edit moved) >= batch_size / 4 {}
  @finish(starts, moved, edit slots, edit extra)
}

// A bit for each search in a batch.
type Moved = [u64; batch_size / 64]

// Moves each search that's at a taken slot one step on, and returns how many those were.
inline fn Table.step_all(
  self,
  starts: Starts,
  edit slots: PerKey,
  edit extra: PerKey,
  edit moved: Moved,
) -> Int {
  proved require @are_under_way(starts, slots, extra)
  claim @are_under_way(starts, slots, extra)
  claim every k in 0..batch_size { is_set(moved, k) or not is_set(@taken, slots[k]) }

  var count = 0
  for group in 0..batch_size / 64 {
    var in_group: u64 = 0
    for quarter in 0..4 {
      invariant every k in 0..64 * group { is_set(moved, k) or not is_set(@taken, slots[k]) }
      invariant every k in 64 * group..64 * group + 16 * quarter {
        has_bit(in_group, k - 64 * group) or not is_set(@taken, slots[k])
      }

      in_quarter = @step_sixteen(starts, 64 * group + 16 * quarter, edit slots, edit extra)
      in_group |= in_quarter << (16 * quarter)
    }

    moved[group] = in_group
    count += in_group.count_ones()
  }

  count
}

// Does that for the searches from `at` on, and returns a bit for each that moved.
inline fn Table.step_sixteen(
  self,
  starts: Starts,
  at: Int,
  edit slots: PerKey,
  edit extra: PerKey,
) -> u64 {
  proved require 0 <= at <= batch_size - 16 and @are_under_way(starts, slots, extra)
  claim @are_under_way(starts, slots, extra) and result < 1 << 16
  claim every k in 0..batch_size {
    if at <= k < at + 16 {
      has_bit(result, k - at) or not is_set(@taken, slots[k])
    } else {
      slots[k] == (old slots)[k]
    }
  }

  var words = [u64(0); 16], is_full = [u32(0); 16]
  for k in 0..16 {
    invariant every done in 0..k { @taken.get(slots[at + done] >> 6) == words[done] }

    words[k] = @taken[slots[at + k] >> 6]
  }

  for k in 0..16 { is_full[k] = u32((words[k] >> Int(slots[at + k] & 63)) & 1) }

  for k in 0..16 {
    spec from = slots[at + k]
    spec steps = extra[at + k]
    step = if is_full[k] != 0 { starts.steps[at + k] } else { 0 }
    slots[at + k] = @moved(slots[at + k], step)
    extra[at + k] += is_full[k]
    proof round_goes_on(self, starts, at + k, from, slots[at + k], steps, extra[at + k])
  }

  u64(masks.bitmask_x16(k => is_full[k] != 0))
}

// Takes the searches that just moved to their free slots, in rounds of just those that are left.
inline fn Table.finish(self, starts: Starts, moved: Moved, edit slots: PerKey, edit extra: PerKey) {
  proved require @are_under_way(starts, slots, extra)
  proved require every k in 0..batch_size { is_set(moved, k) or not is_set(@taken, slots[k]) }
  claim @are_under_way(starts, slots, extra) and every slot in slots { not is_set(@taken, slot) }

  var pending = [u8(0); batch_size]
  var pending_count = @list_moved(moved, slots, edit pending)
  while pending_count > 0 {
    // A search only leaves the list once it's at a free slot.
    invariant every k in 0..batch_size {
      is_listed(pending, 0, pending_count, k) or not is_set(@taken, slots[k])
    }

    var still_pending = 0
    for index in 0..pending_count {
      invariant 0 <= still_pending <= index and @are_under_way(starts, slots, extra)
      invariant every k in 0..batch_size {
        is_listed(pending, 0, still_pending, k)
          or is_listed(pending, index, pending_count, k)
          or not is_set(@taken, slots[k])
      }

      k = pending[index]
      spec from = slots[k]
      spec steps = extra[k]
      prove from < 1 << @combination.bits
      is_full = u32(Int(@is_taken(slots[k])))
      slots[k] = @moved(slots[k], starts.steps[k] & (u32(0) -% is_full))
      extra[k] += is_full
      proof round_goes_on(self, starts, k, from, slots[k], steps, extra[k])
      @prefetch(slots[k])
      pending[still_pending] = k
      still_pending += Int(is_full)
    }

    pending_count = still_pending
  }
}

// Lists the searches that moved and prefetches their slots. Returns how many they are.
inline fn Table.list_moved(
  self,
  moved: Moved,
  slots: PerKey,
  edit pending: [u8; batch_size],
) -> Int {
  claim every k in 0..batch_size {
    if is_set(moved, k) { is_listed(pending, 0, result, k) }
  }

  var count = 0
  for group, in_group in moved {
    var rest = in_group
    while rest != 0 {
      invariant count >= 0 and every k in 0..64 * group + 64 {
        if is_set(moved, k) {
          is_listed(pending, 0, count, k) or has_bit(rest, k - 64 * group)
        }
      }

      k = 64 * group + rest.trailing_zeros()
      @prefetch(slots[k])
      pending[count] = u8(k)
      count += 1
      rest &= rest - 1
    }
  }

  count
}

// Goes on from a slot to the first that's free. Returns the search's steps in all.
inline fn Table.search_from(
  edit self,
  path: ProofOnly<Path>,
  from: u32,
  steps_so_far: u32,
  step: u32,
  inserts: Bool,
) -> u32 {
  proved require path.probing is :double and path.bits == @combination.bits and path.step == step
  proved require from == path.slot(steps_so_far) and path.is_full_before(steps_so_far, @taken)
  claim path.is_search(result, inserts, old @taken, @taken)

  var slot = from, steps = steps_so_far
  while @is_taken(slot) {
    invariant slot == path.slot(steps) and path.is_full_before(steps, @taken)

    proof paths.next_slot(path, steps)
    slot = @moved(slot, step)
    steps += 1
  }

  if inserts { @take_slot(slot) }
  steps
}
