// Double hashing. Whether a probe finds its slot taken can't be predicted, so a batch is searched
// in rounds that don't branch on it: each round moves every unfinished search one step on.
//
// The rounds see the table as it was before the batch. Slots are never freed, so a key that then
// finds its slot taken by an earlier one in the batch just carries on from there.
part of tables

pub const step_factor: u64 = 0xd6e8_feb8_6659_fd93

simd fn fill_steps(batch: Batch, bits: SlotBits, edit steps: PerKey) {
  for at in 0..batch_size by 16 {
    var row = [u64(0); 16]
    for k in 0..16 { row[k] = (batch.keys[at + k] *% step_factor) >> (64 - bits) }
    for k in 0..16 { steps[at + k] = u32(row[k]) | 1 }  // An odd step reaches every slot.
  }
}

simd fn Table.search_double(
  edit self,
  starts: Starts,
  later: PerKey,
  inserts: Bool,
  edit extra: PerKey,
) {
  var slots = [u32(0); batch_size], moved = [u64(0); batch_size / 64]
  for k in 0..batch_size { (slots[k], extra[k]) = (starts.homes[k], 0) }

  // While many searches are unfinished, it's quickest to try them all, with vectors.
  while @step_all(starts.steps, edit slots, edit extra, edit moved) >= batch_size / 4 {}
  @finish(starts.steps, moved, edit slots, edit extra)
  if not inserts { return }
  for k in 0..starts.count {
    @taken.prefetch(Int(later[k]))
    slot = slots[k]
    if @taken[slot >> 6] & bit_for(slot) == 0 {
      @take_slots(slot >> 6, bit_for(slot))
    } else {
      extra[k] += @insert_further(slot, starts.steps[k])
    }
  }
}

// A bit for each search in a batch.
type Moved = [u64; batch_size / 64]

// Moves each search that's at a taken slot one step on, and returns how many those were.
inline fn Table.step_all(
  self,
  steps: PerKey,
  edit slots: PerKey,
  edit extra: PerKey,
  edit moved: Moved,
) -> Int {
  var count = 0
  for group in 0..batch_size / 64 {
    var in_group: u64 = 0
    for quarter in 0..4 {
      at = 64 * group + 16 * quarter
      var words = [u64(0); 16], is_full = [u32(0); 16]
      for k in 0..16 { words[k] = @taken[slots[at + k] >> 6] }
      for k in 0..16 { is_full[k] = u32((words[k] >> Int(slots[at + k] & 63)) & 1) }
      for k in 0..16 {
        step = if is_full[k] != 0 { steps[at + k] } else { 0 }
        slots[at + k] = (slots[at + k] +% step) & @mask
        extra[at + k] += is_full[k]
      }

      in_group |= u64(masks.bitmask_x16(k => is_full[k] != 0)) << (16 * quarter)
    }

    moved[group] = in_group
    count += in_group.count_ones()
  }

  count
}

// Takes the searches that just moved to their free slots, in rounds of just those that are left.
inline fn Table.finish(self, steps: PerKey, moved: Moved, edit slots: PerKey, edit extra: PerKey) {
  var pending = [u8(0); batch_size], pending_count = 0
  for group, in_group in moved {
    var rest = in_group
    while rest != 0 {
      k = 64 * group + rest.trailing_zeros()
      @prefetch(slots[k])
      pending[pending_count] = u8(k)
      pending_count += 1
      rest &= rest - 1
    }
  }

  while pending_count > 0 {
    var still_pending = 0
    for index in 0..pending_count {
      k = pending[index]
      is_full = u32(Int(@is_taken(slots[k])))
      slots[k] = (slots[k] +% (steps[k] & (u32(0) -% is_full))) & @mask
      extra[k] += is_full
      @prefetch(slots[k])
      pending[still_pending] = k
      still_pending += Int(is_full)
    }

    pending_count = still_pending
  }
}

// Goes from a taken slot to the next free one and takes that. Returns the number of steps.
inline fn Table.insert_further(edit self, from: u32, step: u32) -> u32 {
  var slot = (from +% step) & @mask, steps: u32 = 1
  while @is_taken(slot) {
    slot = (slot +% step) & @mask
    steps += 1
  }

  @take_slots(slot >> 6, bit_for(slot))
  steps
}
