// Why the rounds of double hashing keep each search on its own path.
part of tables

spec fn double_path(starts: Starts, k: Int, bits: SlotBits) -> Path {
  require 0 <= k < batch_size

  Path { probing: :double, bits, home: starts.homes[k], step: starts.steps[k] }
}

// Whether search k has come to this slot in this many steps, and passed only taken ones.
spec fn is_under_way(
  starts: Starts,
  k: Int,
  slot: u32,
  steps: u32,
  bits: SlotBits,
  taken: [u64],
) -> Bool {
  opaque

  require 0 <= k < batch_size

  path = double_path(starts, k, bits)
  slot == path.slot(steps) and path.is_full_before(steps, taken)
}

spec fn Table.are_under_way(self, starts: Starts, slots: PerKey, extra: PerKey) -> Bool {
  every k in 0..batch_size {
    is_under_way(starts, k, slots[k], extra[k], @combination.bits, @taken)
  }
}

// A round moves a search one step on if its slot is taken, and otherwise leaves it.
spec fn Table.is_round(self, step: u32, from: u32, to: u32, steps_before: u32, steps: u32) -> Bool {
  if is_set(@taken, from) {
    to == wrapped(from + step, @combination.bits) and steps == steps_before + 1
  } else {
    to == from and steps == steps_before
  }
}

proof fn round_goes_on(
  table: Table,
  starts: Starts,
  k: Int,
  from: u32,
  to: u32,
  steps_before: u32,
  steps: u32,
) {
  require 0 <= k < batch_size, table.is_round(starts.steps[k], from, to, steps_before, steps)
  require is_under_way(starts, k, from, steps_before, table.combination.bits, table.taken)
  claim is_under_way(starts, k, to, steps, table.combination.bits, table.taken)

  paths.next_slot(double_path(starts, k, table.combination.bits), steps_before)
}

proof fn misses_are_done(table: Table, starts: Starts, slots: PerKey, extra: PerKey, count: Int) {
  require 0 <= count <= starts.count, table.combination.probing is :double
  require table.is_ready(starts, 0, false), table.are_under_way(starts, slots, extra)
  require every slot in slots { not is_set(table.taken, slot) }
  claim starts.are_counted(count, extra)
  decreases count

  if count > 0 {
    misses_are_done(table, starts, slots, extra, count - 1)
    k = count - 1
    next_search(starts, k, extra[k], table.taken, table.taken)
  }
}

spec fn is_listed(pending: [u8; batch_size], from: Int, to: Int, k: Int) -> Bool {
  any index in max(from, 0)..min(to, batch_size) { pending[index] == k }
}
