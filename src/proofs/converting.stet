// Why a table that has been shrunk, or given another probing order, is that combination's own.
part of tables

// Whether each taken slot of a large table becomes its own slot of a small one, which has no
// others.
spec fn shrinks_cleanly(was: [u64], now: [u64], large: SlotBits, small: SlotBits) -> Bool {
  (every slot in 0..1 << large { not is_set(was, slot) or is_set(now, wrapped(slot, small)) })
    and (every small_slot in 0..1 << small {
      if is_set(now, small_slot) {
        any slot in 0..1 << large { is_set(was, slot) and wrapped(slot, small) == small_slot }
      }
    })
    and every slot in 0..1 << large {
      every other in 0..slot {
        if is_set(was, slot) and is_set(was, other) {
          wrapped(slot, small) != wrapped(other, small)
        }
      }
    }
}

proof fn words_wrap_as_slots_do(was: [u64], now: [u64], large: SlotBits, small: SlotBits) {
  require 6 <= small < large, was.size == word_count(large), now.size == word_count(small)
  require is_shrunk(was, was.size, now.size, now)
  require every at in 0..was.size { is_apart(was, at, now.size) }
  claim shrinks_cleanly(was, now, large, small)

  words = now.size
  prove every slot in 0..1 << large {
    wrapped(slot, small) / 64 == slot / 64 % words and wrapped(slot, small) % 64 == slot % 64
  }

  // No taken slot is lost, and below, none is made up.
  prove every slot in 0..1 << large {
    if is_set(was, slot) { is_set(now, wrapped(slot, small)) }
  }

  prove every small_slot in 0..1 << small {
    if is_set(now, small_slot) {
      any slot in 0..1 << large { is_set(was, slot) and wrapped(slot, small) == small_slot }
    }
  }
}

proof fn converted_table_is_plain(
  large: Combination,
  small: Combination,
  stored: [WholeKey],
  was: [u64],
  now: [u64],
) {
  require small.hash == large.hash, small.bits <= large.bits
  require if small.bits == large.bits {
    now == was
  } else {
    small.hash.keeps_low_bits() and shrinks_cleanly(was, now, large.bits, small.bits)
  }

  require small == large
    or small.probing == large.probing and small.probing is not :double
    or are_all_at_home(large, stored)
  require model.mirrors(was, model.table_of(large, stored, stored.size), large.bits)
  claim model.mirrors(now, model.table_of(small, stored, stored.size), small.bits)
  claim take_same_probes(small, large, stored)

  prove every at in 0..stored.size { is_path_wrapped(large, small, stored, at) } by {
    path_wraps(large, small, stored, at)
  }

  keys_go_in_alike(large, small, stored, stored.size)
  prove every at in 0..stored.size {
    model.probes(small, stored, stored[at]) == model.probes(large, stored, stored[at])
  } by {
    model.hit_retraces_insert(small, stored, at)
  }
}

// Whether a key looks at the same slots in both tables, but for wrapping, as far as it has to go.
spec fn is_path_wrapped(
  large: Combination,
  small: Combination,
  stored: [WholeKey],
  at: Int,
) -> Bool {
  0 <= at < stored.size and every step in 0..model.insert_steps(large, stored, at) + 1 {
    model.path_of(small, stored[at]).slot(step)
      == wrapped(model.path_of(large, stored[at]).slot(step), small.bits)
  }
}

proof fn path_wraps(large: Combination, small: Combination, stored: [WholeKey], at: Int) {
  require 0 <= at < stored.size, small.hash == large.hash
  require small.bits == large.bits or small.bits < large.bits and small.hash.keeps_low_bits()
  require small == large
    or small.probing == large.probing and small.probing is not :double
    or model.probes(large, stored, stored[at]) == 1
  claim is_path_wrapped(large, small, stored, at)

  (path, small_path) = (model.path_of(large, stored[at]), model.path_of(small, stored[at]))
  model.hit_retraces_insert(large, stored, at)
  if small.bits < large.bits {
    hashes.low_bits_are_kept(large.hash, stored[at].number, large.bits, small.bits)
  }

  prove every step in 0..model.insert_steps(large, stored, at) + 1 {
    small_path.slot(step) == wrapped(path.slot(step), small.bits)
  } by {
    paths.wrapping_twice(path.home, path.offset(step), small.bits)
    paths.wrapping_to_fewer_bits(path.home + path.offset(step), large.bits, small.bits)
  }
}

spec fn stay_apart(contents: model.Contents, large: SlotBits, small: SlotBits) -> Bool {
  every slot in 0..1 << large {
    every other in 0..1 << large {
      if contents.has(slot)
          and contents.has(other)
          and wrapped(slot, small) == wrapped(other, small) {
        slot == other
      }
    }
  }
}

// Whether the small table has what the large one has so far, in the slots that will end up full.
spec fn are_alike(large: Combination, small: Combination, stored: [WholeKey], count: Int) -> Bool {
  full = model.table_of(large, stored, stored.size)
  (in_large, in_small) =
    (model.table_of(large, stored, count), model.table_of(small, stored, count))
  (every slot in 0..1 << large.bits {
    if full.has(slot) {
      in_small.get(wrapped(slot, small.bits)) == in_large.get(slot)
    }
  })
    and every small_slot in 0..1 << small.bits {
      if in_small.has(small_slot) {
        any slot in 0..1 << large.bits {
          full.has(slot) and wrapped(slot, small.bits) == small_slot
        }
      }
    }
}

proof fn keys_go_in_alike(large: Combination, small: Combination, stored: [WholeKey], count: Int) {
  spec full = model.table_of(large, stored, stored.size)

  require 0 <= count <= stored.size, stay_apart(full, large.bits, small.bits)
  require every at in 0..stored.size { is_path_wrapped(large, small, stored, at) }

  claim are_alike(large, small, stored, count)
  claim every at in 0..count {
    model.insert_steps(small, stored, at) == model.insert_steps(large, stored, at)
  }

  decreases count

  if count > 0 {
    keys_go_in_alike(large, small, stored, count - 1)
    key_goes_in_alike(large, small, stored, count - 1)
  }
}

proof fn key_goes_in_alike(large: Combination, small: Combination, stored: [WholeKey], at: Int) {
  spec full = model.table_of(large, stored, stored.size)

  require 0 <= at < stored.size, stay_apart(full, large.bits, small.bits)
  require is_path_wrapped(large, small, stored, at), are_alike(large, small, stored, at)

  claim are_alike(large, small, stored, at + 1)
  claim model.insert_steps(small, stored, at) == model.insert_steps(large, stored, at)

  (key, steps) = (stored[at], model.insert_steps(large, stored, at))
  (path, small_path) = (model.path_of(large, key), model.path_of(small, key))
  (in_large, in_small) = (model.table_of(large, stored, at), model.table_of(small, stored, at))
  model.last_step_ends(in_large, path, key, 0)
  model.keys_stay_put(large, stored, at, stored.size)
  model.keys_stay_put(large, stored, at + 1, stored.size)
  prove model.table_of(large, stored, at + 1).has(path.slot(steps))

  model.last_step_is(steps, in_small, small_path, key, 0)
}
