import ./hashes { Hash, SlotBits }
import ./tables { Combination }

const two = Limit { hit_mean: 2, miss_mean: 2, worst: none }

// The totals are for a thousand lookups.
fn trial_of(hash: Hash, bits: SlotBits, hits: Size, misses: Size) -> Trial {
  Trial {
    combination: Combination { hash, probing: :linear, bits },
    hits: Probes { lookups: 1000, total: hits, worst: 5 },
    misses: Probes { lookups: 1000, total: misses, worst: 9 },
  }
}

test "the limit can be reached, but one probe more breaks it" {
  at_limit = trial_of(:murmur, 11, 2000, 2000)
  expect two.allows(at_limit)
  expect not two.allows(trial_of(:murmur, 11, 2001, 1000))
  expect not two.allows(trial_of(:murmur, 11, 1000, 2001))
  expect Limit { ..two, worst: 9 }.allows(at_limit)
  expect not Limit { ..two, worst: 8 }.allows(at_limit)
}

test "work or memory can come first" {
  all = [
    trial_of(:low_bits, 11, 9000, 9000),
    trial_of(:shift(4), 13, 1000, 1000),
    trial_of(:shift(4), 12, 1900, 1900),
    trial_of(:murmur, 11, 1500, 1500),
  ]
  expect recommend(all, two, :work) == all[2]
  expect recommend(all, two, :memory) == all[3]
  expect cheapest_failure(all, two, :work) == all[0]
  expect cheapest_failure(all[1..], two, :work) is none
}

test "a tie goes to fewer probes, and then to the first" {
  all = [
    trial_of(:xor_shift(16), 11, 1900, 1500),
    trial_of(:xor_shift(32), 11, 1200, 1600),
    trial_of(:add_rotate(7), 11, 1200, 1600),
  ]
  expect recommend(all, two, each(Saving.all)) == all[1]
}

test "when none passes, the nearest is over by the smallest factor" {
  all = [trial_of(:low_bits, 11, 1000, 3000), trial_of(:murmur, 11, 2500, 2500)]
  expect recommend(all, two, :work) is none and recommend([], two, :work) is none
  expect nearest(all, two) == all[1]
  expect nearest(all, Limit { ..two, miss_mean: 2.9 }) == all[0]
}
