fn keys_of(keys: [u64]) -> Keys { Keys.of(KeyList.of(keys)) }

fn made_up_for(keys: [u64]) -> Misses { made_up_with_odd(keys, []) }

fn made_up_with_odd(keys: [u64], odd: [u64]) -> Misses {
  regular = KeyList.of(keys)
  made_up(keys_of(odd + keys), regular, Pattern.of(regular))
}

fn given_for(stored: [u64], wanted: [u64]) -> Misses { given(keys_of(stored), keys_of(wanted)) }

test "given misses leave out repeats and stored keys" {
  misses = given_for([1, 2, 3], [9, 2, 9, 4, 9])
  expect misses.list.unpacked() == [9, 4] and misses.source == :given(2, 1)
}

test "the misses are the keys that aren't stored, in order" (
  first: u64,
  stored: List<i8>,
  wanted: List<i8>,
) {
  keys = [first] + stored.map(key => first +% u64.wrap(key))
  asked = wanted.map(key => first +% u64.wrap(key))
  expect given_for(keys, asked).list.unpacked()
    == Set.of(asked).into_list().filter(key => not keys.has(key))
}

test "stored keys are found among many misses" {
  evens = List.filled_by(40_000, index => u64(2 * index))
  thirds = List.filled_by(30_000, index => u64(3 * index))
  expect given_for(evens, thirds).list.unpacked()
    == thirds.filter(key => key % 2 == 1 or key >= 80_000)
}

test "half of the made-up misses continue the keys' pattern" {
  misses = made_up_for([64, 128, 256])
  expect misses.source == :made_up(10_000) and misses.list.count() == 20_000
  expect Set.of(misses.list.unpacked()[..10_000]) == Set.of<u64>([320, 384, 512])
  expect Set.of(misses.list.unpacked()[10_000..]).size == 10_000
  expect made_up_for([7]).list.unpacked()[0] == 8
}

test "a pattern that wraps around onto itself leaves only random misses" {
  misses = made_up_for([0, u64(1) << 63])
  expect misses.source == :made_up(0) and misses.list.count() == 10_000
}

test "a made-up miss is never a stored key, even one that would have been drawn" {
  drawn = made_up_for([1, 2, 3]).list.unpacked()[10_000..]
  keys = drawn[..50] + [1, 2, 3]
  made = made_up_for(keys)
  misses = made.list.unpacked()
  expect not Set.of(misses).has_any(Set.of(keys))
  expect made.source == :made_up(misses.size - 10_000)
}

// The four ends of the range leave no room to continue the pattern.
test "there are misses even if the keys have every random one that's drawn" {
  drawn = made_up_for([1, 2, 3]).list.unpacked()[10_000..]
  ends: List<u64> = [0, (u64(1) << 63) - 1, u64(1) << 63, u64.max_value()]
  misses = made_up_for(ends + drawn)
  expect misses.source == :made_up(0) and misses.list.count() == 10_000
}

test "an odd key is never a miss, even one that would have been drawn" {
  aligned = List.filled_by(200, index => u64(4096 * index))
  drawn = made_up_for(aligned).list.unpacked()
  odd = drawn[10_000]
  misses = made_up_with_odd(aligned, [odd]).list.unpacked()
  expect misses.size == 20_000 and not misses.has(odd)
  expect misses[..19_999] == drawn.filter(key => key != odd)
}
