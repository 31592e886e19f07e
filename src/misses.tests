fn made_up_for(keys: [u64]) -> Misses { made_up(Keys.of(keys), Pattern.of(keys)) }

test "given misses leave out repeats and stored keys" {
  expect given(Keys.of([1, 2, 3]), Keys.of([9, 2, 9, 4, 9]))
    == Misses { list: [9, 4], source: :given(2, 1) }
}

test "half of the made-up misses continue the keys' pattern" {
  misses = made_up_for([64, 128, 256])
  expect misses.source == :made_up(10_000) and misses.list.size == 20_000
  expect Set.of(misses.list[..10_000]) == Set.of<u64>([320, 384, 512])
  expect Set.of(misses.list[10_000..]).size == 10_000
  expect made_up_for([7]).list[0] == 8
}

test "a pattern that wraps around onto itself leaves only random misses" {
  misses = made_up_for([0, u64(1) << 63])
  expect misses.source == :made_up(0) and misses.list.size == 10_000
}
