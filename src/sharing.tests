test "the groups are those that counting each number gives" (
  some_keys: List<u8>,
  others: List<u8>,
) {
  (keys, misses) = (some_keys.map(key => u64(key % 16)), others.map(miss => u64(miss % 16)))
  found = Sharing.of(KeyList.of(keys), KeyList.of(misses))
  counted = Set.of(keys).into_list().sorted().map(number => Group {
    number,
    keys: keys.count(key => key == number),
    misses: misses.count(miss => miss == number),
  })

  expect found.number_count == counted.size
  expect found.groups == counted.filter(group => group.keys > 1 or group.misses > 0)
  expect (largest(found.groups)?.keys else 1) == (counted.map(group => group.keys).max() else 1)
}
