test "bits are named in ranges" {
  expect bit_ranges(0) == "none"
  expect bit_ranges(0xf_f008) == "3, 12-19"
  expect bit_ranges(u64.max_value()) == "0-63"
  expect bit_ranges(0x8000_0000_0000_0001) == "0, 63"
}
