test "bits are named in ranges" {
  expect bit_ranges(0) == "none"
  expect bit_ranges(0xf_f008) == "3, 12-19"
  expect bit_ranges(u64.max_value()) == "0-63"
  expect bit_ranges(0x8000_0000_0000_0001) == "0, 63"
}

test "the picture lines up the keys' bits with those that each hash uses" {
  keys = List.filled_by(64, index => u64(0x1_0000 + 16 * index))
  expect input_bits([:low_bits, :shift(4)], 7, keys, Pattern.of(keys)).contains("""
    bit        63            48 47            32 31            16 15             0
    your keys  0000000000000000 0000000000000000 0000000000000001 000000xxxxxx0000  weak, yet varying
    low-bits   ................ ................ ................ .........#######  7-9
    shift-4    ................ ................ ................ .....#######....  none
    """)
}
