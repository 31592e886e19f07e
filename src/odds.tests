type KeyCount = Int where 1 <= it < 1024

// The exact chance of each count from 0 to `key_count`, when each key in turn may add one to it.
fn chances_of_counts(key_count: Size, chance_of_adding: fn(Int) -> F64) -> List<F64> {
  var chances = List.filled(key_count + 1, 0.0)
  chances[0] = 1.0
  for placed in 0..key_count {
    for count in reverse 0..=placed {
      moved = chances[count] * chance_of_adding(count)
      chances[count + 1] += moved
      chances[count] -= moved
    }
  }

  chances
}

// README.md says that the odds are estimated to within a tenth.
fn expect_ruled_out_just_if_rare(is_ruled_out: Bool, chance: F64) {
  expect if is_ruled_out { chance < 1.1e-13 } else { chance > 0.9e-13 }
}

fn check_every_home_count(key_count: Size, bits: SlotBits) {
  chances = chances_of_counts(key_count, homes => 1.0 - F64(homes) / F64(1 << bits))
  expect not is_too_full(1, 1, key_count, bits)
  var as_few = 0.0
  for home_count in 1..=key_count {
    as_few += chances[home_count]
    expect_ruled_out_just_if_rare(are_too_few_homes(home_count, key_count, bits), as_few)
  }
}

fn check_every_fullness(key_count: Size, bits: SlotBits, length: Int) {
  chances = chances_of_counts(key_count, _ => F64(length) / F64(1 << bits))
  var as_many = 0.0
  for count in reverse length..=key_count {
    as_many += chances[count]
    expect_ruled_out_just_if_rare(is_too_full(count, length, key_count, bits), as_many)
  }
}

test "chance is ruled out just if the exact odds are under 1 in 10^13" (
  key_count: KeyCount,
  wanted_bits: SlotBits,
  spare: u16,
) {
  for bits in [key_count.bit_width(), max(wanted_bits, key_count.bit_width())] {
    check_every_home_count(key_count, bits)
    check_every_fullness(key_count, bits, length: 1 + Int(spare) % key_count)
    check_every_fullness(key_count, bits, length: key_count - Int(spare) % key_count)
  }
}

test "the odds are as close for thousands of keys" {
  bits = each(13, 14, 20, 32)
  check_every_home_count(5000, bits)
  check_every_fullness(5000, bits, length: each(3, 2500))
}

// A random hash gives 2^31 keys 1,689,937,949 homes on average, give or take 15,329, and puts half
// of them in half of the slots, give or take 23,170. The limit is 7.35 times that far away.
test "the odds keep their precision in the largest table" {
  (key_count, homes, half) = (1 << 31, 1_689_937_949, 1 << 30)
  expect not are_too_few_homes(homes - 112_000, key_count, 32)
  expect are_too_few_homes(homes - 113_000, key_count, 32)
  expect not is_too_full(1, 1, key_count, 32)
  expect not is_too_full(half + 170_000, 1 << 31, key_count, 32)
  expect is_too_full(half + 171_000, 1 << 31, key_count, 32)
}
