// A combination as C, to paste into the programmer's own table. test/recipes.py compiles these, and
// checks that they take the probes that were reported.
import ./hashes { Hash, SlotBits, golden_ratio, murmur_first, murmur_second, rustc_factor }
import ./tables { Combination, step_factor }

// Returns statements that take a uint64_t `key`, and leave `slot` at that key or at an empty slot.
pub fn c_lines(combination: Combination) -> List<Text> {
  bits = combination.bits
  var lines = home_lines(combination.hash, bits)
  step = match combination.probing {
    :linear => "1"
    :quadratic => {
      lines.push("uint64_t step = 1;")
      "step++"
    }
    :double => {
      lines.push("uint64_t step = ((key * {literal(step_factor)}) >> {64 - bits}) | 1;")
      "step"
    }
  }

  lines.push("while (holds_another_key(slot)) slot = (slot + {step}) & {mask_of(bits)};")
  lines
}

fn home_lines(hash: Hash, bits: SlotBits) -> List<Text> {
  (low, top, golden) = ("& {mask_of(bits)}", ">> {64 - bits}", literal(golden_ratio))
  match hash {
    :low_bits => ["uint64_t slot = key {low};"]
    :shift(distance) => ["uint64_t slot = (key >> {distance}) {low};"]
    :xor_shift(distance) => ["uint64_t slot = (key ^ (key >> {distance})) {low};"]
    :add_rotate(distance) => ["uint64_t slot = (key + {rotated_right("key", distance)}) {low};"]
    :multiply_low => ["uint64_t slot = (key * {golden}) {low};"]
    :multiply_top => ["uint64_t slot = (key * {golden}) {top};"]
    :multiply_rotate => [
      "uint64_t hash = key * {literal(rustc_factor)};",
      "uint64_t slot = {rotated_right("hash", 64 - 26)} {low};",
    ]
    :multiply_fold => [
      "unsigned __int128 product = (unsigned __int128)key * {golden};",
      "uint64_t slot = (uint64_t)(product ^ (product >> 64)) {low};",
    ]
    :xor_multiply => ["uint64_t slot = ((key ^ (key >> 32)) * {golden}) {top};"]
    :murmur => [
      "uint64_t hash = (key ^ (key >> 33)) * {literal(murmur_first)};",
      "hash = (hash ^ (hash >> 33)) * {literal(murmur_second)};",
      "uint64_t slot = (hash ^ (hash >> 33)) {low};",
    ]
  }
}

fn rotated_right(name: Str, distance: Int) -> Text {
  "(({name} >> {distance}) | ({name} << {64 - distance}))"
}

fn mask_of(bits: SlotBits) -> Text { literal((u64(1) << bits) - 1) }

fn literal(number: u64) -> Text { "0x{number.hex(1)}u" }

test "a combination as C" {
  expect c_lines(Combination { hash: :shift(6), probing: :quadratic, bits: 12 }) == [
    "uint64_t slot = (key >> 6) & 0xfffu;",
    "uint64_t step = 1;",
    "while (holds_another_key(slot)) slot = (slot + step++) & 0xfffu;",
  ]
}
