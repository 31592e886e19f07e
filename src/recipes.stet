// A combination as C, to paste into the programmer's own table. test/recipes.py compiles these, and
// checks that they take the probes that were reported.
import ./folds { Folding, fnv_factor, fnv_start, fx_factor }
import ./hashes { Hash, SlotBits, golden_ratio, murmur_first, murmur_second, rustc_factor }
import ./tables { Combination, step_factor }

// What the statements take.
pub fn c_inputs(combination: Combination) -> Str {
  if combination.folding is none {
    "a uint64_t key"
  } else {
    "const unsigned char *text and size_t length"
  }
}

// Returns statements that leave `slot` at the key or at an empty slot.
pub fn c_lines(combination: Combination) -> List<Text> {
  bits = combination.bits
  var lines = List<Text>()
  if combination.folding is some(folding) {
    if folding.ignore_case {
      lines.push("/* This reads A to Z (65 to 90) as a to z, and so must holds_another_key. */")
    }

    lines.append(fold_lines(folding))
  }

  lines.append(home_lines(combination.hash, bits))
  step = match combination.probing {
    :linear => "1"
    :quadratic => {
      lines.push("uint64_t step = 1;")
      "step++"
    }
    :double => {
      lines.push("uint64_t step = ((key * {literal(step_factor)}) >> {64 - bits}) | 1;")
      "step"
    }
  }

  lines.push("while (holds_another_key(slot)) slot = (slot + {step}) & {mask_of(bits)};")
  lines
}

// These read a byte at a time, so that they stay inside the text, in either byte order.
fn fold_lines(folding: Folding) -> List<Text> {
  match folding.fold {
    :first_8 => [
      "uint64_t key = 0;",
      "for (size_t i = 0; i < 8 && i < length; i++) key |= (uint64_t){byte_at("i", folding)} << (8 * i);",
    ]
    :last_8 => [
      "uint64_t key = 0;",
      "for (size_t i = 0; i < 8 && i < length; i++) key = (key << 8) | {byte_at("length - 1 - i", folding)};",
    ]
    :fx => [
      "uint64_t key = 0;",
      `for (size_t at = 0; at < length; at += 8) {`,
      "  uint64_t word = 0;",
      "  for (size_t i = 0; i < 8 && at + i < length; i++) word |= (uint64_t){byte_at("at + i", folding)} << (8 * i);",
      "  key = (((key << 5) | (key >> 59)) ^ word) * {literal(fx_factor)};",
      `}`,
    ]
    :times_31 => [
      "uint64_t key = 0;",
      "for (size_t i = 0; i < length; i++) key = key * 31 + {byte_at("i", folding)};",
    ]
    :fnv_1a => [
      "uint64_t key = {literal(fnv_start)};",
      "for (size_t i = 0; i < length; i++) key = (key ^ {byte_at("i", folding)}) * {literal(fnv_factor)};",
    ]
  }
}

// C's tolower won't do, since some locales have it change other bytes.
fn byte_at(index: Str, folding: Folding) -> Text {
  byte = "text[{index}]"
  if folding.ignore_case { "({byte} + 32u * ({byte} - 65u < 26))" } else { byte }
}

fn home_lines(hash: Hash, bits: SlotBits) -> List<Text> {
  (low, top, golden) = ("& {mask_of(bits)}", ">> {64 - bits}", literal(golden_ratio))
  match hash {
    :low_bits => ["uint64_t slot = key {low};"]
    :shift(distance) => ["uint64_t slot = (key >> {distance}) {low};"]
    :xor_shift(distance) => ["uint64_t slot = (key ^ (key >> {distance})) {low};"]
    :add_rotate(distance) => ["uint64_t slot = (key + {rotated_right("key", distance)}) {low};"]
    :multiply_low => ["uint64_t slot = (key * {golden}) {low};"]
    :multiply_top => ["uint64_t slot = (key * {golden}) {top};"]
    :multiply_rotate => [
      "uint64_t hash = key * {literal(rustc_factor)};",
      "uint64_t slot = {rotated_right("hash", 64 - 26)} {low};",
    ]
    :multiply_fold => [
      "unsigned __int128 product = (unsigned __int128)key * {golden};",
      "uint64_t slot = (uint64_t)(product ^ (product >> 64)) {low};",
    ]
    :xor_multiply => ["uint64_t slot = ((key ^ (key >> 32)) * {golden}) {top};"]
    :murmur => [
      "uint64_t hash = (key ^ (key >> 33)) * {literal(murmur_first)};",
      "hash = (hash ^ (hash >> 33)) * {literal(murmur_second)};",
      "uint64_t slot = (hash ^ (hash >> 33)) {low};",
    ]
  }
}

fn rotated_right(name: Str, distance: Int) -> Text {
  "(({name} >> {distance}) | ({name} << {64 - distance}))"
}

fn mask_of(bits: SlotBits) -> Text { literal((u64(1) << bits) - 1) }

fn literal(number: u64) -> Text { "0x{number.hex(1)}u" }
