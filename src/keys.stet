// The programmer's keys: how one is written, and the set of them.
import ./bitsets { Positions }
import ./packed { KeyList, kept_in }
import ./sieves

// How a key without 0x is read.
pub type Radix = decimal | hex

pub table BadKey | message: LogLine {
  not_a_number   | "expected an integer, such as 4096, -7 or 0x7f00 (for hex without 0x, use --hex, and for text, --text)"
  not_hex        | "expected a hexadecimal integer, such as 7f00 or 0x7f00 (for text, use --text)"
  too_large      | "the key doesn't fit in 64 bits"
  lone_cr        | "a line has to end in LF or CR LF, and not in CR alone"
}

pub data WrittenKey { key: u64, notation: Notation }

// Returns the key on a line, or none if the line is blank or only a comment. A negative key is its
// two's complement, as it is when C passes an int64_t to a hash function.
pub fn parse_line(line: [u8], radix: Radix) -> WrittenKey? {
  (before, after) = line.cut('#')

  // What follows a CR looks like the next line, and may be a key.
  if after is some(comment) and comment.trim_end().has('\r') { fail BadKey.lone_cr }
  word = before.trim()
  if word.is_empty() { return none }
  after_sign = word.strip_prefix("-")
  unsigned = after_sign else word
  after_prefix = unsigned.strip_prefix("0x") else unsigned.strip_prefix("0X")
  notation = Notation { is_hex: after_prefix is not none, is_signed: after_sign is not none }
  magnitude = parse_magnitude(after_prefix else unsigned, notation.is_hex, radix)
  if not notation.is_signed { return WrittenKey { key: magnitude, notation } }
  if magnitude > u64(1) << 63 { fail BadKey.too_large }
  WrittenKey { key: u64(0) -% magnitude, notation }
}

fn parse_magnitude(digits: [u8], has_prefix: Bool, radix: Radix) -> u64 {
  base = if has_prefix or radix is :hex { 16 } else { 10 }
  if digits.parse_digits_u64(base) is some(key) { return key }
  if not digits.is_empty() and digits.all(digit => digit.to_digit(base) is not none) {
    fail BadKey.too_large
  }

  fail if radix is :hex { BadKey.not_hex } else { BadKey.not_a_number }
}

// Whether a key was written with 0x, and with a minus sign. A file's keys are all shown in the join
// of theirs, and if that's signed, those of 2^63 or more are negative.
pub data Notation { is_hex: Bool = false, is_signed: Bool = false }

pub inline fn Notation.join(edit self, other: Notation) {
  if other.is_hex { @is_hex = true }
  if other.is_signed { @is_signed = true }
}

pub fn Notation.key_text(self, key: u64) -> Text {
  (sign, magnitude) = if @is_signed and Int.wrap(key) < 0 {
    ("-", u64(0) -% key)
  } else {
    ("", key)
  }

  if @is_hex { "{sign}0x{magnitude.hex(1)}" } else { "{sign}{magnitude}" }
}

// The distinct keys, in the order of their first appearance, which is the order of insertion.
pub type Keys { pub readonly list: KeyList, pub readonly repeats: Size }
  claim @list.keys.all_distinct(key => key)

pub fn Keys.into_list(take self) -> KeyList {
  claim result.keys == old @list.keys

  take @list
}

// Each key among the first `count`, where it first appears.
pub spec fn first_appearances(keys: [u64], count: Int) -> [u64] {
  require 0 <= count <= keys.size
  claim result.all_distinct(key => key)
  claim every key: u64 { result.has(key) == keys[..count].has(key) }

  if count == 0 { return [] }
  earlier = first_appearances(keys, count - 1)
  if earlier.has(keys[count - 1]) { earlier } else { earlier + [keys[count - 1]] }
}

pub fn Keys.of(take given: KeyList) -> Keys {
  claim result.list.keys == first_appearances(old given.keys, old given.keys.size)
  claim result.list.count() + result.repeats == old given.count()

  // The harm: no key is lost, and none is made up. The type says that none is counted twice.
  claim every key: u64 { result.list.keys.has(key) == (old given.keys).has(key) }

  count = given.count()
  proof distinct_keys_all_stay(given.keys, count)
  if not given.is_rising() {
    repeats = sieves.repeats(given)
    proof repeats_are_what_goes(given.keys, count, repeats)
    if not repeats.is_empty() { given.remove(:at(repeats)) }
  }

  Keys { repeats: count - given.count(), list: given }
}

proof fn distinct_keys_all_stay(keys: [u64], count: Int) {
  require 0 <= count <= keys.size
  claim if every at in 0..count { not sieves.is_repeat(keys, at) } {
    first_appearances(keys, count) == keys[..count]
  }

  if count > 0 { distinct_keys_all_stay(keys, count - 1) }
}

proof fn repeats_are_what_goes(keys: [u64], count: Int, repeats: Positions) {
  require 0 <= count <= keys.size
  require every at in 0..keys.size { repeats.holds(at) == sieves.is_repeat(keys, at) }
  claim kept_in(keys, 0, count, :at(repeats)) == first_appearances(keys, count)

  if count > 0 { repeats_are_what_goes(keys, count - 1, repeats) }
}
