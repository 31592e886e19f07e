// The part of the report that says why keys cluster.
import unicode
import ./hashes { Hash, SlotBits }
import ./influence { Influence }
import ./patterns { Pattern }

// Draws a row of 64 bits for the keys, and one for each hash.
pub fn input_bits(family: [Hash], bits: SlotBits, keys: [u64], pattern: Pattern) -> Text {
  sample = influence.sample(keys)
  ruler = [63, 47, 31, 15].map(high => "{high}" + "{high - 15}".pad_start(14)).join(" ")
  var rows: List<List<Text>> = [
    ["bit", ruler],
    ["your keys", strip(bit => key_symbol(pattern, bit)), "weak, yet varying"],
  ]
  for hash in family {
    effect = Influence.of(hash, bits, sample)
    wasted = bit_ranges(effect.weak & pattern.varying_bits)
    rows.push(["{hash}", strip(bit => effect_symbol(effect, bit)), wasted])
  }

  """

    INPUT BITS with {(1 << bits).with_commas()} slots, found by flipping each bit of {sample.size.with_noun("key")}
    # moved at least half of them to another slot, ~ moved fewer, and . moved none.
    x varies among your keys. Keys that differ only in weak bits (~ and .) tend to collide.

    {unicode.format_table(rows, [])}
    """
}

fn strip(symbol: fn(u64) -> Char) -> Text {
  var text = ""
  for position in reverse 0..64 {
    text.push_char(symbol(u64(1) << position))
    if position % 16 == 0 and position > 0 { text.push(' ') }
  }

  text
}

fn key_symbol(pattern: Pattern, bit: u64) -> Char {
  if pattern.varying_bits & bit != 0 { 'x' } else if pattern.lowest & bit != 0 { '1' } else { '0' }
}

fn effect_symbol(effect: Influence, bit: u64) -> Char {
  if effect.dead & bit != 0 { '.' } else if effect.weak & bit != 0 { '~' } else { '#' }
}

// Names a mask's bits, as in "3, 12-19".
fn bit_ranges(mask: u64) -> Text {
  var ranges = List<Text>(), rest = mask
  while rest != 0 {
    low = rest.trailing_zeros()
    high = low + (~(rest >> low)).trailing_zeros() - 1
    ranges.push(if low == high { "{low}" } else { "{low}-{high}" })
    rest &= (u64.max_value() - 1) <<% high
  }

  if ranges.is_empty() { "none" } else { ranges.join(", ") }
}
