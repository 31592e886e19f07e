// What some keys have in common: their range, their spacing and the bits that they share.
import parallel
import ./keys { Notation }
import ./packed { Batch, KeyList }

// The keys have one range as unsigned numbers, and another as signed ones.
pub data Pattern { count: Size, unsigned: Range, signed: Range, varying_bits: u64 }

pub data Range {
  lowest: u64,
  span: u64,    // The highest key is this far above the lowest.
  stride: u64,  // The largest number that divides every gap between keys, or 0 for one key.
}

// The keys have to be distinct.
pub fn Pattern.of(keys: KeyList) -> Pattern {
  require keys.count() > 0

  bounds = Bounds.around(keys)
  (low, high, varying_bits) = (bounds.low, bounds.high, bounds.varying_bits)
  (signed_low, signed_high) = (u64.wrap(bounds.signed_low), u64.wrap(bounds.signed_high))
  unsigned = Range.of(keys, low, high, varying_bits)

  // They only differ if some keys have the sign bit, and others don't.
  signed = if signed_low == low {
    unsigned
  } else {
    Range.of(keys, signed_low, signed_high, varying_bits)
  }

  Pattern { count: keys.count(), unsigned, signed, varying_bits }
}

// The range of some keys as unsigned and as signed numbers, and the bits that aren't the same in
// all.
data Bounds { low: u64, high: u64, signed_low: Int, signed_high: Int, varying_bits: u64 }

fn Bounds.of(key: u64) -> Bounds {
  Bounds {
    low: key,
    high: key,
    signed_low: Int.wrap(key),
    signed_high: Int.wrap(key),
    varying_bits: 0,
  }
}

spec fn Bounds.has_all(self, keys: [u64], from: Int, to: Int) -> Bool {
  every at in max(from, 0)..min(to, keys.size) { @low <= keys[at] <= @high }
}

fn Bounds.around(keys: KeyList) -> Bounds {
  claim result.has_all(keys.keys, 0, keys.keys.size)

  first = keys.key(0)
  var bounds = Bounds.of(first)
  parts = parallel.filled_by(keys.part_count(), part => Bounds.around_part(keys, part, first))
  for part, in_part in parts {
    invariant bounds.has_all(keys.keys, 0, keys.part_start(part))

    bounds.join(in_part)
  }

  bounds
}

fn Bounds.around_part(keys: KeyList, part: Size, first: u64) -> Bounds {
  claim result.has_all(keys.keys, keys.part_start(part), keys.part_start(part + 1))

  var bounds = Bounds.of(first)
  keys.each_batch_of(part, (before, batch) => {
    invariant bounds.has_all(keys.keys, keys.part_start(part), before)

    bounds.add(batch, first)
  })

  bounds
}

simd fn Bounds.add(edit self, batch: Batch, first: u64) {
  claim @low <= old @low and @high >= old @high and @has_all(batch.keys, 0, batch.count)

  var bounds = self
  for key in batch.keys {
    bounds.join(Bounds { ..Bounds.of(key), varying_bits: key ^ first })
  }

  self = bounds
}

inline fn Bounds.join(edit self, other: Bounds) {
  (@low, @high) = (min(@low, other.low), max(@high, other.high))
  @signed_low = min(@signed_low, other.signed_low)
  @signed_high = max(@signed_high, other.signed_high)
  @varying_bits |= other.varying_bits
}

fn Range.of(keys: KeyList, lowest: u64, highest: u64, varying_bits: u64) -> Range {
  span = highest -% lowest

  // The lowest varying bit divides every gap, so a stride that has come down to it is final.
  least = varying_bits & (u64(0) -% varying_bits)
  strides = parallel.filled_by(keys.part_count(), part => {
    var stride = span  // This is a gap too, and with a sentinel it soon settles every part.
    keys.each_batch_of(part, (_, batch) => {
      for key in batch.items() {
        if stride == least { break }
        gap = key -% lowest
        if gap % stride != 0 { stride = stride.gcd(gap) }
      }
    })

    stride
  })

  var common: u64 = 0
  for stride in strides { common = common.gcd(stride) }
  Range { lowest, span, stride: common }
}

// Whether all the keys in one list are below all those in the other.
pub fn are_apart(one: KeyList, other: KeyList) -> Bool {
  claim if result {
    every key in other.keys { not one.keys.has(key) }
  }

  if one.count() == 0 or other.count() == 0 { return true }
  (a, b) = (Bounds.around(one), Bounds.around(other))
  a.high < b.low or b.high < a.low
}

// How many low bits are the same in every key.
pub fn Pattern.alignment(self) -> Int { @varying_bits.trailing_zeros() }

// The range that puts the keys closer together, which for -5 to 5 is the signed one.
pub fn Pattern.narrower_range(self) -> Range {
  if @signed.span < @unsigned.span { @signed } else { @unsigned }
}

// The range and steps of the keys as they're shown.
pub fn Pattern.describe(self, notation: Notation) -> Text {
  Range { lowest, span, stride } = if notation.is_signed { @signed } else { @unsigned }
  if @count == 1 { return "only {notation.key_text(lowest)}" }
  ends = "from {notation.key_text(lowest)} to {notation.key_text(lowest +% span)}"

  // Any two keys go up in equal steps, so it takes three to be worth saying.
  if @count == 2 { return ends }
  if span / stride == u64(@count - 1) { return "{ends} in steps of {stride}" }
  if stride > 1 { "{ends}, all a multiple of {stride} apart" } else { ends }
}
