// What some keys have in common: their range, their spacing and the bits that they share.

const sign_bit = u64(1) << 63

pub data Pattern {
  count: Size,

  // The keys are read as signed numbers if that puts them closer together, as with -5 to 5.
  is_signed: Bool,
  lowest: u64,
  span: u64,  // The highest key is this far above the lowest.

  stride: u64,  // The largest number that divides every gap between keys, or 0 for one key.
  varying_bits: u64,
}

// The keys have to be distinct.
pub fn Pattern.of(keys: [u64]) -> Pattern {
  require keys.size > 0

  (unsigned_lowest, unsigned_span) = range_of(keys, 0)
  (signed_lowest, signed_span) = range_of(keys, sign_bit)
  is_signed = signed_span < unsigned_span
  lowest = if is_signed { signed_lowest } else { unsigned_lowest }
  var stride: u64 = 0, varying_bits: u64 = 0
  for key in keys {
    varying_bits |= key ^ lowest
    gap = key -% lowest
    if stride == 0 or gap % stride != 0 { stride = stride.gcd(gap) }
  }

  span = min(signed_span, unsigned_span)
  Pattern { count: keys.size, is_signed, lowest, span, stride, varying_bits }
}

// Returns the lowest key and the span. Flipping the sign bit gives the order of signed numbers.
fn range_of(keys: [u64], flipped: u64) -> (u64, u64) {
  require keys.size > 0

  var low = u64.max_value(), high: u64 = 0
  for key in keys {
    low = min(low, key ^ flipped)
    high = max(high, key ^ flipped)
  }

  (low ^ flipped, high - low)
}

// How many low bits are the same in every key.
pub fn Pattern.alignment(self) -> Int { @varying_bits.trailing_zeros() }

// Whether the keys go up in equal steps with none left out. Any two keys would, so it takes three.
pub fn Pattern.is_series(self) -> Bool { @count >= 3 and @span / @stride == u64(@count - 1) }

// Small keys are usually counts or ids, and large ones addresses or packed fields.
pub fn Pattern.key_text(self, key: u64) -> Text {
  if @is_signed { return "{Int.wrap(key)}" }
  if @lowest + @span < u64(1) << 32 { "{key}" } else { "0x{key.hex(1)}" }
}

pub Pattern is Shown {
  fn text(self) -> Text {
    if @count == 1 { return "only {@key_text(@lowest)}" }
    range = "from {@key_text(@lowest)} to {@key_text(@lowest +% @span)}"
    if @is_series() { return "{range} in steps of {@stride}" }
    if @stride > 1 and @count >= 3 { "{range}, all a multiple of {@stride} apart" } else { range }
  }
}
