// A fold turns a text into the 64-bit number that the hash and double hashing's step then use.
import ./hashes { Hash }

pub const fx_factor: u64 = 0x517c_c1b7_2722_0a95
pub const fnv_start: u64 = 0xcbf2_9ce4_8422_2325
pub const fnv_factor: u64 = 0x100_0000_01b3

pub table Fold | label: Str {
  first_8      | "first-8"
  last_8       | "last-8"
  fx           | "fx"
  times_31     | "times-31"
  fnv_1a       | "fnv-1a"
}

pub fn Fold.number(self, text: [u8]) -> u64 {
  match self {
    :first_8 => word(text.first_items(8))
    :last_8 => word(text.last_items(8))
    :fx => {
      var number: u64 = 0
      for bytes in text.chunks(8) { number = (number.rotate_left(5) ^ word(bytes)) *% fx_factor }
      number
    }
    :times_31 => {
      var number: u64 = 0
      for byte in text { number = (number *% 31) +% u64(byte) }
      number
    }
    :fnv_1a => {
      var number = fnv_start
      for byte in text { number = (number ^ u64(byte)) *% fnv_factor }
      number
    }
  }
}

// Up to 8 bytes, the first lowest, with zeros above.
inline fn word(bytes: [u8]) -> u64 {
  if bytes.le64(0) is some(whole) { return whole }
  var number: u64 = 0
  for at, byte in bytes { number |= u64(byte) << (8 * at) }
  number
}

// A fold of keys that have this many bytes on average, rounded up. If case is ignored, our keys are
// in lower case already, but the programmer's fold has to lower each byte that it reads.
pub data Folding { fold: Fold, mean_length: Size, ignore_case: Bool = false }

// This is in the same rough cycles as a hash's cost.
pub fn Folding.cost(self) -> Int {
  (arithmetic, bytes_read) = match @fold {
    :first_8 | :last_8 => (1, min(@mean_length, 8))
    :fx => (5 * @mean_length.ceil_div(8), @mean_length)
    :times_31 => (3 * @mean_length, @mean_length)
    :fnv_1a => (4 * @mean_length, @mean_length)
  }

  if @ignore_case { arithmetic + bytes_read } else { arithmetic }
}

// What `--hash` takes and the report shows: "murmur" for integers, and "fx+murmur" for texts.
pub data HashName { fold: Fold?, hash: Hash }

// The hashes to try on texts.
pub fn family() -> List<HashName> {
  finishers: List<Hash> = [:low_bits, :multiply_top, :murmur]
  Fold.all.flat_map(fold => finishers.map(hash => HashName { fold, hash }))
}

pub HashName is Shown {
  fn text(self) -> Text {
    if @fold is some(fold) { "{fold.label}+{@hash}" } else { "{@hash}" }
  }
}

pub HashName is FromText {
  misfit = "must be a name from the report, such as multiply-top, or shift-N, xor-shift-N or add-rotate-N with N from 1 to 63, and with --text follows a fold, as in fx+multiply-top"

  fn read(text: Str) -> HashName? {
    (label, some(rest)) = text.cut('+')
      else return HashName { fold: none, hash: try Hash.read(text) }
    fold = try Fold.all.first_where(known => known.label == label)
    HashName { fold, hash: try Hash.read(rest) }
  }
}
