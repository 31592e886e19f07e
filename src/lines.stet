// Reads a file of keys that has been cut into pieces at any bytes, so that each piece can be read
// on a core of its own. Lines that are just a number are read eight digits at a time.
import masks
import ./keys { BadKey, Notation, Radix, WrittenKey }
import ./packed { Batch, KeyList, batch_size }

pub data BadLine { number: Int, problem: BadKey }

// The keys on some whole lines, as far as the first bad one.
type Lines {
  packed: KeyList = KeyList(),
  last: Batch = Batch {},  // It's never full.
  notation: Notation = Notation {},
  count: Int = 0,
  problem: BadKey? = none,  // If there's one, it's on the last line that was counted.
}

// `start` is the bytes before the first LF, and `rest` has what's after it, if there's one.
pub type Piece { start: List<u8>, rest: Rest? }

type Rest { lines: Lines, unfinished: List<u8> }

pub fn Piece.of(bytes: [u8], radix: Radix) -> Piece {
  (some(first), some(last)) = (bytes.find('\n'), bytes.find_last('\n'))
    else return Piece { start: copy bytes, rest: none }
  rest = Rest {
    lines: Lines.of(bytes[..=last], first + 1, radix),
    unfinished: copy bytes[last + 1..],
  }

  Piece { start: copy bytes[..first], rest }
}

// Joins the pieces, in order, and reads the lines that were cut.
pub type Joiner { radix: Radix, lines: Lines = Lines {}, unfinished: List<u8> = [] }

pub fn Joiner.new(radix: Radix) -> Joiner { Joiner { radix } }

pub fn Joiner.add(edit self, take piece: Piece) {
  @unfinished.extend(piece.start)
  Rest { lines, unfinished } = (take piece.rest) else return
  @end_line()
  Lines { packed, last, notation, count, problem } = take lines
  @lines.pack()
  @lines.packed.append(packed)
  (@lines.last, @lines.problem, @unfinished) = (last, problem, unfinished)
  @lines.notation.join(notation)
  @lines.count += count
  @lines.check()
}

pub fn Joiner.finish(take self) -> (KeyList, Notation) {
  @end_line()
  @lines.pack()
  @lines.notation.join(Notation { is_hex: @radix is :hex })
  (take @lines.packed, @lines.notation)
}

const byte_order_mark: [u8; 3] = [0xef, 0xbb, 0xbf]

fn Joiner.end_line(edit self) {
  is_marked = @lines.count == 0 and @unfinished.starts_with(byte_order_mark)
  @lines.count += 1
  @lines.add_slowly(@unfinished[(if is_marked { byte_order_mark.size } else { 0 })..], @radix)
  @lines.check()
}

fn Lines.check(self) {
  if @problem is some(problem) { fail BadLine { number: @count, problem } }
}

// Reads the lines from `from` on, which all end in LF.
simd fn Lines.of(bytes: [u8], from: Size, radix: Radix) -> Lines {
  var lines = Lines {}, start = from
  for at in from..bytes.size by 64 {
    var ends = line_ends(bytes, at)
    while ends != 0 {
      end = at + ends.trailing_zeros()
      lines.count += 1
      if bare_key(bytes, start, end, radix) is some(written) {
        lines.add(written)
      } else {
        lines.add_slowly(bytes[start..end], radix)
        if lines.problem is not none { return lines }
      }

      start = end + 1
      ends &= ends - 1
    }
  }

  lines
}

inline fn line_ends(bytes: [u8], at: Size) -> u64 {
  if at + 64 <= bytes.size { return masks.bitmask_x64(k => bytes[at + k] == '\n') }
  var ends: u64 = 0
  for k, byte in bytes[at..] { ends |= u64(Int(byte == '\n')) << k }
  ends
}

inline fn Lines.add(edit self, written: WrittenKey) {
  @notation.join(written.notation)
  @last.keys[@last.count] = written.key
  @last.count += 1
  if @last.count == batch_size { @pack() }
}

fn Lines.add_slowly(edit self, line: [u8], radix: Radix) {
  found = keys.parse_line(line, radix) catch problem {
    @problem = problem
    return
  }

  if found is some(written) { @add(written) }
}

fn Lines.pack(edit self) {
  if @last.count > 0 { @packed.push(Batch.of(@last.items())) }
  @last.count = 0
}

// The digits are loaded as three words at most, which end where the line does.
const max_loaded = 24

const hex_prefix = 0x3078  // These are the bytes of "0x".

// Returns the key on a line that has nothing else, not even a sign. It may return none for such a
// line too, and `parse_line` then has the last word.
inline fn bare_key(bytes: [u8], start: Size, line_end: Size, radix: Radix) -> WrittenKey? {
  if line_end < max_loaded + 1 { return none }
  end = if bytes[line_end - 1] == '\r' { line_end - 1 } else { line_end }
  loaded = bytes[end - max_loaded..end]
  length = end - start
  if length > 2 and bytes.load_be16(start) == hex_prefix {
    return WrittenKey { key: try hex_key(loaded, length - 2), notation: Notation { is_hex: true } }
  }

  key = if radix is :hex { hex_key(loaded, length) } else { decimal_key(loaded, length) }
  WrittenKey { key: try key, notation: Notation {} }
}

inline fn decimal_key(loaded: [u8], length: Int) -> u64? {
  if length <= 0 or length > 20 { return none }
  low = try decimal_word(last_digits(loaded, 0, length))
  if length <= 8 { return low }
  lower_16 = low + 100_000_000 * (try decimal_word(last_digits(loaded, 8, length)))
  if length <= 16 { return lower_16 }

  // 2^64 is 1844 followed by 16 digits.
  high = try decimal_word(last_digits(loaded, 16, length))
  if high < 1844 { lower_16 + 10_000_000_000_000_000 * high } else { none }
}

inline fn hex_key(loaded: [u8], length: Int) -> u64? {
  if length <= 0 or length > 16 { return none }
  low = try hex_word(last_digits(loaded, 0, length))
  if length <= 8 { low } else { low | ((try hex_word(last_digits(loaded, 8, length))) << 32) }
}

const each_byte: u64 = 0x0101_0101_0101_0101
const zeros = each_byte * 0x30
const top_bits = each_byte * 0x80

// Returns the eight bytes before the last `skipped` of a number, the first in the lowest byte. Any
// that come before the number are changed to the digit 0.
inline fn last_digits(loaded: [u8], skipped: Int, length: Int) -> u64 {
  require loaded.size == max_loaded, 0 <= skipped < length, skipped <= 16

  in_number = u64.max_value() <<% (8 * max(skipped + 8 - length, 0))
  ((loaded.load_le64(max_loaded - 8 - skipped) ^ zeros) & in_number) ^ zeros
}

// Sets the top bit of each byte that's from `low` to `high`. All the bytes have to be ASCII.
inline fn bytes_between(word: u64, low: u8, high: u8) -> u64 {
  (word + each_byte * u64(0x80 - low)) & ~(word + each_byte * u64(0x7f - high)) & top_bits
}

// Each step joins neighbors: digits into pairs, pairs into fours, and those into the number.
inline fn decimal_word(word: u64) -> u64? {
  if word & top_bits != 0 or bytes_between(word, '0', '9') != top_bits { return none }
  pairs = (((word ^ zeros) *% (10 * 0x100 + 1)) >> 8) & 0x00ff_00ff_00ff_00ff
  fours = ((pairs *% (100 * 0x1_0000 + 1)) >> 16) & 0x0000_ffff_0000_ffff
  (fours *% (10_000 * 0x1_0000_0000 + 1)) >> 32
}

inline fn hex_word(word: u64) -> u64? {
  if word & top_bits != 0 { return none }
  letters = bytes_between(word | (each_byte * 0x20), 'a', 'f')
  if letters | bytes_between(word, '0', '9') != top_bits { return none }
  digits = (word & (each_byte * 0xf)) + 9 * (letters >> 7)
  pairs = ((digits *% 0x1001) >> 8) & 0x00ff_00ff_00ff_00ff
  fours = ((pairs *% 0x100_0001) >> 16) & 0x0000_ffff_0000_ffff
  (fours *% 0x1_0000_0000_0001) >> 32
}
