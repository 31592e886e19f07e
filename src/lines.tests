import sim

type Outcome = keys(List<u64>, Notation) | refused(BadLine)

// The plain version reads one line at a time.
fn plainly(text: [u8], radix: Radix) -> Outcome {
  var all = List<u64>(), marks = List<u8>()
  for index, line in (text.strip_prefix([0xef, 0xbb, 0xbf]) else text).lines() {
    found = keys.parse_line(line, radix) catch problem {
      return :refused(BadLine { number: index + 1, problem })
    }

    if found is some(written) { all.push(written.key) }
    marks.extend(line.cut('#').0.lower_ascii())
  }

  :keys(all, Notation { is_hex: radix is :hex or marks.has('x'), is_signed: marks.has('-') })
}

fn in_pieces(text: [u8], radix: Radix, piece_size: Int) -> Outcome {
  var joiner = Joiner(radix)
  for bytes in text.chunks(piece_size) {
    joiner.add(Piece.of(bytes, radix)) catch bad { return :refused(bad) }
  }

  (list, notation) = joiner.finish() catch bad { return :refused(bad) }
  :keys(list.unpacked(), notation)
}

fn any_line(key: u64) -> Text {
  number = key >> Sim.below(64)
  written = sim.one_of([
    "{number}",
    "{number}",
    "0x{number.hex(1)}",
    "0X{number.hex(1)}",
    "0x{number.hex(1).upper_ascii()}",
    "-{number / 2}",
    "{number}".pad_start(Sim.below(30), '0'),
    " {number} # note",
    "",
    "#",
  ])
  written + sim.one_of(["\n", "\n", "\r\n"])
}

test "any file is read as it is line by line, wherever it's cut" (
  all: List<u64>,
  radix: Radix,
  size: u8,
  is_marked: Bool,
) {
  var text: List<u8> = if is_marked { [0xef, 0xbb, 0xbf] } else { [] }
  for key in all { text.extend(any_line(key)) }
  text.truncate(max(text.size - Sim.below(3), 0))
  for piece_size in [1 + Int(size), 100_000] {
    expect in_pieces(text, radix, piece_size) == plainly(text, radix)
  }
}

// The lines before it are there so that the quick way can load its words.
fn expect_plain_answer(line: [u8], radix: Radix) {
  text = concat(["1\n2\n# a comment that's long enough\n", line, "\n3\n"])
  expect in_pieces(text, radix, 1000) == plainly(text, radix)
}

test "any byte at any place in a number is treated as it is line by line" {
  (number, radix) = each(
    ("12345678901234567890", Radix.decimal),
    ("0x0123456789abcDEF", Radix.decimal),
    ("fedcba987", Radix.hex),
    ("7", Radix.decimal),
    ("0x7", Radix.hex),
  )
  for at in 0..number.size {
    for byte in 0..256 {
      var line = copy number.bytes
      line[at] = u8(byte)
      expect_plain_answer(line, radix)
    }
  }
}

test "the ends of the range, and lines that are nearly numbers" {
  line = each(
    "18439999999999999999",
    "18440000000000000000",
    "18446744073709551615",
    "18446744073709551616",
    "99999999999999999999",
    "100000000000000000000",
    "0xffffffffffffffff",
    "0x10000000000000000",
    "0x",
    "0x\r",
    "\r",
    "5\r\r",
    "0x0x1",
    "\u{feff}1",
  )
  expect_plain_answer(line, each(Radix.all))
}

test "long files keep their order, and their line numbers" {
  text = List.filled_by(3000, index => "{index * index}\n").join("")
  piece_size = each(777, 5000, 100_000)
  expect in_pieces(text, :decimal, piece_size)
    == :keys(List.filled_by(3000, index => u64(index * index)), Notation {})
  expect in_pieces(text + "x\n" + text, :decimal, piece_size)
    == :refused(BadLine { number: 3001, problem: :not_a_number })
}

test "one line anywhere in a long file sets the notation" {
  (line, plain) = (each("0x7", "0X7", "-7", " -0x0", "7 # -0x7"), "1234\n".repeat(1000))
  text = each("{line}\n{plain}", "{plain}{line}\n{plain}", "{plain}{line}")
  expect in_pieces(text, :decimal, each(777, 5001)) == plainly(text, :decimal)
}

test "ordinary lines are read the quick way" {
  for (line, key) in [
    ("7", u64(7)),
    ("18439999999999999999\r", 18_439_999_999_999_999_999),
    ("0x7F3a00001000", 0x7f3a_0000_1000),
  ] {
    text = "#".repeat(30) + "\n{line}\n"
    expect bare_key(text, 31, text.size - 1, :decimal)?.key == key
  }
}

// The plain version shares `parse_line`, so this compares with the keys that were written.
test "however its lines end, a file is refused or gives every key" (all: List<u64>, size: u8) {
  var text = "", has_lone_cr = false
  for key in all {
    ending = sim.one_of(["\n", "\r\n", "\r"])
    has_lone_cr = has_lone_cr or ending == "\r"
    text.add(sim.one_of(["{key}", "{key} # note", "{key}#", "# note{ending}{key}"]) + ending)
  }

  match in_pieces(text, :decimal, 1 + Int(size)) {
    :keys(found, _) => expect found == all
    :refused(_) => expect has_lone_cr
  }
}
