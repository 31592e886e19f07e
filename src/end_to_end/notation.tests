// How integer keys are written, and how the report shows them.
import sim
import server/scenarios { run_command }
import ../main { with_tool }
import ../samples { seq }

// What the `Keys:` line says after its counts.
fn shown_range(report: Str) -> Text { copy (report.lines()[0].cut_text("ignored), ").1 else "") }

// A key's line. With a minus sign, the key is the number's two's complement.
data Written { number: u64, has_minus: Bool, prefix: Prefix, has_comment: Bool }

table Prefix | text: Str {
  bare       | ""
  lower      | "0x"
  upper      | "0X"
}

fn Written.magnitude(self) -> u64 {
  if @has_minus { min(@number, 1 << 63) } else { @number }
}

fn Written.key(self) -> u64 {
  if @has_minus { u64(0) -% @magnitude() } else { @magnitude() }
}

fn Written.line(self, has_hex_option: Bool) -> Text {
  digits = if has_hex_option or @prefix is not :bare {
    @magnitude().hex(1)
  } else {
    "{@magnitude()}"
  }

  comment = if @has_comment { " # -0x1" } else { "" }
  "{if @has_minus { "-" } else { "" }}{@prefix.text}{digits}{comment}\n"
}

test "a key is counted once, however it's written" with scenarios {
  with_tool(() => {
    result = run_command("keys --misses absent")
    expect result.stdout.starts_with(
      "Keys:   3 distinct (1 repeat ignored), from 0x10 to 0x30 in steps"
    )
    expect run_command("--hex - --misses absent", input: "10\n0x10\n20\n30\n") == result
  })
}

test "integer keys are shown as the file has them" with scenarios {
  with_tool(() => {
    (options, input, range) = each(
      ("", "1700000000000\n", "only 1700000000000"),
      ("", seq(-100, 1, -1), "from -100 to -1 in steps of 1"),
      ("", "0x1000\n0x1100\n0x1200\n", "from 0x1000 to 0x1200 in steps of 256"),
      ("--hex", "10\n20\n", "from 0x10 to 0x20"),
      ("--hex", "-a\n", "only -0xa"),
      ("", "1\n2\n0X2\n", "from 0x1 to 0x2"),
      ("--misses absent", "5 # -0x5\n18446744073709551615\n", "from 5 to 18446744073709551615"),
      ("", "-0\n18446744073709551615\n", "from -1 to 0"),
      ("", "18446744073709551613\n0\n3\n", "from 0 to 18446744073709551613"),
      ("", "-9223372036854775808\n1\n", "from -9223372036854775808 to 1"),
      ("", "-1\n0x8000000000000000\n", "from -0x8000000000000000 to -0x1"),
    )
    expect shown_range(run_command("--hash murmur --slots 256 {options}", input: input).stdout)
      == range
  })
}

test "a cluster's timestamps are in decimal, though a comment has hex" with scenarios {
  with_tool(() => {
    input = "# from 0x18bcfe56800, in ms since 1970-01-01\n"
      + seq(1_700_000_000_000, 1000, 1_700_000_011_000)
    result = run_command("--hash low-bits --probing linear --slots 32 --limit 1.5", input: input)
    expect result.exit_code == 1
    expect shown_range(result.stdout) == "from 1700000000000 to 1700000011000 in steps of 1000"
    expect result.stdout.lines().filter(line => line.contains("It's home")).map(line => line.trim())
      == [
        "It's home to 3 keys, 3 of which share slot 16: 1700000002000, 1700000006000, 1700000010000",
        "It's home to 3 keys, 3 of which share slot 0: 1700000000000, 1700000004000, 1700000008000",
        "It's home to 3 keys, 3 of which share slot 8: 1700000001000, 1700000005000, 1700000009000",
      ]
  })
}

test "a mixed file is shown in one notation" with scenarios {
  with_tool(() => {
    input = "-1\n0x1000\n0x1010\n4128\n0x1100\n0x1200\n"
    result = run_command("--hash low-bits --probing linear --slots 16", input: input)
    expect result.exit_code == 1 and shown_range(result.stdout) == "from -0x1 to 0x1200"
    expect result.stdout.contains("5 of which share slot 0: 0x1000, 0x1010, 0x1020, ...\n")
    expect result.stdout.contains("Misses: 64,553 probes in 20,000 lookups")
  })
}

test "a report on a hex file with a mark, comments, signs and CR LF" with scenarios {
  with_tool(() => {
    scenarios.write_file(
      "handles.txt",
      "\u{feff}# open handles\r\n10\r\n0X20\r\n\r\n  30 # spare\r\n-10\r\n0x010\r\n",
    )
    scenarios.write_file("absent.txt", "40\n50\n20\n40\n")
    options = "--hex --misses absent.txt --hash shift-4 --probing quadratic --slots 8"
    result = run_command("handles.txt {options}")
    expect result.exit_code == 0
    expect result.stdout == """
      Keys:   4 distinct (1 repeat ignored), from -0x10 to 0x30, all a multiple of 16 apart
      Misses: 2 from your file (1 repeat and 1 stored key ignored)
      Limit:  a mean of 3.00 probes for hits and 3.00 for misses

      PROBES for each lookup: the mean for hits, the mean for misses, and the worst one
      Means are rounded up. * meets the limit. Cost is the hash's arithmetic, in rough cycles.

      8 slots, 50% full
      hash     cost   quadratic hit  miss  worst
      shift-4     2            1.00  1.00      1*

      INPUT BITS with 8 slots, found by flipping each bit of 4 keys
      # moved at least half of them to another slot, ~ moved fewer, and . moved none.
      x varies among your keys. Keys that differ only in weak bits (~ and .) tend to collide.

      bit        63            48 47            32 31            16 15             0
      your keys  xxxxxxxxxxxxxxxx xxxxxxxxxxxxxxxx xxxxxxxxxxxxxxxx xxxxxxxxxxxx0000  weak, yet varying
      shift-4    ................ ................ ................ .........###....  7-63

      WORST CLUSTERS in the recommended table: shift-4, quadratic probing, 8 slots, 50% full
        The keys have 4 home slots, where a random hash would give about 3.
        There are none: every lookup took one probe.

      RECOMMENDED: shift-4, quadratic probing, 8 slots, 50% full
        It's the cheapest that meets the limit, which 1 of 1 combinations did.
        Hits:   4 probes in 4 lookups, mean 1.00, worst 1
        Misses: 2 probes in 2 lookups, mean 1.00, worst 1
        In C, for a uint64_t key:
          uint64_t slot = (key >> 4) & 0x7u;
          uint64_t step = 1;
          while (holds_another_key(slot)) slot = (slot + step++) & 0x7u;

      """
  })
}

// Most lines are plain, so that one of the marked ones often decides how all are shown.
test "every key in a report is one of the file's, in the notation that the rule gives" (
  numbers: List<u64>,
  marked: [Written; 2],
  has_hex_option: Bool,
) with scenarios {
  var lines = numbers.first_items(30).map(number => {
    Written { number, has_minus: false, prefix: :bare, has_comment: false }
  })

  for line in marked { lines.insert(Sim.below(lines.size + 1), line) }
  is_hex = has_hex_option or lines.any(line => line.prefix is not :bare)
  is_signed = lines.any(line => line.has_minus)
  sign_bit: u64 = if is_signed { 1 << 63 } else { 0 }
  in_order = Set.of(lines.map(line => line.key())).into_list().sorted_by(key => key ^ sign_bit)
  shown = in_order.map(key => {
    (sign, magnitude) = if key & sign_bit != 0 { ("-", u64(0) -% key) } else { ("", key) }
    if is_hex { "{sign}0x{magnitude.hex(1)}" } else { "{sign}{magnitude}" }
  })

  var step: u64 = 0
  for key in in_order { step = step.gcd(key -% in_order[0]) }
  is_series = every at in 1..in_order.size { in_order[at] -% in_order[at - 1] == step }
  ends = "from {shown[0]} to {shown[shown.size - 1]}"
  range = match shown.size {
    1 => "only {shown[0]}"
    2 => ends
    _ if is_series => "{ends} in steps of {step}"
    _ if step > 1 => "{ends}, all a multiple of {step} apart"
    else => ends
  }

  with_tool(() => {
    // Some number in this range isn't a key.
    scenarios.write_file("absent", List.filled_by(40, number => "-0x{number}\n").join(""))
    options = "--misses absent --hash low-bits --probing linear --slots 64"
      + if has_hex_option { " --hex" } else { "" }
    input = lines.map(line => line.line(has_hex_option)).join("")
    report = run_command(options, input: input).stdout
    expect shown_range(report) == range
    for line in report.lines().filter(line => line.contains("It's home to")) {
      for example in (line.cut_text(": ").1 else "").split_text(", ") {
        expect example == "..." or shown.has(example)
      }
    }
  })
}
