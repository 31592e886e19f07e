// These tests run the real main on a simulated machine.
import sim
import server/scenarios { CommandResult, run_command }

fn with_tool(scene: fn()) {
  files = [("keys", "16\n0x10\n\n32\r\n48"), ("absent", "0x40\n1\n0x10\n1\n")]
  scenarios.run(main, autostart: false, files: files.map(x => (x.0, x.1.bytes)), scene)
}

fn refusal(message: Str) -> CommandResult {
  CommandResult { exit_code: 2, stderr: "fitting-room: {message}\n" }
}

test "a key is counted once, however it's written" with scenarios {
  with_tool(() => {
    result = run_command("keys --misses absent")
    expect result.stdout.starts_with(
      "Keys:   3 distinct (1 repeat ignored), from 16 to 48 in steps"
    )
    expect run_command("--hex - --misses absent", input: "10\n0x10\n20\n30\n") == result
  })
}

// With low-bits the keys all start at slot 0, as does the miss 64. With shift-4 they're in slots 1
// to 3, and both misses find an empty slot.
test "a report that was counted by hand" with scenarios {
  with_tool(() => {
    only = "--hash low-bits --hash shift-4 --hash low-bits --probing linear --probing quadratic"
    expect run_command("keys --misses absent --slots 8 {only}").stdout.contains("""
      8 slots, 37% full
      hash      cost   linear hit  miss  worst    quadratic hit  miss  worst
      low-bits     1         2.00  3.50      4             2.00  3.00      4*
      shift-4      2         1.00  1.00      1*            1.00  1.00      1*
      """)
  })
}

fn verdict_for(options: Str) -> (Int, Text) {
  result = run_command("keys --misses absent {options}")
  verdict = result.stdout.lines()
    .filter(line => line.starts_with("RECOMMENDED") or line.starts_with("NONE"))
  (Int(result.exit_code), verdict.join("\n"))
}

test "each part of the limit decides what's recommended" with scenarios {
  with_tool(() => {
    low_bits = (0, "RECOMMENDED: low-bits, linear probing, 8 slots, 37% full")
    shift = (0, "RECOMMENDED: shift-4, linear probing, 8 slots, 37% full")
    expect verdict_for("--slots 8 --limit 3.5") == low_bits
    expect verdict_for("--slots 8 --limit 3.49") == shift
    expect verdict_for("--slots 8 --limit 2 --miss-limit 3.5") == low_bits
    expect verdict_for("--slots 8 --limit 1.99 --miss-limit 3.5") == shift
    expect verdict_for("--slots 8 --limit 3.5 --worst 4") == low_bits
    expect verdict_for("--slots 8 --limit 3.5 --worst 3") == shift
    expect verdict_for("") == (0, "RECOMMENDED: low-bits, linear probing, 32 slots, 9% full")
    expect verdict_for("--save memory") == shift
  })
}

test "it says so when none passes" with scenarios {
  with_tool(() => {
    expect verdict_for("--hash low-bits --limit 1")
      == (1, "NONE PASSES: no combination meets the limit on these keys (9 tried).")
  })
}

test "--csv has exact totals and verdicts" with scenarios {
  with_tool(() => {
    command = "keys --misses absent --csv --slots 8 --probing linear --hash low-bits"
    heading =
      "hash,probing,slots,cost,hits,hit_probes,worst_hit,misses,miss_probes,worst_miss,verdict\n"
    low_bits = "low-bits,linear,8,1,3,6,3,2,7,4,fails\n"
    others =
      "shift-4,linear,8,2,3,3,1,2,2,1,recommended\nxor-shift-4,linear,8,3,3,3,1,2,5,4,passes\n"
    expect run_command("{command} --hash shift-4 --hash xor-shift-4")
      == CommandResult { stdout: heading + low_bits + others }
    expect run_command(command) == CommandResult {
      exit_code: 1,
      stdout: heading + low_bits,
      stderr: "fitting-room: no combination meets the limit\n",
    }
  })
}

test "any keys get a verdict, and repeating them changes no count" (
  first: u64,
  others: List<u64>,
  hash: Hash,
) with scenarios {
  lines = ([first] + others).map(key => "{key}\n")

  // Some number in this range isn't a key.
  absent = List.filled_by(lines.size + 1, number => "{number}\n").join("")
  with_tool(() => {
    scenarios.write_file("absent", absent)
    command = "--misses absent --limit 1.5 --hash {hash}"
    once = run_command(command, input: lines.join(""))
    twice = run_command(command, input: (lines + lines.reversed()).join(""))
    expect once.exit_code == if once.stdout.contains("RECOMMENDED") { 0 } else { 1 }
    expect once.stdout.contains("RECOMMENDED") != once.stdout.contains("NONE PASSES")
    expect once.stdout.lines()[1..] == twice.stdout.lines()[1..]
  })
}

// Here the fitted shift is slower still, since it packs the keys into one solid run.
test "aligned addresses have the plain mask explained, even when it isn't the slowest"
    with scenarios {
  with_tool(() => {
    aligned = List.filled_by(3000, index => "{64 * index}\n").join("")
    lines = run_command("--slots 4096 --probing linear", input: aligned).stdout.lines()
    expect lines.filter(line => line.starts_with("WORST")).map(line => line.cut(',').0) == [
      "WORST CLUSTERS in the cheapest table that failed: low-bits",
      "WORST CLUSTERS in the slowest table: shift-6",
      "WORST CLUSTERS in the recommended table: multiply-top",
    ]
  })
}

test "the report says where its misses came from" with scenarios {
  with_tool(() => {
    expect run_command("keys --misses absent").stdout
      .contains("Misses: 2 from your file (1 repeat and 1 stored key ignored)\n")
    expect run_command("keys --hash murmur --slots 8").stdout
      .contains("Misses: 20,000 made up (10,000 like your keys, 10,000 random)\n")
  })
}

test "input that can't be used is refused" with scenarios {
  with_tool(() => {
    expect run_command("nowhere") == refusal("\"nowhere\": no such file or folder")
    expect run_command("", input: "# nothing\n") == refusal("standard input has no keys")
    expect run_command("", input: "1\n\n99999999999999999999\n")
      == refusal("standard input, line 3: the key doesn't fit in 64 bits")
    expect run_command("keys --misses keys")
      == refusal("every key in keys is in the table, so none can miss")
    expect run_command("--slots 8 --slots 2", input: "1\n2\n")
      == refusal("--slots 2 is too small: 2 keys need a slot each and one to spare")
    for option in [
      "--slots 12", "--slots 1", "--slots 8589934592", "--hash md5", "--probing up", "--limit 0.99",
      "--limit 1.005", "--worst 0",
    ] {
      expect run_command("keys {option}").exit_code == 2
    }
  })
}

// A file of these keys, with a comment of this many bytes after each.
fn padded(keys: [Int], padding: Int) -> Text {
  keys.map(key => "{key} #{"-".repeat(padding)}\n").join("")
}

test "a long file that's replaced by a longer one isn't cut to the old one's size" with scenarios {
  with_tool(() => {
    scenarios.write_file("keys", padded([1, 2, 3], piece_bytes / 2))
    (result, _) = sim.pause_at_file_operation(
      each(1..=4),
      1m,
      () => run_command("keys --hash murmur"),
      _ => io.save("keys", padded([5, 6, 7, 8, 9], piece_bytes / 2)),
    )

    expect result.stdout.contains("from 1 to 3") or result.stdout.contains("from 5 to 9")
  })
}

// Files on both sides of `piece_bytes` are read in different ways.
test "whenever a file is replaced, the run is for the whole of the old one or the new one"
    with scenarios {
  with_tool(() => {
    command = "keys --misses absent --hash murmur --probing linear --slots 16 --csv"
    name = each("keys", "absent")
    sizes = [0, piece_bytes / 2, piece_bytes]
    files = [padded([1, 2, 3], each(sizes)), padded([5, 6, 7, 8], each(sizes))]
    undisturbed = files.map(file => {
      scenarios.write_file(name, file)
      run_command(command)
    })

    expect undisturbed[0] != undisturbed[1]
    var operation = 1
    loop {
      scenarios.write_file(name, files[0])
      (result, replacement) = sim.pause_at_file_operation(
        operation,
        1m,
        () => run_command(command),
        _ => io.save("./{name}", files[1]),
      )

      expect undisturbed.has(result)
      if replacement is none { break }
      operation += 1
    }
  })
}

test "keys on lines that end in CR alone aren't lost in the first comment" with scenarios {
  with_tool(() => {
    expect run_command("", input: "16 # first\r32 # second\r48 # third\r")
      == refusal("standard input, line 1: a line has to end in LF or CR LF, and not in CR alone")
  })
}

// Low-bits passes with 8 slots and fails with 16, since double hashing's steps depend on the size.
test "the cheapest table that failed goes by what's being saved" with scenarios {
  with_tool(() => {
    scenarios.write_file("absent", "191\n")
    (saving, title) = each(
      ("work", "low-bits, double probing, 16 slots"),
      ("memory", "multiply-top, double probing, 8 slots"),
    )
    command = "--misses absent --limit 1.5 --probing double --save {saving}"
    expect run_command(command, input: "21\n84\n34\n82\n").stdout
      .contains("the cheapest table that failed: {title}")
  })
}
