// These tests run the real main on a simulated machine. Those here are about the verdict, and
// end_to_end/ has a file for each other topic.
import server/scenarios { CommandResult, run_command }
import ./hashes { Hash }
import ./samples { file_of, seq }

pub fn with_tool(scene: fn()) {
  files = [("keys", "16\n0x10\n\n32\r\n48"), ("absent", "0x40\n1\n0x10\n1\n")]
  scenarios.run(main, autostart: false, files: files.map(x => (x.0, x.1.bytes)), scene)
}

// The CSV without its heading, from a run that has to exit with this code.
pub fn csv_rows(options: Str, input: Str, exit_code: Int = 0) -> Text {
  result = run_command("--csv {options}", input: input)
  expect result.exit_code == exit_code
  result.stdout.lines()[1..].join("\n")
}

fn verdict_for(options: Str) -> (Int, Text) {
  result = run_command("keys --misses absent {options}")
  verdict = result.stdout.lines()
    .filter(line => line.starts_with("RECOMMENDED") or line.starts_with("NONE"))
  (Int(result.exit_code), verdict.join("\n"))
}

// With low-bits the keys all start at slot 0, as does the miss 64. With shift-4 they're in slots 1
// to 3, and both misses find an empty slot.
test "a report that was counted by hand" with scenarios {
  with_tool(() => {
    only = "--hash low-bits --hash shift-4 --hash low-bits --probing linear --probing quadratic"
    expect run_command("keys --misses absent --slots 8 {only}").stdout.contains("""
      8 slots, 37% full
      hash      cost   linear hit  miss  worst    quadratic hit  miss  worst
      low-bits     1         2.00  3.50      4             2.00  3.00      4*
      shift-4      2         1.00  1.00      1*            1.00  1.00      1*
      """)
  })
}

test "each part of the limit decides what's recommended" with scenarios {
  with_tool(() => {
    low_bits = (0, "RECOMMENDED: low-bits, linear probing, 8 slots, 37% full")
    shift = (0, "RECOMMENDED: shift-4, linear probing, 8 slots, 37% full")
    expect verdict_for("--slots 8 --limit 3.5") == low_bits
    expect verdict_for("--slots 8 --limit 3.49") == shift
    expect verdict_for("--slots 8 --limit 2 --miss-limit 3.5") == low_bits
    expect verdict_for("--slots 8 --limit 1.99 --miss-limit 3.5") == shift
    expect verdict_for("--slots 8 --limit 3.5 --worst 4") == low_bits
    expect verdict_for("--slots 8 --limit 3.5 --worst 3") == shift
    expect verdict_for("") == (0, "RECOMMENDED: low-bits, linear probing, 32 slots, 9% full")
    expect verdict_for("--save memory") == shift
  })
}

test "--save memory takes the smallest table that meets every part of the limit" with scenarios {
  with_tool(() => {
    scenarios.write_file("absent.txt", seq(1002, 2, 1028))
    keys = [
      1001, 1004, 1008, 1013, 1016, 1020, 1025, 1028, 1032, 1037, 1040, 1044, 1049, 1052, 1056,
      1061, 1064, 1068, 1073, 1076, 1080, 1085, 1088, 1092,
    ]
    options = "--misses absent.txt --hash low-bits --hash multiply-top --hash murmur"
      + " --save memory --limit 1.5 --miss-limit 4 --worst 5"
    expect csv_rows("--probing linear {options}", file_of(keys)) == """
      low-bits,linear,32,1,24,40,3,9,22,4,fails
      multiply-top,linear,32,4,24,31,3,9,16,4,recommended
      murmur,linear,32,13,24,34,4,9,36,14,fails
      low-bits,linear,64,1,24,27,2,9,13,3,passes
      multiply-top,linear,64,4,24,26,2,9,10,2,passes
      murmur,linear,64,13,24,26,2,9,12,3,passes
      low-bits,linear,128,1,24,24,1,9,9,1,passes
      multiply-top,linear,128,4,24,24,1,9,9,1,passes
      murmur,linear,128,13,24,25,2,9,12,3,passes
      """
  })
}

test "it says so when none passes" with scenarios {
  with_tool(() => {
    expect verdict_for("--hash low-bits --limit 1")
      == (1, "NONE PASSES: no combination meets the limit on these keys (9 tried).")
  })
}

test "--csv has exact totals and verdicts" with scenarios {
  with_tool(() => {
    command = "keys --misses absent --csv --slots 8 --probing linear --hash low-bits"
    heading =
      "hash,probing,slots,cost,hits,hit_probes,worst_hit,misses,miss_probes,worst_miss,verdict\n"
    low_bits = "low-bits,linear,8,1,3,6,3,2,7,4,fails\n"
    others =
      "shift-4,linear,8,2,3,3,1,2,2,1,recommended\nxor-shift-4,linear,8,3,3,3,1,2,5,4,passes\n"
    expect run_command("{command} --hash shift-4 --hash xor-shift-4")
      == CommandResult { stdout: heading + low_bits + others }
    expect run_command(command) == CommandResult {
      exit_code: 1,
      stdout: heading + low_bits,
      stderr: "fitting-room: no combination meets the limit\n",
    }
  })
}

test "any keys get a verdict, and repeating them changes no count" (
  first: u64,
  others: List<u64>,
  hash: Hash,
) with scenarios {
  lines = ([first] + others).map(key => "{key}\n")

  // Some number in this range isn't a key.
  absent = List.filled_by(lines.size + 1, number => "{number}\n").join("")
  with_tool(() => {
    scenarios.write_file("absent", absent)
    command = "--misses absent --limit 1.5 --hash {hash}"
    once = run_command(command, input: lines.join(""))
    twice = run_command(command, input: (lines + lines.reversed()).join(""))
    expect once.exit_code == if once.stdout.contains("RECOMMENDED") { 0 } else { 1 }
    expect once.stdout.contains("RECOMMENDED") != once.stdout.contains("NONE PASSES")
    expect once.stdout.lines()[1..] == twice.stdout.lines()[1..]
  })
}

test "the report says where its misses came from" with scenarios {
  with_tool(() => {
    expect run_command("keys --misses absent").stdout
      .contains("Misses: 2 from your file (1 repeat and 1 stored key ignored)\n")
    expect run_command("keys --hash murmur --slots 8").stdout
      .contains("Misses: 20,000 made up (10,000 like your keys, 10,000 random)\n")
  })
}
