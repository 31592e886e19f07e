// These tests run the real main on a simulated machine. Those here are about the verdict, and
// end_to_end/ has a file for each other topic.
import sim
import server/scenarios { CommandResult, run_command }
import ./hashes { Hash }
import ./reading { piece_bytes }
import ./samples { file_of, seq }

pub fn with_tool(scene: fn()) {
  files = [("keys", "16\n0x10\n\n32\r\n48"), ("absent", "0x40\n1\n0x10\n1\n")]
  scenarios.run(main, autostart: false, files: files.map(x => (x.0, x.1.bytes)), scene)
}

// The CSV without its heading, from a run that has to exit with this code.
pub fn csv_rows(options: Str, input: Str, exit_code: Int = 0) -> Text {
  result = run_command("--csv {options}", input: input)
  expect result.exit_code == exit_code
  result.stdout.lines()[1..].join("\n")
}

test "a key is counted once, however it's written" with scenarios {
  with_tool(() => {
    result = run_command("keys --misses absent")
    expect result.stdout.starts_with(
      "Keys:   3 distinct (1 repeat ignored), from 0x10 to 0x30 in steps"
    )
    expect run_command("--hex - --misses absent", input: "10\n0x10\n20\n30\n") == result
  })
}

// With low-bits the keys all start at slot 0, as does the miss 64. With shift-4 they're in slots 1
// to 3, and both misses find an empty slot.
test "a report that was counted by hand" with scenarios {
  with_tool(() => {
    only = "--hash low-bits --hash shift-4 --hash low-bits --probing linear --probing quadratic"
    expect run_command("keys --misses absent --slots 8 {only}").stdout.contains("""
      8 slots, 37% full
      hash      cost   linear hit  miss  worst    quadratic hit  miss  worst
      low-bits     1         2.00  3.50      4             2.00  3.00      4*
      shift-4      2         1.00  1.00      1*            1.00  1.00      1*
      """)
  })
}

fn verdict_for(options: Str) -> (Int, Text) {
  result = run_command("keys --misses absent {options}")
  verdict = result.stdout.lines()
    .filter(line => line.starts_with("RECOMMENDED") or line.starts_with("NONE"))
  (Int(result.exit_code), verdict.join("\n"))
}

test "each part of the limit decides what's recommended" with scenarios {
  with_tool(() => {
    low_bits = (0, "RECOMMENDED: low-bits, linear probing, 8 slots, 37% full")
    shift = (0, "RECOMMENDED: shift-4, linear probing, 8 slots, 37% full")
    expect verdict_for("--slots 8 --limit 3.5") == low_bits
    expect verdict_for("--slots 8 --limit 3.49") == shift
    expect verdict_for("--slots 8 --limit 2 --miss-limit 3.5") == low_bits
    expect verdict_for("--slots 8 --limit 1.99 --miss-limit 3.5") == shift
    expect verdict_for("--slots 8 --limit 3.5 --worst 4") == low_bits
    expect verdict_for("--slots 8 --limit 3.5 --worst 3") == shift
    expect verdict_for("") == (0, "RECOMMENDED: low-bits, linear probing, 32 slots, 9% full")
    expect verdict_for("--save memory") == shift
  })
}

test "it says so when none passes" with scenarios {
  with_tool(() => {
    expect verdict_for("--hash low-bits --limit 1")
      == (1, "NONE PASSES: no combination meets the limit on these keys (9 tried).")
  })
}

test "--csv has exact totals and verdicts" with scenarios {
  with_tool(() => {
    command = "keys --misses absent --csv --slots 8 --probing linear --hash low-bits"
    heading =
      "hash,probing,slots,cost,hits,hit_probes,worst_hit,misses,miss_probes,worst_miss,verdict\n"
    low_bits = "low-bits,linear,8,1,3,6,3,2,7,4,fails\n"
    others =
      "shift-4,linear,8,2,3,3,1,2,2,1,recommended\nxor-shift-4,linear,8,3,3,3,1,2,5,4,passes\n"
    expect run_command("{command} --hash shift-4 --hash xor-shift-4")
      == CommandResult { stdout: heading + low_bits + others }
    expect run_command(command) == CommandResult {
      exit_code: 1,
      stdout: heading + low_bits,
      stderr: "fitting-room: no combination meets the limit\n",
    }
  })
}

test "any keys get a verdict, and repeating them changes no count" (
  first: u64,
  others: List<u64>,
  hash: Hash,
) with scenarios {
  lines = ([first] + others).map(key => "{key}\n")

  // Some number in this range isn't a key.
  absent = List.filled_by(lines.size + 1, number => "{number}\n").join("")
  with_tool(() => {
    scenarios.write_file("absent", absent)
    command = "--misses absent --limit 1.5 --hash {hash}"
    once = run_command(command, input: lines.join(""))
    twice = run_command(command, input: (lines + lines.reversed()).join(""))
    expect once.exit_code == if once.stdout.contains("RECOMMENDED") { 0 } else { 1 }
    expect once.stdout.contains("RECOMMENDED") != once.stdout.contains("NONE PASSES")
    expect once.stdout.lines()[1..] == twice.stdout.lines()[1..]
  })
}

// Here the fitted shift is slower still, since it packs the keys into one solid run.
test "aligned addresses have the plain mask explained, even when it isn't the slowest"
    with scenarios {
  with_tool(() => {
    aligned = List.filled_by(3000, index => "{64 * index}\n").join("")
    lines = run_command("--slots 4096 --probing linear", input: aligned).stdout.lines()
    expect lines.filter(line => line.starts_with("WORST")).map(line => line.cut(',').0) == [
      "WORST CLUSTERS in the cheapest table that failed: low-bits",
      "WORST CLUSTERS in the slowest table: shift-6",
      "WORST CLUSTERS in the recommended table: multiply-top",
    ]
  })
}

test "the report says where its misses came from" with scenarios {
  with_tool(() => {
    expect run_command("keys --misses absent").stdout
      .contains("Misses: 2 from your file (1 repeat and 1 stored key ignored)\n")
    expect run_command("keys --hash murmur --slots 8").stdout
      .contains("Misses: 20,000 made up (10,000 like your keys, 10,000 random)\n")
  })
}

// A file of these keys, with a comment of this many bytes after each.
fn padded(keys: [Int], padding: Int) -> Text {
  keys.map(key => "{key} #{"-".repeat(padding)}\n").join("")
}

test "a long file that's replaced by a longer one isn't cut to the old one's size" with scenarios {
  with_tool(() => {
    scenarios.write_file("keys", padded([1, 2, 3], piece_bytes / 2))
    (result, _) = sim.pause_at_file_operation(
      each(1..=4),
      1m,
      () => run_command("keys --hash murmur"),
      _ => io.save("keys", padded([5, 6, 7, 8, 9], piece_bytes / 2)),
    )

    expect result.stdout.contains("from 1 to 3") or result.stdout.contains("from 5 to 9")
  })
}

// Files on both sides of `piece_bytes` are read in different ways.
test "whenever a file is replaced, the run is for the whole of the old one or the new one"
    with scenarios {
  with_tool(() => {
    command = "keys --misses absent --hash murmur --probing linear --slots 16 --csv"
    name = each("keys", "absent")
    sizes = [0, piece_bytes / 2, piece_bytes]
    files = [padded([1, 2, 3], each(sizes)), padded([5, 6, 7, 8], each(sizes))]
    undisturbed = files.map(file => {
      scenarios.write_file(name, file)
      run_command(command)
    })

    expect undisturbed[0] != undisturbed[1]
    var operation = 1
    loop {
      scenarios.write_file(name, files[0])
      (result, replacement) = sim.pause_at_file_operation(
        operation,
        1m,
        () => run_command(command),
        _ => io.save("./{name}", files[1]),
      )

      expect undisturbed.has(result)
      if replacement is none { break }
      operation += 1
    }
  })
}

// Low-bits passes with 8 slots and fails with 16, since double hashing's steps depend on the size.
test "the cheapest table that failed goes by what's being saved" with scenarios {
  with_tool(() => {
    scenarios.write_file("absent", "191\n")
    (saving, title) = each(
      ("work", "low-bits, double probing, 16 slots"),
      ("memory", "multiply-top, double probing, 8 slots"),
    )
    command = "--misses absent --limit 1.5 --probing double --save {saving}"
    expect run_command(command, input: "21\n84\n34\n82\n").stdout
      .contains("the cheapest table that failed: {title}")
  })
}

test "a sentinel doesn't make a bad table pass" with scenarios {
  with_tool(() => {
    expect csv_rows("--probing linear --limit 2 --hash low-bits", seq(0, 8, 1272) + "-1\n") == """
      low-bits,linear,256,1,161,481,5,20000,88706,7,fails
      low-bits,linear,512,1,161,289,3,20000,49629,5,fails
      low-bits,linear,1024,1,161,193,2,20000,33859,4,recommended
      """
  })
}

test "one key in 100 is odd, however often it's repeated" with scenarios {
  with_tool(() => {
    pages = "-1\n" + seq(4096, 4096, 99 * 4096) + "-1\n0xffffffffffffffff\n"
    expect csv_rows("--probing linear --limit 3 --slots 512", pages) == """
      low-bits,linear,512,1,100,4951,99,20000,1111154,101,fails
      shift-12,linear,512,2,100,100,1,20000,119494,100,fails
      xor-shift-16,linear,512,3,100,4786,94,20000,1032294,101,fails
      xor-shift-32,linear,512,3,100,5050,100,20000,1116297,101,fails
      add-rotate-7,linear,512,3,100,358,7,20000,88759,8,fails
      add-rotate-56,linear,512,3,100,4951,99,20000,1105010,100,fails
      multiply-low,linear,512,4,100,4951,99,20000,1106377,100,fails
      multiply-top,linear,512,4,100,100,1,20000,27365,2,recommended
      multiply-rotate,linear,512,5,100,330,9,20000,35299,10,fails
      multiply-fold,linear,512,6,100,100,1,20000,22616,3,passes
      xor-multiply,linear,512,6,100,100,1,20000,27565,3,passes
      murmur,linear,512,13,100,110,2,20000,24750,6,passes
      """
  })
}

test "one key in 99 isn't odd, however often the others are repeated" with scenarios {
  with_tool(() => {
    pages = seq(4096, 4096, 98 * 4096) + "-1\n4096\n8192\n"
    expect csv_rows("--probing linear --limit 3 --slots 512", pages) == """
      low-bits,linear,512,1,99,4852,98,20000,1079285,100,fails
      shift-4,linear,512,2,99,2451,49,20000,557257,51,fails
      xor-shift-16,linear,512,3,99,4692,99,20000,1026367,100,fails
      xor-shift-32,linear,512,3,99,4950,99,20000,1084434,100,fails
      add-rotate-7,linear,512,3,99,351,7,20000,68201,8,fails
      add-rotate-56,linear,512,3,99,4852,98,20000,1064007,99,fails
      multiply-low,linear,512,4,99,4852,98,20000,676435,99,fails
      multiply-top,linear,512,4,99,99,1,20000,24752,2,recommended
      multiply-rotate,linear,512,5,99,321,9,20000,81637,10,fails
      multiply-fold,linear,512,6,99,99,1,20000,25030,3,passes
      xor-multiply,linear,512,6,99,99,1,20000,24836,3,passes
      murmur,linear,512,13,99,108,2,20000,25563,6,passes
      """
  })
}

test "odd keys can be anywhere, and the shared bits needn't be zero" with scenarios {
  with_tool(() => {
    records = seq(1000, 48, 5752) + "1\n" + seq(5800, 48, 10456) + "-2\n"
    expect csv_rows("--probing linear --limit 3 --slots 1024", records) == """
      low-bits,linear,1024,1,200,410,4,20000,54945,5,recommended
      shift-4,linear,1024,2,200,200,1,20000,21914,3,passes
      xor-shift-16,linear,1024,3,200,411,4,20000,54924,5,passes
      xor-shift-32,linear,1024,3,200,411,4,20000,54858,5,passes
      add-rotate-7,linear,1024,3,200,244,2,20000,30038,3,passes
      add-rotate-56,linear,1024,3,200,410,4,20000,54920,5,passes
      multiply-low,linear,1024,4,200,410,4,20000,54765,5,passes
      multiply-top,linear,1024,4,200,200,1,20000,22010,3,passes
      multiply-rotate,linear,1024,5,200,432,4,20000,48910,6,passes
      multiply-fold,linear,1024,6,200,207,3,20000,24008,5,passes
      xor-multiply,linear,1024,6,200,200,1,20000,21970,3,passes
      murmur,linear,1024,13,200,222,3,20000,25126,6,passes
      """
  })
}

test "with --misses, an odd key neither changes the shift nor misses" with scenarios {
  with_tool(() => {
    scenarios.write_file("absent", "-1\n-2\n32\n7680\n7744\n16384\n")
    expect csv_rows(
      "--probing linear --limit 3 --slots 256 --misses absent",
      seq(0, 64, 7616) + "-1\n",
    ) == """
      low-bits,linear,256,1,121,1861,30,5,95,31,fails
      shift-6,linear,256,2,121,121,1,5,366,122,fails
      xor-shift-16,linear,256,3,121,1891,31,5,127,32,fails
      xor-shift-32,linear,256,3,121,1891,31,5,127,32,fails
      add-rotate-7,linear,256,3,121,121,1,5,6,2,recommended
      add-rotate-56,linear,256,3,121,1861,30,5,95,31,fails
      multiply-low,linear,256,4,121,1861,30,5,103,31,fails
      multiply-top,linear,256,4,121,125,2,5,6,2,passes
      multiply-rotate,linear,256,5,121,122,2,5,9,3,passes
      multiply-fold,linear,256,6,121,131,2,5,9,4,passes
      xor-multiply,linear,256,6,121,125,2,5,9,3,passes
      murmur,linear,256,13,121,185,8,5,15,7,passes
      """
  })
}

test "the report counts the odd keys, if there are any" with scenarios {
  with_tool(() => {
    (command, aligned) = ("--hash murmur --probing linear --slots 256", seq(0, 8, 784))
    expect run_command(command, input: aligned + "-1\n").stdout.starts_with("""
      Keys:   100 distinct (0 repeats ignored), from -1 to 784
      Odd:    1 of them, left out of the pattern (shared low bits: 3)
      Misses: 20,000 made up (10,000 like your keys, 10,000 random)
      """)
    expect run_command(command, input: aligned).stdout.lines()[1].starts_with("Misses:")
  })
}

test "each fold is tried with three hashes" with scenarios {
  with_tool(() => {
    input = List.filled_by(40, at => "user{(95 + at).zero_pad(6)}\n").join("")
    options = "--probing linear --slots 128 --limit 2"
    expect csv_rows("--text {options}", input) == """
      first-8+low-bits,linear,128,2,40,820,40,80,3160,41,fails
      first-8+multiply-top,linear,128,5,40,645,35,80,1410,36,fails
      first-8+murmur,linear,128,14,40,645,35,80,1330,36,fails
      last-8+low-bits,linear,128,2,40,820,40,80,2760,41,fails
      last-8+multiply-top,linear,128,5,40,44,3,80,156,4,recommended
      last-8+murmur,linear,128,14,40,50,6,80,188,9,fails
      fx+low-bits,linear,128,11,40,195,10,80,430,11,fails
      fx+multiply-top,linear,128,14,40,43,2,80,127,4,passes
      fx+murmur,linear,128,23,40,47,3,80,120,4,passes
      times-31+low-bits,linear,128,31,40,55,4,80,278,11,fails
      times-31+multiply-top,linear,128,34,40,44,3,80,130,4,passes
      times-31+murmur,linear,128,43,40,50,5,80,143,9,passes
      fnv-1a+low-bits,linear,128,41,40,45,3,80,120,5,passes
      fnv-1a+multiply-top,linear,128,44,40,40,1,80,105,4,passes
      fnv-1a+murmur,linear,128,53,40,43,2,80,120,4,passes
      """
  })
}

test "texts with one number are two keys, and a third with it is a miss" with scenarios {
  with_tool(() => {
    scenarios.write_file("absent.txt", "C#\nBB\nC#\n")
    input = "Aa\nBB\nAa\n"
    options =
      "--hash times-31+murmur --hash fnv-1a+murmur" + " --slots 8 --limit 2 --misses absent.txt"
    expect csv_rows("--text {options}", input) == """
      times-31+murmur,linear,8,19,2,3,2,1,3,3,fails
      times-31+murmur,quadratic,8,20,2,3,2,1,3,3,fails
      times-31+murmur,double,8,24,2,3,2,1,3,3,fails
      fnv-1a+murmur,linear,8,21,2,2,1,1,1,1,recommended
      fnv-1a+murmur,quadratic,8,22,2,2,1,1,1,1,passes
      fnv-1a+murmur,double,8,26,2,2,1,1,1,1,passes
      """
  })
}

test "any line is a text key, and any hash can follow a fold" with scenarios {
  with_tool(() => {
    input =
      "name\r\nname\nName\n name\nname \n\n\r\n \n# not a comment\n1\n01\n0x1\ncafé crème brûlée"
        + "\na\rb\nexactly8\nsixteen bytes ok\nseventeen bytes!!"
    options = "--hash first-8+xor-shift-16 --hash last-8+multiply-fold --hash fx+shift-20"
      + " --hash times-31+multiply-top --hash fnv-1a+low-bits --slots 16 --limit 3 --miss-limit 8"
    expect csv_rows("--text {options}", input) == """
      first-8+xor-shift-16,linear,16,4,14,52,8,28,265,15,fails
      first-8+xor-shift-16,quadratic,16,5,14,34,5,28,200,14,recommended
      first-8+xor-shift-16,double,16,9,14,24,4,28,153,11,passes
      last-8+multiply-fold,linear,16,7,14,28,7,28,199,15,passes
      last-8+multiply-fold,quadratic,16,8,14,29,7,28,118,8,passes
      last-8+multiply-fold,double,16,12,14,19,3,28,132,8,passes
      fx+shift-20,linear,16,7,14,29,6,28,138,9,passes
      fx+shift-20,quadratic,16,8,14,26,4,28,193,14,passes
      fx+shift-20,double,16,12,14,43,10,28,161,13,fails
      times-31+multiply-top,linear,16,28,14,22,3,28,233,15,fails
      times-31+multiply-top,quadratic,16,29,14,31,9,28,169,13,passes
      times-31+multiply-top,double,16,33,14,29,10,28,148,11,passes
      fnv-1a+low-bits,linear,16,33,14,24,5,28,228,15,fails
      fnv-1a+low-bits,quadratic,16,34,14,42,7,28,178,12,passes
      fnv-1a+low-bits,double,16,38,14,25,4,28,192,14,passes
      """
  })
}

test "made-up text misses are absent, though the keys have x's" with scenarios {
  with_tool(() => {
    input = "x\nxx\na\nax\nxa\naxx\n"
    options = "--hash first-8+low-bits --hash fnv-1a+low-bits"
      + " --probing quadratic --save memory --limit 4"
    expect csv_rows("--text {options}", input) == """
      first-8+low-bits,quadratic,8,3,6,15,4,12,57,7,fails
      fnv-1a+low-bits,quadratic,8,10,6,14,5,12,53,7,fails
      first-8+low-bits,quadratic,16,3,6,12,3,12,48,4,recommended
      fnv-1a+low-bits,quadratic,16,10,6,12,5,12,32,6,passes
      first-8+low-bits,quadratic,32,3,6,12,3,12,48,4,passes
      fnv-1a+low-bits,quadratic,32,10,6,8,3,12,20,2,passes
      """
  })
}

test "over 10,000 texts have their misses made from every other one" with scenarios {
  with_tool(() => {
    input = seq(0, 1, 10_000)
    options = "--hash times-31+low-bits --hash fx+multiply-top --probing double --slots 32768"
    expect csv_rows("--text {options}", input) == """
      times-31+low-bits,double,32768,18,10001,14527,10,10002,17826,16,passes
      fx+multiply-top,double,32768,14,10001,12748,6,10002,15130,9,recommended
      """
  })
}

test "paths that start alike all take one path under first-8" with scenarios {
  with_tool(() => {
    scenarios.write_file("absent.txt", "/static/img/20.png\n")
    input = List.filled_by(20, at => "/static/img/{at}.png\n").join("")
    options = "--hash first-8+murmur --slots 64 --misses absent.txt"
    expect csv_rows("--text {options}", input, exit_code: 1) == """
      first-8+murmur,linear,64,14,20,210,20,1,21,21,fails
      first-8+murmur,quadratic,64,15,20,210,20,1,21,21,fails
      first-8+murmur,double,64,19,20,210,20,1,21,21,fails
      """
  })
}

// An "a" is 97, so three keys and their misses start at slot 1, "bo" at 2 and the x's at 0.
test "a report on text keys that was counted by hand" with scenarios {
  with_tool(() => {
    command = "--text --hash first-8+low-bits --probing linear --slots 8 --worst 5"
    expect run_command(command, input: "accounts/1\naccounts/22\nann\nann\nbo\n").stdout == """
      Keys:   4 distinct (1 repeat ignored), text with lengths from 2 to 11
      Misses: 8 made up (your keys with an x added)
      Limit:  a mean of 3.00 probes for hits and 3.00 for misses, and 5 for any one lookup

      PROBES for each lookup: the mean for hits, the mean for misses, and the worst one
      Means are rounded up. * meets the limit. Cost is the hash's arithmetic, in rough cycles.

      8 slots, 50% full
      hash              cost   linear hit  miss  worst
      first-8+low-bits     2         2.25  2.88      5*

      FOLDS of your 4 keys: how many different numbers each one makes
      Keys with one number collide in every table, whichever hash follows the fold.

      fold     numbers  largest group with one number
      first-8        3  2 keys: "accounts/1", "accounts/22"

      WORST CLUSTERS in the recommended table: first-8+low-bits, linear probing, 8 slots, 50% full
        The fold gave the 4 keys only 3 numbers, so they can have no more homes than that.
        The keys have 2 home slots, where a random hash would give about 3.
        1. Slots 1 to 4 (4 in a row) cost 5 extra probes in hits, and 15 in misses.
           It's home to 4 keys, 3 of which share slot 1: "ann", "accounts/1", "accounts/22"
           The fold gave 2 of them one number: "accounts/1", "accounts/22"
           In all, the 4 keys make 3 different numbers.
           The fold gave 2 misses the same number as a key here.

      RECOMMENDED: first-8+low-bits, linear probing, 8 slots, 50% full
        It's the cheapest that meets the limit, which 1 of 1 combinations did.
        Hits:   9 probes in 4 lookups, mean 2.25, worst 3
        Misses: 23 probes in 8 lookups, mean 2.88, worst 5
        The misses are made up, so another absent key may take more probes than --worst allows.
        In C, for const unsigned char *text and size_t length:
          uint64_t key = 0;
          for (size_t i = 0; i < 8 && i < length; i++) key |= (uint64_t)text[i] << (8 * i);
          uint64_t slot = key & 0x7u;
          while (holds_another_key(slot)) slot = (slot + 1) & 0x7u;

      """
  })
}

test "a cluster that both the hash and the fold made names both" with scenarios {
  with_tool(() => {
    input = List.filled_by(16, at => "item-{at.zero_pad(3)}\n").join("") + "item-007b\n"
    result = run_command("--text --hash first-8+low-bits --probing linear --slots 32", input: input)
    expect result.exit_code == 1
    expect result.stdout == """
      Keys:   17 distinct (0 repeats ignored), text with lengths from 8 to 9
      Misses: 34 made up (your keys with an x added)
      Limit:  a mean of 3.00 probes for hits and 3.00 for misses

      PROBES for each lookup: the mean for hits, the mean for misses, and the worst one
      Means are rounded up. * meets the limit. Cost is the hash's arithmetic, in rough cycles.

      32 slots, 53% full
      hash              cost   linear hit   miss  worst
      first-8+low-bits     2         9.00  10.50     18

      FOLDS of your 17 keys: how many different numbers each one makes
      Keys with one number collide in every table, whichever hash follows the fold.

      fold     numbers  largest group with one number
      first-8       16  2 keys: "item-007", "item-007b"

      WORST CLUSTERS in the table nearest the limit: first-8+low-bits, linear probing, 32 slots, 53% full
        The fold gave the 17 keys only 16 numbers, so they can have no more homes than that.
        The keys have 1 home slot, where a random hash would give about 13.
        1. Slots 9 to 25 (17 in a row) cost 136 extra probes in hits, and 323 in misses.
           It's home to 17 keys, 17 of which share slot 9: "item-000", "item-010", "item-001", ...
           This hash gives 16 different numbers that one home.
           The fold gave 2 of them one number: "item-007", "item-007b"
           In all, the 17 keys make 16 different numbers.
           The fold gave 17 misses the same number as a key here.

      NONE PASSES: no combination meets the limit on these keys (1 tried).
        Raise the limit, or try a larger table with --slots.
        The nearest, which still breaks it, is first-8+low-bits, linear probing, 32 slots, 53% full.
        Hits:   153 probes in 17 lookups, mean 9.00, worst 17
        Misses: 357 probes in 34 lookups, mean 10.50, worst 18

      """
  })
}

const headers = "Host\nAccept\nContent-Type\nhost\nContent-Length\nETag\nCONTENT-TYPE\n"
  + "Accept-Encoding\nContent-Encoding\nHost\nCookie\netag\n"

test "with --ignore-case, a header's spellings are one key, and each fold costs more"
    with scenarios {
  with_tool(() => {
    expect csv_rows("--text --ignore-case --probing linear --slots 16 --limit 1.6", headers) == """
      first-8+low-bits,linear,16,10,8,17,5,16,69,9,fails
      first-8+multiply-top,linear,16,13,8,14,3,16,41,4,fails
      first-8+murmur,linear,16,22,8,16,4,16,56,7,fails
      last-8+low-bits,linear,16,10,8,15,5,16,60,8,fails
      last-8+multiply-top,linear,16,13,8,11,2,16,29,4,fails
      last-8+murmur,linear,16,22,8,12,4,16,40,5,fails
      fx+low-bits,linear,16,21,8,11,2,16,45,4,fails
      fx+multiply-top,linear,16,24,8,10,3,16,22,4,recommended
      fx+murmur,linear,16,33,8,11,2,16,24,3,passes
      times-31+low-bits,linear,16,41,8,12,4,16,21,3,passes
      times-31+multiply-top,linear,16,44,8,11,2,16,37,5,fails
      times-31+murmur,linear,16,53,8,11,2,16,32,5,fails
      fnv-1a+low-bits,linear,16,51,8,11,3,16,32,4,fails
      fnv-1a+multiply-top,linear,16,54,8,8,1,16,24,3,passes
      fnv-1a+murmur,linear,16,63,8,15,5,16,28,7,fails
      """
  })
}

test "without --ignore-case, each spelling is a key" with scenarios {
  with_tool(() => {
    options = "--hash first-8+multiply-top --hash fnv-1a+low-bits --probing quadratic --limit 2"
    expect csv_rows("--text {options}", headers) == """
      first-8+multiply-top,quadratic,16,6,11,17,3,22,87,8,fails
      fnv-1a+low-bits,quadratic,16,38,11,19,3,22,69,8,fails
      first-8+multiply-top,quadratic,32,6,11,16,3,22,45,4,fails
      fnv-1a+low-bits,quadratic,32,38,11,14,2,22,41,3,passes
      first-8+multiply-top,quadratic,64,6,11,15,3,22,42,4,recommended
      fnv-1a+low-bits,quadratic,64,38,11,12,2,22,25,2,passes
      """
  })
}

test "--ignore-case leaves every byte but A to Z as it is" with scenarios {
  with_tool(() => {
    options = "--ignore-case --hash first-8+low-bits --hash last-8+multiply-top --hash fx+shift-20"
      + " --hash times-31+low-bits --slots 16 --limit 2 --miss-limit 4"
    expect csv_rows("--text {options}", "A\na\nZ\nz\n@\n`\n[\n\{\nÉ\né\n_\n\u{7f}\n") == """
      first-8+low-bits,linear,16,4,10,20,7,20,64,8,recommended
      first-8+low-bits,quadratic,16,5,10,18,3,20,53,7,passes
      first-8+low-bits,double,16,9,10,15,3,20,69,7,passes
      last-8+multiply-top,linear,16,7,10,11,2,20,62,8,passes
      last-8+multiply-top,quadratic,16,8,10,11,2,20,56,7,passes
      last-8+multiply-top,double,16,12,10,11,2,20,51,7,passes
      fx+shift-20,linear,16,9,10,13,3,20,46,5,passes
      fx+shift-20,quadratic,16,10,10,14,4,20,53,9,passes
      fx+shift-20,double,16,14,10,15,4,20,43,7,passes
      times-31+low-bits,linear,16,9,10,18,5,20,31,3,passes
      times-31+low-bits,quadratic,16,10,10,16,3,20,31,3,passes
      times-31+low-bits,double,16,14,10,16,3,20,37,6,passes
      """
  })
}

test "--ignore-case covers the misses that are given" with scenarios {
  with_tool(() => {
    scenarios.write_file(
      "absent.txt",
      each("join\nhaving\norder\n", "JOIN\nfROM\nHaving\njoin\nordeR"),
    )
    options = "--ignore-case --hash times-31+murmur --hash fnv-1a+low-bits --slots 4 --limit 3"
      + " --misses absent.txt"
    expect csv_rows("--text {options}", "SELECT\r\nFrom\r\nwhere\r\nselect\r\nFROM\r\nWHERE\r\n")
      == """
        times-31+murmur,linear,4,33,3,6,3,3,8,4,passes
        times-31+murmur,quadratic,4,34,3,6,3,3,6,4,passes
        times-31+murmur,double,4,38,3,6,3,3,10,4,fails
        fnv-1a+low-bits,linear,4,26,3,4,2,3,8,4,recommended
        fnv-1a+low-bits,quadratic,4,27,3,4,2,3,8,4,passes
        fnv-1a+low-bits,double,4,31,3,5,2,3,9,4,passes
        """
  })
}

test "a report that ignores case says so, and shows each key's first spelling" with scenarios {
  with_tool(() => {
    options = "--hash first-8+multiply-top --probing linear --slots 8 --limit 1.2"
    input =
      "Content-Type\nHost\nCONTENT-LENGTH\ncontent-type\nContent-Encoding\nHOST\nContent-Length\n"
    result = run_command("--text --ignore-case {options}", input: input)
    expect result.exit_code == 1
    expect result.stdout == """
      Keys:   4 distinct (3 repeats ignored), text with lengths from 4 to 16, ignoring case
      Misses: 8 made up (your keys with an x added)
      Limit:  a mean of 1.20 probes for hits and 1.20 for misses

      PROBES for each lookup: the mean for hits, the mean for misses, and the worst one
      Means are rounded up. * meets the limit. Cost is the hash's arithmetic, in rough cycles.

      8 slots, 50% full
      hash                  cost   linear hit  miss  worst
      first-8+multiply-top    13         1.75  3.75      5

      FOLDS of your 4 keys: how many different numbers each one makes
      Keys with one number collide in every table, whichever hash follows the fold.

      fold     numbers  largest group with one number
      first-8        2  3 keys: "Content-Type", "CONTENT-LENGTH", "Content-Encoding"

      WORST CLUSTERS in the table nearest the limit: first-8+multiply-top, linear probing, 8 slots, 50% full
        The fold gave the 4 keys only 2 numbers, so they can have no more homes than that.
        The keys have 2 home slots, where a random hash would give about 2.
        1. Slots 5 to 0 (4 in a row, around the end) cost 3 extra probes in hits, and 22 in misses.
           It's home to 4 keys, 3 of which share slot 5: "Content-Type", "CONTENT-LENGTH", "Content-Encoding"
           The fold gave 3 of them one number: "Content-Type", "CONTENT-LENGTH", "Content-Encoding"
           In all, the 4 keys make 2 different numbers.
           The fold gave 3 misses the same number as a key here.

      NONE PASSES: no combination meets the limit on these keys (1 tried).
        Raise the limit, or try a larger table with --slots.
        The nearest, which still breaks it, is first-8+multiply-top, linear probing, 8 slots, 50% full.
        Hits:   7 probes in 4 lookups, mean 1.75, worst 3
        Misses: 30 probes in 8 lookups, mean 3.75, worst 5

      """
  })
}

test "clusters aren't put down to chance in a table with too few home slots for it" with scenarios {
  with_tool(() => {
    (options, input) = each(
      ("--text", List.filled_by(1000, at => "var{at + 1}\n").join("")),
      ("--text", seq(1, 1, 5000)),
      ("--probing double", seq(0, 100, 39_900)),
    )
    (_, some(section)) = run_command(options, input: input).stdout.cut_text("the recommended table")
      else panic("some table passes")
    expect section.count(
      "No key pattern stands out, but the table has too few home slots for chance.\n"
    ) == 3
  })
}

// What the `Keys:` line says after its counts.
fn shown_range(report: Str) -> Text { copy (report.lines()[0].cut_text("ignored), ").1 else "") }

test "integer keys are shown as the file has them" with scenarios {
  with_tool(() => {
    (options, input, range) = each(
      ("", "1700000000000\n", "only 1700000000000"),
      ("", seq(-100, 1, -1), "from -100 to -1 in steps of 1"),
      ("", "0x1000\n0x1100\n0x1200\n", "from 0x1000 to 0x1200 in steps of 256"),
      ("--hex", "10\n20\n", "from 0x10 to 0x20"),
      ("--hex", "-a\n", "only -0xa"),
      ("", "1\n2\n0X2\n", "from 0x1 to 0x2"),
      ("--misses absent", "5 # -0x5\n18446744073709551615\n", "from 5 to 18446744073709551615"),
      ("", "-0\n18446744073709551615\n", "from -1 to 0"),
      ("", "18446744073709551613\n0\n3\n", "from 0 to 18446744073709551613"),
      ("", "-9223372036854775808\n1\n", "from -9223372036854775808 to 1"),
      ("", "-1\n0x8000000000000000\n", "from -0x8000000000000000 to -0x1"),
    )
    expect shown_range(run_command("--hash murmur --slots 256 {options}", input: input).stdout)
      == range
  })
}

test "a cluster's timestamps are in decimal, though a comment has hex" with scenarios {
  with_tool(() => {
    input = "# from 0x18bcfe56800, in ms since 1970-01-01\n"
      + seq(1_700_000_000_000, 1000, 1_700_000_011_000)
    result = run_command("--hash low-bits --probing linear --slots 32 --limit 1.5", input: input)
    expect result.exit_code == 1
    expect shown_range(result.stdout) == "from 1700000000000 to 1700000011000 in steps of 1000"
    expect result.stdout.lines().filter(line => line.contains("It's home")).map(line => line.trim())
      == [
        "It's home to 3 keys, 3 of which share slot 16: 1700000002000, 1700000006000, 1700000010000",
        "It's home to 3 keys, 3 of which share slot 0: 1700000000000, 1700000004000, 1700000008000",
        "It's home to 3 keys, 3 of which share slot 8: 1700000001000, 1700000005000, 1700000009000",
      ]
  })
}

test "a mixed file is shown in one notation" with scenarios {
  with_tool(() => {
    input = "-1\n0x1000\n0x1010\n4128\n0x1100\n0x1200\n"
    result = run_command("--hash low-bits --probing linear --slots 16", input: input)
    expect result.exit_code == 1 and shown_range(result.stdout) == "from -0x1 to 0x1200"
    expect result.stdout.contains("5 of which share slot 0: 0x1000, 0x1010, 0x1020, ...\n")
    expect result.stdout.contains("Misses: 64,553 probes in 20,000 lookups")
  })
}

// A key's line. With a minus sign, the key is the number's two's complement.
data Written { number: u64, has_minus: Bool, prefix: Prefix, has_comment: Bool }

table Prefix | text: Str {
  bare       | ""
  lower      | "0x"
  upper      | "0X"
}

fn Written.magnitude(self) -> u64 {
  if @has_minus { min(@number, 1 << 63) } else { @number }
}

fn Written.key(self) -> u64 {
  if @has_minus { u64(0) -% @magnitude() } else { @magnitude() }
}

fn Written.line(self, has_hex_option: Bool) -> Text {
  digits = if has_hex_option or @prefix is not :bare {
    @magnitude().hex(1)
  } else {
    "{@magnitude()}"
  }

  comment = if @has_comment { " # -0x1" } else { "" }
  "{if @has_minus { "-" } else { "" }}{@prefix.text}{digits}{comment}\n"
}

// Most lines are plain, so that one of the marked ones often decides how all are shown.
test "every key in a report is one of the file's, in the notation that the rule gives" (
  numbers: List<u64>,
  marked: [Written; 2],
  has_hex_option: Bool,
) with scenarios {
  var lines = numbers.first_items(30).map(number => {
    Written { number, has_minus: false, prefix: :bare, has_comment: false }
  })

  for line in marked { lines.insert(Sim.below(lines.size + 1), line) }
  is_hex = has_hex_option or lines.any(line => line.prefix is not :bare)
  is_signed = lines.any(line => line.has_minus)
  sign_bit: u64 = if is_signed { 1 << 63 } else { 0 }
  in_order = Set.of(lines.map(line => line.key())).into_list().sorted_by(key => key ^ sign_bit)
  shown = in_order.map(key => {
    (sign, magnitude) = if key & sign_bit != 0 { ("-", u64(0) -% key) } else { ("", key) }
    if is_hex { "{sign}0x{magnitude.hex(1)}" } else { "{sign}{magnitude}" }
  })

  var step: u64 = 0
  for key in in_order { step = step.gcd(key -% in_order[0]) }
  is_series = every at in 1..in_order.size { in_order[at] -% in_order[at - 1] == step }
  ends = "from {shown[0]} to {shown[shown.size - 1]}"
  range = match shown.size {
    1 => "only {shown[0]}"
    2 => ends
    _ if is_series => "{ends} in steps of {step}"
    _ if step > 1 => "{ends}, all a multiple of {step} apart"
    else => ends
  }

  with_tool(() => {
    // Some number in this range isn't a key.
    scenarios.write_file("absent", List.filled_by(40, number => "-0x{number}\n").join(""))
    options = "--misses absent --hash low-bits --probing linear --slots 64"
      + if has_hex_option { " --hex" } else { "" }
    input = lines.map(line => line.line(has_hex_option)).join("")
    report = run_command(options, input: input).stdout
    expect shown_range(report) == range
    for line in report.lines().filter(line => line.contains("It's home to")) {
      for example in (line.cut_text(": ").1 else "").split_text(", ") {
        expect example == "..." or shown.has(example)
      }
    }
  })
}

test "a report on a hex file with a mark, comments, signs and CR LF" with scenarios {
  with_tool(() => {
    scenarios.write_file(
      "handles.txt",
      "\u{feff}# open handles\r\n10\r\n0X20\r\n\r\n  30 # spare\r\n-10\r\n0x010\r\n",
    )
    scenarios.write_file("absent.txt", "40\n50\n20\n40\n")
    options = "--hex --misses absent.txt --hash shift-4 --probing quadratic --slots 8"
    result = run_command("handles.txt {options}")
    expect result.exit_code == 0
    expect result.stdout == """
      Keys:   4 distinct (1 repeat ignored), from -0x10 to 0x30, all a multiple of 16 apart
      Misses: 2 from your file (1 repeat and 1 stored key ignored)
      Limit:  a mean of 3.00 probes for hits and 3.00 for misses

      PROBES for each lookup: the mean for hits, the mean for misses, and the worst one
      Means are rounded up. * meets the limit. Cost is the hash's arithmetic, in rough cycles.

      8 slots, 50% full
      hash     cost   quadratic hit  miss  worst
      shift-4     2            1.00  1.00      1*

      INPUT BITS with 8 slots, found by flipping each bit of 4 keys
      # moved at least half of them to another slot, ~ moved fewer, and . moved none.
      x varies among your keys. Keys that differ only in weak bits (~ and .) tend to collide.

      bit        63            48 47            32 31            16 15             0
      your keys  xxxxxxxxxxxxxxxx xxxxxxxxxxxxxxxx xxxxxxxxxxxxxxxx xxxxxxxxxxxx0000  weak, yet varying
      shift-4    ................ ................ ................ .........###....  7-63

      WORST CLUSTERS in the recommended table: shift-4, quadratic probing, 8 slots, 50% full
        The keys have 4 home slots, where a random hash would give about 3.
        There are none: every lookup took one probe.

      RECOMMENDED: shift-4, quadratic probing, 8 slots, 50% full
        It's the cheapest that meets the limit, which 1 of 1 combinations did.
        Hits:   4 probes in 4 lookups, mean 1.00, worst 1
        Misses: 2 probes in 2 lookups, mean 1.00, worst 1
        In C, for a uint64_t key:
          uint64_t slot = (key >> 4) & 0x7u;
          uint64_t step = 1;
          while (holds_another_key(slot)) slot = (slot + step++) & 0x7u;

      """
  })
}

test "a report explains the cheapest table that failed, the slowest and the recommended one"
    with scenarios {
  with_tool(() => {
    scenarios.write_file(
      "absent.txt",
      "0x1400000014\n0x1500000015\n0x1600000016\n0x1700000017\n0x100000000\n0x100000002\n",
    )
    input = List.filled_by(20, at => "0x{(at * 0x1_0000_0001).hex(1)}\n").join("")
    options = "--misses absent.txt --hash low-bits --hash xor-shift-32 --hash multiply-top"
      + " --probing linear --slots 64 --limit 2"
    result = run_command(options, input: input)
    expect result.exit_code == 0
    expect result.stdout == """
      Keys:   20 distinct (0 repeats ignored), from 0x0 to 0x1300000013 in steps of 4294967297
      Misses: 6 from your file (0 repeats and 0 stored keys ignored)
      Limit:  a mean of 2.00 probes for hits and 2.00 for misses

      PROBES for each lookup: the mean for hits, the mean for misses, and the worst one
      Means are rounded up. * meets the limit. Cost is the hash's arithmetic, in rough cycles.

      64 slots, 31% full
      hash          cost   linear hit   miss  worst
      low-bits         1         1.00   7.34     21
      xor-shift-32     3        10.50  20.34     21
      multiply-top     4         1.00   1.34      2*

      INPUT BITS with 64 slots, found by flipping each bit of 20 keys
      # moved at least half of them to another slot, ~ moved fewer, and . moved none.
      x varies among your keys. Keys that differ only in weak bits (~ and .) tend to collide.

      bit           63            48 47            32 31            16 15             0
      your keys     0000000000000000 00000000000xxxxx 0000000000000000 00000000000xxxxx  weak, yet varying
      low-bits      ................ ................ ................ ..........######  32-36
      xor-shift-32  ................ ..........###### ................ ..........######  none
      multiply-top  ################ ##############~# ################ ################  33

      WORST CLUSTERS in the cheapest table that failed: low-bits, linear probing, 64 slots, 31% full
        The keys have 20 home slots, where a random hash would give about 17.
        1. Slots 0 to 19 (20 in a row) cost 0 extra probes in hits, and 38 in misses.
           It's home to 20 keys: 0x0, 0x100000001, 0x200000002, ...
           Keys that are 0x100000001 apart keep landing together (19 pairs).

      WORST CLUSTERS in the slowest table: xor-shift-32, linear probing, 64 slots, 31% full
        The keys have 1 home slot, where a random hash would give about 17.
        1. Slots 0 to 19 (20 in a row) cost 190 extra probes in hits, and 116 in misses.
           It's home to 20 keys, 20 of which share slot 0: 0x0, 0x100000001, 0x200000002, ...
           Those differ in bits 0-4, 32-36, in ways that cancel out.
           Keys that are 0x100000001 apart keep landing together (19 pairs).

      WORST CLUSTERS in the recommended table: multiply-top, linear probing, 64 slots, 31% full
        The keys have 20 home slots, where a random hash would give about 17.
        1. Slot 31 cost 0 extra probes in hits, and 1 in misses.
           It's home to 1 key: 0xd0000000d
           No key pattern stands out, so it may be chance.
        2. Slot 46 cost 0 extra probes in hits, and 1 in misses.
           It's home to 1 key: 0xf0000000f
           No key pattern stands out, so it may be chance.

      RECOMMENDED: multiply-top, linear probing, 64 slots, 31% full
        It's the cheapest that meets the limit, which 1 of 3 combinations did.
        Hits:   20 probes in 20 lookups, mean 1.00, worst 1
        Misses: 8 probes in 6 lookups, mean 1.34, worst 2
        In C, for a uint64_t key:
          uint64_t slot = (key * 0x9e3779b97f4a7c15u) >> 58;
          while (holds_another_key(slot)) slot = (slot + 1) & 0x3fu;

      """
  })
}

// There's one key in each 64, so shift-6 packs them into one run, and yet no gap is common.
test "a report on a run that's too full to be chance" with scenarios {
  with_tool(() => {
    scenarios.write_file("absent.txt", "16384\n12800\n")
    keys = [
      30, 102, 141, 242, 317, 339, 395, 456, 514, 627, 677, 711, 796, 878, 931, 982, 1037, 1121,
      1179, 1219, 1313, 1378, 1432, 1493, 1575, 1637, 1711, 1739, 1835, 1905, 1951, 2006, 2079,
      2172, 2211, 2251, 2342, 2368, 2469, 2535, 2584, 2676, 2742, 2788, 2871, 2937, 2964, 3037,
      3111, 3169, 3205, 3274, 3333, 3451, 3491, 3580, 3627, 3666, 3737, 3784, 3892, 3929, 4024,
      4067, 4119, 4205, 4279, 4329, 4377, 4457, 4492, 4551, 4637, 4707, 4766, 4815, 4906, 4950,
      5029, 5114, 5123, 5189, 5293, 5322, 5412, 5481, 5506, 5609, 5668, 5737, 5779, 5876, 5897,
      5989, 6040, 6136, 6181, 6225, 6304, 6384, 6420, 6506, 6529, 6638, 6661, 6778, 6805, 6894,
      6958, 7013, 7052, 7160, 7194, 7286, 7322, 7374, 7431, 7495, 7559, 7637, 7699, 7749, 7870,
      7903, 7977, 8004, 8079, 8165, 8244, 8281, 8381, 8409, 8478, 8568, 8628, 8702, 8708, 8796,
      8885, 8952, 8991, 9078, 9115, 9215, 9240, 9284, 9348, 9440, 9504, 9567, 9626, 9693, 9781,
      9825, 9874, 9961, 9990, 10088, 10126, 10227, 10245, 10367, 10417, 10443, 10551, 10586, 10645,
      10731, 10789, 10876, 10920, 10997, 11035, 11106, 11179, 11250, 11327, 11337, 11427, 11480,
      11525, 11634, 11664, 11746, 11783, 11861, 11963, 12028, 12083, 12145, 12187, 12224, 12315,
      12372, 12417, 12512, 12558, 12658, 12720, 12764,
    ]
    options = "--misses absent.txt --hash shift-6 --probing linear --slots 256"
    result = run_command(options, input: file_of(keys))
    expect result.exit_code == 1
    expect result.stdout == """
      Keys:   200 distinct (0 repeats ignored), from 30 to 12764
      Misses: 2 from your file (0 repeats and 0 stored keys ignored)
      Limit:  a mean of 3.00 probes for hits and 3.00 for misses

      PROBES for each lookup: the mean for hits, the mean for misses, and the worst one
      Means are rounded up. * meets the limit. Cost is the hash's arithmetic, in rough cycles.

      256 slots, 78% full
      hash     cost   linear hit    miss  worst
      shift-6     2         1.00  101.00    201

      INPUT BITS with 256 slots, found by flipping each bit of 200 keys
      # moved at least half of them to another slot, ~ moved fewer, and . moved none.
      x varies among your keys. Keys that differ only in weak bits (~ and .) tend to collide.

      bit        63            48 47            32 31            16 15             0
      your keys  0000000000000000 0000000000000000 0000000000000000 00xxxxxxxxxxxxxx  weak, yet varying
      shift-6    ................ ................ ................ ..########......  0-5

      WORST CLUSTERS in the table nearest the limit: shift-6, linear probing, 256 slots, 78% full
        The keys have 200 home slots, where a random hash would give about 139.
        1. Slots 0 to 199 (200 in a row) cost 0 extra probes in hits, and 200 in misses.
           It's home to 200 keys: 30, 102, 141, ...
           It's too full to be chance: a random hash would put about 156 keys there.

      NONE PASSES: no combination meets the limit on these keys (1 tried).
        Raise the limit, or try a larger table with --slots.
        The nearest, which still breaks it, is shift-6, linear probing, 256 slots, 78% full.
        Hits:   200 probes in 200 lookups, mean 1.00, worst 1
        Misses: 202 probes in 2 lookups, mean 101.00, worst 201

      """
  })
}

test "--save memory takes the smallest table that meets every part of the limit" with scenarios {
  with_tool(() => {
    scenarios.write_file("absent.txt", seq(1002, 2, 1028))
    keys = [
      1001, 1004, 1008, 1013, 1016, 1020, 1025, 1028, 1032, 1037, 1040, 1044, 1049, 1052, 1056,
      1061, 1064, 1068, 1073, 1076, 1080, 1085, 1088, 1092,
    ]
    options = "--misses absent.txt --hash low-bits --hash multiply-top --hash murmur"
      + " --save memory --limit 1.5 --miss-limit 4 --worst 5"
    expect csv_rows("--probing linear {options}", file_of(keys)) == """
      low-bits,linear,32,1,24,40,3,9,22,4,fails
      multiply-top,linear,32,4,24,31,3,9,16,4,recommended
      murmur,linear,32,13,24,34,4,9,36,14,fails
      low-bits,linear,64,1,24,27,2,9,13,3,passes
      multiply-top,linear,64,4,24,26,2,9,10,2,passes
      murmur,linear,64,13,24,26,2,9,12,3,passes
      low-bits,linear,128,1,24,24,1,9,9,1,passes
      multiply-top,linear,128,4,24,24,1,9,9,1,passes
      murmur,linear,128,13,24,25,2,9,12,3,passes
      """
  })
}

test "a report shortens long texts, and escapes awkward ones" with scenarios {
  with_tool(() => {
    scenarios.write_file("absent.txt", "4\n0\n")
    folder = "/srv/app/" + "deep/".repeat(20)
    input = "{folder}a.css\n{folder}b.css\n/srv/app/\"q\"\t\\\n/srv/app/\u{1b}[m\n6\n"
    shortened = `"/srv/app/deep/deep/deep/deep/deep/deep/d"..."deep/deep/deep/deep/deep/deep/deep/`
    examples = [
      shortened + `a.css" (114 bytes)`,
      shortened + `b.css" (114 bytes)`,
      `"/srv/app/\"q\"\t\\"`,
      "...",
    ].join(", ")
    options = "--misses absent.txt --hash first-8+low-bits --probing quadratic --slots 16 --limit 4"
    result = run_command("--text {options}", input: input)
    expect result.exit_code == 0
    expect result.stdout == """
      Keys:   5 distinct (0 repeats ignored), text with lengths from 1 to 114
      Misses: 2 from your file (0 repeats and 0 stored keys ignored)
      Limit:  a mean of 4.00 probes for hits and 4.00 for misses

      PROBES for each lookup: the mean for hits, the mean for misses, and the worst one
      Means are rounded up. * meets the limit. Cost is the hash's arithmetic, in rough cycles.

      16 slots, 31% full
      hash              cost   quadratic hit  miss  worst
      first-8+low-bits     2            2.20  1.50      4*

      FOLDS of your 5 keys: how many different numbers each one makes
      Keys with one number collide in every table, whichever hash follows the fold.

      fold     numbers  largest group with one number
      first-8        2  4 keys: {examples}

      WORST CLUSTERS in the recommended table: first-8+low-bits, quadratic probing, 16 slots, 31% full
        The fold gave the 5 keys only 2 numbers, so they can have no more homes than that.
        The keys have 2 home slots, where a random hash would give about 2.
        1. Slots 15 to 0 (2 in a row, around the end) cost 6 extra probes in hits, and 1 in misses.
           It's home to 4 keys, 4 of which share slot 15: {examples}
           The fold gave 4 of them one number: {examples}

      RECOMMENDED: first-8+low-bits, quadratic probing, 16 slots, 31% full
        It's the cheapest that meets the limit, which 1 of 1 combinations did.
        Hits:   11 probes in 5 lookups, mean 2.20, worst 4
        Misses: 3 probes in 2 lookups, mean 1.50, worst 2
        In C, for const unsigned char *text and size_t length:
          uint64_t key = 0;
          for (size_t i = 0; i < 8 && i < length; i++) key |= (uint64_t)text[i] << (8 * i);
          uint64_t slot = key & 0xfu;
          uint64_t step = 1;
          while (holds_another_key(slot)) slot = (slot + step++) & 0xfu;

      """
  })
}
