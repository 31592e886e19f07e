// Which tables' clusters a report shows, and what it puts them down to.
import server/scenarios { run_command }
import ../main { with_tool }
import ../samples { file_of, seq }

test "a report explains the cheapest table that failed, the slowest and the recommended one"
    with scenarios {
  with_tool(() => {
    scenarios.write_file(
      "absent.txt",
      "0x1400000014\n0x1500000015\n0x1600000016\n0x1700000017\n0x100000000\n0x100000002\n",
    )
    input = List.filled_by(20, at => "0x{(at * 0x1_0000_0001).hex(1)}\n").join("")
    options = "--misses absent.txt --hash low-bits --hash xor-shift-32 --hash multiply-top"
      + " --probing linear --slots 64 --limit 2"
    result = run_command(options, input: input)
    expect result.exit_code == 0
    expect result.stdout == """
      Keys:   20 distinct (0 repeats ignored), from 0x0 to 0x1300000013 in steps of 4294967297
      Misses: 6 from your file (0 repeats and 0 stored keys ignored)
      Limit:  a mean of 2.00 probes for hits and 2.00 for misses

      PROBES for each lookup: the mean for hits, the mean for misses, and the worst one
      Means are rounded up. * meets the limit. Cost is the hash's arithmetic, in rough cycles.

      64 slots, 31% full
      hash          cost   linear hit   miss  worst
      low-bits         1         1.00   7.34     21
      xor-shift-32     3        10.50  20.34     21
      multiply-top     4         1.00   1.34      2*

      INPUT BITS with 64 slots, found by flipping each bit of 20 keys
      # moved at least half of them to another slot, ~ moved fewer, and . moved none.
      x varies among your keys. Keys that differ only in weak bits (~ and .) tend to collide.

      bit           63            48 47            32 31            16 15             0
      your keys     0000000000000000 00000000000xxxxx 0000000000000000 00000000000xxxxx  weak, yet varying
      low-bits      ................ ................ ................ ..........######  32-36
      xor-shift-32  ................ ..........###### ................ ..........######  none
      multiply-top  ################ ##############~# ################ ################  33

      WORST CLUSTERS in the cheapest table that failed: low-bits, linear probing, 64 slots, 31% full
        The keys have 20 home slots, where a random hash would give about 17.
        1. Slots 0 to 19 (20 in a row) cost 0 extra probes in hits, and 38 in misses.
           It's home to 20 keys: 0x0, 0x100000001, 0x200000002, ...
           Keys that are 0x100000001 apart keep landing together (19 pairs).

      WORST CLUSTERS in the slowest table: xor-shift-32, linear probing, 64 slots, 31% full
        The keys have 1 home slot, where a random hash would give about 17.
        1. Slots 0 to 19 (20 in a row) cost 190 extra probes in hits, and 116 in misses.
           It's home to 20 keys, 20 of which share slot 0: 0x0, 0x100000001, 0x200000002, ...
           Those differ in bits 0-4, 32-36, in ways that cancel out.
           Keys that are 0x100000001 apart keep landing together (19 pairs).

      WORST CLUSTERS in the recommended table: multiply-top, linear probing, 64 slots, 31% full
        The keys have 20 home slots, where a random hash would give about 17.
        1. Slot 31 cost 0 extra probes in hits, and 1 in misses.
           It's home to 1 key: 0xd0000000d
           No key pattern stands out, so it may be chance.
        2. Slot 46 cost 0 extra probes in hits, and 1 in misses.
           It's home to 1 key: 0xf0000000f
           No key pattern stands out, so it may be chance.

      RECOMMENDED: multiply-top, linear probing, 64 slots, 31% full
        It's the cheapest that meets the limit, which 1 of 3 combinations did.
        Hits:   20 probes in 20 lookups, mean 1.00, worst 1
        Misses: 8 probes in 6 lookups, mean 1.34, worst 2
        In C, for a uint64_t key:
          uint64_t slot = (key * 0x9e3779b97f4a7c15u) >> 58;
          while (holds_another_key(slot)) slot = (slot + 1) & 0x3fu;

      """
  })
}

// Here the fitted shift is slower still, since it packs the keys into one solid run.
test "aligned addresses have the plain mask explained, even when it isn't the slowest"
    with scenarios {
  with_tool(() => {
    aligned = List.filled_by(3000, index => "{64 * index}\n").join("")
    lines = run_command("--slots 4096 --probing linear", input: aligned).stdout.lines()
    expect lines.filter(line => line.starts_with("WORST")).map(line => line.cut(',').0) == [
      "WORST CLUSTERS in the cheapest table that failed: low-bits",
      "WORST CLUSTERS in the slowest table: shift-6",
      "WORST CLUSTERS in the recommended table: multiply-top",
    ]
  })
}

// Low-bits passes with 8 slots and fails with 16, since double hashing's steps depend on the size.
test "the cheapest table that failed goes by what's being saved" with scenarios {
  with_tool(() => {
    scenarios.write_file("absent", "191\n")
    (saving, title) = each(
      ("work", "low-bits, double probing, 16 slots"),
      ("memory", "multiply-top, double probing, 8 slots"),
    )
    command = "--misses absent --limit 1.5 --probing double --save {saving}"
    expect run_command(command, input: "21\n84\n34\n82\n").stdout
      .contains("the cheapest table that failed: {title}")
  })
}

test "a cluster that both the hash and the fold made names both" with scenarios {
  with_tool(() => {
    input = List.filled_by(16, at => "item-{at.zero_pad(3)}\n").join("") + "item-007b\n"
    result = run_command("--text --hash first-8+low-bits --probing linear --slots 32", input: input)
    expect result.exit_code == 1
    expect result.stdout == """
      Keys:   17 distinct (0 repeats ignored), text with lengths from 8 to 9
      Misses: 34 made up (your keys with an x added)
      Limit:  a mean of 3.00 probes for hits and 3.00 for misses

      PROBES for each lookup: the mean for hits, the mean for misses, and the worst one
      Means are rounded up. * meets the limit. Cost is the hash's arithmetic, in rough cycles.

      32 slots, 53% full
      hash              cost   linear hit   miss  worst
      first-8+low-bits     2         9.00  10.50     18

      FOLDS of your 17 keys: how many different numbers each one makes
      Keys with one number collide in every table, whichever hash follows the fold.

      fold     numbers  largest group with one number
      first-8       16  2 keys: "item-007", "item-007b"

      WORST CLUSTERS in the table nearest the limit: first-8+low-bits, linear probing, 32 slots, 53% full
        The fold gave the 17 keys only 16 numbers, so they can have no more homes than that.
        The keys have 1 home slot, where a random hash would give about 13.
        1. Slots 9 to 25 (17 in a row) cost 136 extra probes in hits, and 323 in misses.
           It's home to 17 keys, 17 of which share slot 9: "item-000", "item-010", "item-001", ...
           This hash gives 16 different numbers that one home.
           The fold gave 2 of them one number: "item-007", "item-007b"
           In all, the 17 keys make 16 different numbers.
           The fold gave 17 misses the same number as a key here.

      NONE PASSES: no combination meets the limit on these keys (1 tried).
        Raise the limit, or try a larger table with --slots.
        The nearest, which still breaks it, is first-8+low-bits, linear probing, 32 slots, 53% full.
        Hits:   153 probes in 17 lookups, mean 9.00, worst 17
        Misses: 357 probes in 34 lookups, mean 10.50, worst 18

      """
  })
}

// There's one key in each 64, so shift-6 packs them into one run, and yet no gap is common.
test "a report on a run that's too full to be chance" with scenarios {
  with_tool(() => {
    scenarios.write_file("absent.txt", "16384\n12800\n")
    keys = [
      30, 102, 141, 242, 317, 339, 395, 456, 514, 627, 677, 711, 796, 878, 931, 982, 1037, 1121,
      1179, 1219, 1313, 1378, 1432, 1493, 1575, 1637, 1711, 1739, 1835, 1905, 1951, 2006, 2079,
      2172, 2211, 2251, 2342, 2368, 2469, 2535, 2584, 2676, 2742, 2788, 2871, 2937, 2964, 3037,
      3111, 3169, 3205, 3274, 3333, 3451, 3491, 3580, 3627, 3666, 3737, 3784, 3892, 3929, 4024,
      4067, 4119, 4205, 4279, 4329, 4377, 4457, 4492, 4551, 4637, 4707, 4766, 4815, 4906, 4950,
      5029, 5114, 5123, 5189, 5293, 5322, 5412, 5481, 5506, 5609, 5668, 5737, 5779, 5876, 5897,
      5989, 6040, 6136, 6181, 6225, 6304, 6384, 6420, 6506, 6529, 6638, 6661, 6778, 6805, 6894,
      6958, 7013, 7052, 7160, 7194, 7286, 7322, 7374, 7431, 7495, 7559, 7637, 7699, 7749, 7870,
      7903, 7977, 8004, 8079, 8165, 8244, 8281, 8381, 8409, 8478, 8568, 8628, 8702, 8708, 8796,
      8885, 8952, 8991, 9078, 9115, 9215, 9240, 9284, 9348, 9440, 9504, 9567, 9626, 9693, 9781,
      9825, 9874, 9961, 9990, 10088, 10126, 10227, 10245, 10367, 10417, 10443, 10551, 10586, 10645,
      10731, 10789, 10876, 10920, 10997, 11035, 11106, 11179, 11250, 11327, 11337, 11427, 11480,
      11525, 11634, 11664, 11746, 11783, 11861, 11963, 12028, 12083, 12145, 12187, 12224, 12315,
      12372, 12417, 12512, 12558, 12658, 12720, 12764,
    ]
    options = "--misses absent.txt --hash shift-6 --probing linear --slots 256"
    result = run_command(options, input: file_of(keys))
    expect result.exit_code == 1
    expect result.stdout == """
      Keys:   200 distinct (0 repeats ignored), from 30 to 12764
      Misses: 2 from your file (0 repeats and 0 stored keys ignored)
      Limit:  a mean of 3.00 probes for hits and 3.00 for misses

      PROBES for each lookup: the mean for hits, the mean for misses, and the worst one
      Means are rounded up. * meets the limit. Cost is the hash's arithmetic, in rough cycles.

      256 slots, 78% full
      hash     cost   linear hit    miss  worst
      shift-6     2         1.00  101.00    201

      INPUT BITS with 256 slots, found by flipping each bit of 200 keys
      # moved at least half of them to another slot, ~ moved fewer, and . moved none.
      x varies among your keys. Keys that differ only in weak bits (~ and .) tend to collide.

      bit        63            48 47            32 31            16 15             0
      your keys  0000000000000000 0000000000000000 0000000000000000 00xxxxxxxxxxxxxx  weak, yet varying
      shift-6    ................ ................ ................ ..########......  0-5

      WORST CLUSTERS in the table nearest the limit: shift-6, linear probing, 256 slots, 78% full
        The keys have 200 home slots, where a random hash would give about 139.
        1. Slots 0 to 199 (200 in a row) cost 0 extra probes in hits, and 200 in misses.
           It's home to 200 keys: 30, 102, 141, ...
           It's too full to be chance: a random hash would put about 156 keys there.

      NONE PASSES: no combination meets the limit on these keys (1 tried).
        Raise the limit, or try a larger table with --slots.
        The nearest, which still breaks it, is shift-6, linear probing, 256 slots, 78% full.
        Hits:   200 probes in 200 lookups, mean 1.00, worst 1
        Misses: 202 probes in 2 lookups, mean 101.00, worst 201

      """
  })
}

test "clusters aren't put down to chance in a table with too few home slots for it" with scenarios {
  with_tool(() => {
    (options, input) = each(
      ("--text", List.filled_by(1000, at => "var{at + 1}\n").join("")),
      ("--text", seq(1, 1, 5000)),
      ("--probing double", seq(0, 100, 39_900)),
    )
    (_, some(section)) = run_command(options, input: input).stdout.cut_text("the recommended table")
      else panic("some table passes")
    expect section.count(
      "No key pattern stands out, but the table has too few home slots for chance.\n"
    ) == 3
  })
}
