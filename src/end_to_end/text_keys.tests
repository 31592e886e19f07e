// Runs with --text.
import server/scenarios { run_command }
import ../main { csv_rows, with_tool }
import ../samples { seq }

test "each fold is tried with three hashes" with scenarios {
  with_tool(() => {
    input = List.filled_by(40, at => "user{(95 + at).zero_pad(6)}\n").join("")
    options = "--probing linear --slots 128 --limit 2"
    expect csv_rows("--text {options}", input) == """
      first-8+low-bits,linear,128,2,40,820,40,80,3160,41,fails
      first-8+multiply-top,linear,128,5,40,645,35,80,1410,36,fails
      first-8+murmur,linear,128,14,40,645,35,80,1330,36,fails
      last-8+low-bits,linear,128,2,40,820,40,80,2760,41,fails
      last-8+multiply-top,linear,128,5,40,44,3,80,156,4,recommended
      last-8+murmur,linear,128,14,40,50,6,80,188,9,fails
      fx+low-bits,linear,128,11,40,195,10,80,430,11,fails
      fx+multiply-top,linear,128,14,40,43,2,80,127,4,passes
      fx+murmur,linear,128,23,40,47,3,80,120,4,passes
      times-31+low-bits,linear,128,31,40,55,4,80,278,11,fails
      times-31+multiply-top,linear,128,34,40,44,3,80,130,4,passes
      times-31+murmur,linear,128,43,40,50,5,80,143,9,passes
      fnv-1a+low-bits,linear,128,41,40,45,3,80,120,5,passes
      fnv-1a+multiply-top,linear,128,44,40,40,1,80,105,4,passes
      fnv-1a+murmur,linear,128,53,40,43,2,80,120,4,passes
      """
  })
}

test "texts with one number are two keys, and a third with it is a miss" with scenarios {
  with_tool(() => {
    scenarios.write_file("absent.txt", "C#\nBB\nC#\n")
    input = "Aa\nBB\nAa\n"
    options =
      "--hash times-31+murmur --hash fnv-1a+murmur" + " --slots 8 --limit 2 --misses absent.txt"
    expect csv_rows("--text {options}", input) == """
      times-31+murmur,linear,8,19,2,3,2,1,3,3,fails
      times-31+murmur,quadratic,8,20,2,3,2,1,3,3,fails
      times-31+murmur,double,8,24,2,3,2,1,3,3,fails
      fnv-1a+murmur,linear,8,21,2,2,1,1,1,1,recommended
      fnv-1a+murmur,quadratic,8,22,2,2,1,1,1,1,passes
      fnv-1a+murmur,double,8,26,2,2,1,1,1,1,passes
      """
  })
}

test "any line is a text key, and any hash can follow a fold" with scenarios {
  with_tool(() => {
    input =
      "name\r\nname\nName\n name\nname \n\n\r\n \n# not a comment\n1\n01\n0x1\ncafé crème brûlée"
        + "\na\rb\nexactly8\nsixteen bytes ok\nseventeen bytes!!"
    options = "--hash first-8+xor-shift-16 --hash last-8+multiply-fold --hash fx+shift-20"
      + " --hash times-31+multiply-top --hash fnv-1a+low-bits --slots 16 --limit 3 --miss-limit 8"
    expect csv_rows("--text {options}", input) == """
      first-8+xor-shift-16,linear,16,4,14,52,8,28,265,15,fails
      first-8+xor-shift-16,quadratic,16,5,14,34,5,28,200,14,recommended
      first-8+xor-shift-16,double,16,9,14,24,4,28,153,11,passes
      last-8+multiply-fold,linear,16,7,14,28,7,28,199,15,passes
      last-8+multiply-fold,quadratic,16,8,14,29,7,28,118,8,passes
      last-8+multiply-fold,double,16,12,14,19,3,28,132,8,passes
      fx+shift-20,linear,16,7,14,29,6,28,138,9,passes
      fx+shift-20,quadratic,16,8,14,26,4,28,193,14,passes
      fx+shift-20,double,16,12,14,43,10,28,161,13,fails
      times-31+multiply-top,linear,16,28,14,22,3,28,233,15,fails
      times-31+multiply-top,quadratic,16,29,14,31,9,28,169,13,passes
      times-31+multiply-top,double,16,33,14,29,10,28,148,11,passes
      fnv-1a+low-bits,linear,16,33,14,24,5,28,228,15,fails
      fnv-1a+low-bits,quadratic,16,34,14,42,7,28,178,12,passes
      fnv-1a+low-bits,double,16,38,14,25,4,28,192,14,passes
      """
  })
}

test "made-up text misses are absent, though the keys have x's" with scenarios {
  with_tool(() => {
    input = "x\nxx\na\nax\nxa\naxx\n"
    options = "--hash first-8+low-bits --hash fnv-1a+low-bits"
      + " --probing quadratic --save memory --limit 4"
    expect csv_rows("--text {options}", input) == """
      first-8+low-bits,quadratic,8,3,6,15,4,12,57,7,fails
      fnv-1a+low-bits,quadratic,8,10,6,14,5,12,53,7,fails
      first-8+low-bits,quadratic,16,3,6,12,3,12,48,4,recommended
      fnv-1a+low-bits,quadratic,16,10,6,12,5,12,32,6,passes
      first-8+low-bits,quadratic,32,3,6,12,3,12,48,4,passes
      fnv-1a+low-bits,quadratic,32,10,6,8,3,12,20,2,passes
      """
  })
}

test "over 10,000 texts have their misses made from every other one" with scenarios {
  with_tool(() => {
    input = seq(0, 1, 10_000)
    options = "--hash times-31+low-bits --hash fx+multiply-top --probing double --slots 32768"
    expect csv_rows("--text {options}", input) == """
      times-31+low-bits,double,32768,18,10001,14527,10,10002,17826,16,passes
      fx+multiply-top,double,32768,14,10001,12748,6,10002,15130,9,recommended
      """
  })
}

test "paths that start alike all take one path under first-8" with scenarios {
  with_tool(() => {
    scenarios.write_file("absent.txt", "/static/img/20.png\n")
    input = List.filled_by(20, at => "/static/img/{at}.png\n").join("")
    options = "--hash first-8+murmur --slots 64 --misses absent.txt"
    expect csv_rows("--text {options}", input, exit_code: 1) == """
      first-8+murmur,linear,64,14,20,210,20,1,21,21,fails
      first-8+murmur,quadratic,64,15,20,210,20,1,21,21,fails
      first-8+murmur,double,64,19,20,210,20,1,21,21,fails
      """
  })
}

// An "a" is 97, so three keys and their misses start at slot 1, "bo" at 2 and the x's at 0.
test "a report on text keys that was counted by hand" with scenarios {
  with_tool(() => {
    command = "--text --hash first-8+low-bits --probing linear --slots 8 --worst 5"
    expect run_command(command, input: "accounts/1\naccounts/22\nann\nann\nbo\n").stdout == """
      Keys:   4 distinct (1 repeat ignored), text with lengths from 2 to 11
      Misses: 8 made up (your keys with an x added)
      Limit:  a mean of 3.00 probes for hits and 3.00 for misses, and 5 for any one lookup

      PROBES for each lookup: the mean for hits, the mean for misses, and the worst one
      Means are rounded up. * meets the limit. Cost is the hash's arithmetic, in rough cycles.

      8 slots, 50% full
      hash              cost   linear hit  miss  worst
      first-8+low-bits     2         2.25  2.88      5*

      FOLDS of your 4 keys: how many different numbers each one makes
      Keys with one number collide in every table, whichever hash follows the fold.

      fold     numbers  largest group with one number
      first-8        3  2 keys: "accounts/1", "accounts/22"

      WORST CLUSTERS in the recommended table: first-8+low-bits, linear probing, 8 slots, 50% full
        The fold gave the 4 keys only 3 numbers, so they can have no more homes than that.
        The keys have 2 home slots, where a random hash would give about 3.
        1. Slots 1 to 4 (4 in a row) cost 5 extra probes in hits, and 15 in misses.
           It's home to 4 keys, 3 of which share slot 1: "ann", "accounts/1", "accounts/22"
           The fold gave 2 of them one number: "accounts/1", "accounts/22"
           In all, the 4 keys make 3 different numbers.
           The fold gave 2 misses the same number as a key here.

      RECOMMENDED: first-8+low-bits, linear probing, 8 slots, 50% full
        It's the cheapest that meets the limit, which 1 of 1 combinations did.
        Hits:   9 probes in 4 lookups, mean 2.25, worst 3
        Misses: 23 probes in 8 lookups, mean 2.88, worst 5
        The misses are made up, so another absent key may take more probes than --worst allows.
        In C, for const unsigned char *text and size_t length:
          uint64_t key = 0;
          for (size_t i = 0; i < 8 && i < length; i++) key |= (uint64_t)text[i] << (8 * i);
          uint64_t slot = key & 0x7u;
          while (holds_another_key(slot)) slot = (slot + 1) & 0x7u;

      """
  })
}

test "a report shortens long texts, and escapes awkward ones" with scenarios {
  with_tool(() => {
    scenarios.write_file("absent.txt", "4\n0\n")
    folder = "/srv/app/" + "deep/".repeat(20)
    input = "{folder}a.css\n{folder}b.css\n/srv/app/\"q\"\t\\\n/srv/app/\u{1b}[m\n6\n"
    shortened = `"/srv/app/deep/deep/deep/deep/deep/deep/d"..."deep/deep/deep/deep/deep/deep/deep/`
    examples = [
      shortened + `a.css" (114 bytes)`,
      shortened + `b.css" (114 bytes)`,
      `"/srv/app/\"q\"\t\\"`,
      "...",
    ].join(", ")
    options = "--misses absent.txt --hash first-8+low-bits --probing quadratic --slots 16 --limit 4"
    result = run_command("--text {options}", input: input)
    expect result.exit_code == 0
    expect result.stdout == """
      Keys:   5 distinct (0 repeats ignored), text with lengths from 1 to 114
      Misses: 2 from your file (0 repeats and 0 stored keys ignored)
      Limit:  a mean of 4.00 probes for hits and 4.00 for misses

      PROBES for each lookup: the mean for hits, the mean for misses, and the worst one
      Means are rounded up. * meets the limit. Cost is the hash's arithmetic, in rough cycles.

      16 slots, 31% full
      hash              cost   quadratic hit  miss  worst
      first-8+low-bits     2            2.20  1.50      4*

      FOLDS of your 5 keys: how many different numbers each one makes
      Keys with one number collide in every table, whichever hash follows the fold.

      fold     numbers  largest group with one number
      first-8        2  4 keys: {examples}

      WORST CLUSTERS in the recommended table: first-8+low-bits, quadratic probing, 16 slots, 31% full
        The fold gave the 5 keys only 2 numbers, so they can have no more homes than that.
        The keys have 2 home slots, where a random hash would give about 2.
        1. Slots 15 to 0 (2 in a row, around the end) cost 6 extra probes in hits, and 1 in misses.
           It's home to 4 keys, 4 of which share slot 15: {examples}
           The fold gave 4 of them one number: {examples}

      RECOMMENDED: first-8+low-bits, quadratic probing, 16 slots, 31% full
        It's the cheapest that meets the limit, which 1 of 1 combinations did.
        Hits:   11 probes in 5 lookups, mean 2.20, worst 4
        Misses: 3 probes in 2 lookups, mean 1.50, worst 2
        In C, for const unsigned char *text and size_t length:
          uint64_t key = 0;
          for (size_t i = 0; i < 8 && i < length; i++) key |= (uint64_t)text[i] << (8 * i);
          uint64_t slot = key & 0xfu;
          uint64_t step = 1;
          while (holds_another_key(slot)) slot = (slot + step++) & 0xfu;

      """
  })
}
