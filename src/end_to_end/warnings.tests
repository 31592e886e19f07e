// The warnings about --worst on made-up misses, and about text that was probably misread.
import sim
import server/scenarios { run_command }
import ../main { with_tool }
import ../samples { seq }

// UTF-16 with its mark, for ASCII text.
fn utf_16(text: Str, is_big_endian: Bool) -> List<u8> {
  units = [u16(0xfeff)] + text.bytes.map(byte => u16(byte))
  units.flat_map(unit => copy (if is_big_endian { unit.be_bytes() } else { unit.le_bytes() })[..])
}

// Which of these words each line of standard error has.
fn warning_words(stderr: Str) -> List<Text> {
  words: List<Text> = ["UTF-16", "byte-order mark", "CR line endings"]
  stderr.lines().map(line => words.filter(word => line.contains(word)).join(" and "))
}

// Returns a file made of marks, parts of marks and line endings, and the warning that it's due.
fn any_text_file(key: Str) -> (List<u8>, Text?) {
  starts: List<(List<u8>, Text?)> = [
    ([0xff, 0xfe], "UTF-16"),
    ([0xfe, 0xff], "UTF-16"),
    ([0xff, 0xfe, 0xef, 0xbb, 0xbf], "UTF-16"),
    ([0xef, 0xbb, 0xbf], "byte-order mark"),
    ([0xef, 0xbb, 0xbf, 0xff, 0xfe], "byte-order mark"),
    ([], none),
    ([0xff], none),
    ([0xfe, 0xfe], none),
    ([0xef, 0xbb], none),
    ([' ', 0xff, 0xfe], none),
    ([' ', 0xef, 0xbb, 0xbf], none),
  ]
  (start, for_start) = starts[Sim.below(starts.size)]
  endings = List.filled_by(1 + Sim.below(3), _ => sim.one_of(["", "\r", "\r", "\n", "\r\n"]))
  are_all_cr = endings.has("\r") and endings.all(ending => ending == "" or ending == "\r")
  for_endings: Text? = if are_all_cr { "CR line endings" } else { none }
  (concat([start, endings.map(ending => "{key}{ending}").join("")]), for_start else for_endings)
}

test "--worst comes with a warning if the misses are made up" with scenarios {
  with_tool(() => {
    command = "--hash shift-3 --probing linear --slots 4096 --worst 200"
    result = run_command(command, input: seq(0, 8, 784) + "-1\n")
    expect result.exit_code == 0
    expect result.stdout == """
      Keys:   100 distinct (0 repeats ignored), from -1 to 784
      Odd:    1 of them, left out of the pattern (shared low bits: 3)
      Misses: 20,000 made up (10,000 like your keys, 10,000 random)
      Limit:  a mean of 3.00 probes for hits and 3.00 for misses, and 200 for any one lookup

      PROBES for each lookup: the mean for hits, the mean for misses, and the worst one
      Means are rounded up. * meets the limit. Cost is the hash's arithmetic, in rough cycles.

      4,096 slots, 2% full
      hash     cost   linear hit  miss  worst
      shift-3     2         1.00  1.66    101*

      INPUT BITS with 4,096 slots, found by flipping each bit of 100 keys
      # moved at least half of them to another slot, ~ moved fewer, and . moved none.
      x varies among your keys. Keys that differ only in weak bits (~ and .) tend to collide.

      bit        63            48 47            32 31            16 15             0
      your keys  xxxxxxxxxxxxxxxx xxxxxxxxxxxxxxxx xxxxxxxxxxxxxxxx xxxxxxxxxxxxxxxx  weak, yet varying
      shift-3    ................ ................ ................ .############...  0-2, 15-63

      WORST CLUSTERS in the recommended table: shift-3, linear probing, 4,096 slots, 2% full
        The keys have 100 home slots, where a random hash would give about 99.
        1. Slots 4095 to 98 (100 in a row, around the end) cost 0 extra probes in hits, and 13,188 in misses.
           It's home to 100 keys: -1, 0, 8, ...
           Keys that are 8 apart keep landing together (98 pairs).

      RECOMMENDED: shift-3, linear probing, 4,096 slots, 2% full
        It's the cheapest that meets the limit, which 1 of 1 combinations did.
        Hits:   100 probes in 100 lookups, mean 1.00, worst 1
        Misses: 33,188 probes in 20,000 lookups, mean 1.66, worst 101
        The misses are made up, so another absent key may take more probes than --worst allows.
        In C, for a uint64_t key:
          uint64_t slot = (key >> 3) & 0xfffu;
          while (holds_another_key(slot)) slot = (slot + 1) & 0xfffu;

      """
  })
}

test "the warning is given just when a report's recommendation met --worst on made-up misses"
    with scenarios {
  with_tool(() => {
    (worst, given, csv) = (each("", " --worst 9"), each("", " --misses absent"), each("", " --csv"))
    (limit, passes) = each((9, true), (1, false))
    table = "--hash low-bits --probing linear --slots 8"
    result = run_command("keys {table} --limit {limit}{worst}{given}{csv}")
    expect result.exit_code == if passes { 0 } else { 1 }
    is_due = passes and worst != "" and given == "" and csv == ""
    expect (result.stdout + result.stderr).count("than --worst allows") == Int(is_due)
  })
}

test "text that's likely misread is measured as it is, with a warning" with scenarios {
  with_tool(() => {
    (file, count, words) = each(
      (copy "Host\rAccept\rCookie\r".bytes, 1, "CR line endings"),
      (utf_16("Host\r\nhost\r\nAccept\r\n", false), 4, "UTF-16"),
      (utf_16("Host\nhost\nAccept\n", true), 3, "UTF-16"),
      (copy "\u{feff}Host\nhost\nAccept\n".bytes, 3, "byte-order mark"),
    )
    scenarios.write_file("headers", file)
    result = run_command("headers --text --ignore-case")
    expect result.exit_code == 0 and result.stdout.starts_with("Keys:   {count} distinct")
    expect warning_words(result.stderr) == [words] and result.stderr.contains("headers")
  })
}

test "a warning leaves the CSV as it is" with scenarios {
  with_tool(() => {
    options = "--text --csv --hash fnv-1a+low-bits --probing linear --slots 8"
    result = run_command(options, input: "Host\rAccept\rCookie\r")
    expect result.exit_code == 0
    expect result.stdout.lines()[1..] == ["fnv-1a+low-bits,linear,8,77,1,1,1,2,2,1,recommended"]
    expect warning_words(result.stderr) == ["CR line endings"]
    expect result.stderr.contains("standard input")
  })
}

test "misses that are likely misread get a warning too" with scenarios {
  with_tool(() => {
    scenarios.write_file("absent.txt", "\u{feff}Host\r\nETag\r\nAccept\r\n")
    options = "--text --csv --hash fx+multiply-top --slots 8 --misses absent.txt"
    result = run_command(options, input: "Host\r\nAccept\r\nCookie\r\n")
    expect result.exit_code == 0
    expect result.stdout.lines()[1..] == [
      "fx+multiply-top,linear,8,9,3,3,1,2,3,2,recommended",
      "fx+multiply-top,quadratic,8,10,3,3,1,2,3,2,passes",
      "fx+multiply-top,double,8,14,3,3,1,2,3,2,passes",
    ]
    expect warning_words(result.stderr) == ["byte-order mark"]
    expect result.stderr.contains("absent.txt")
  })
}

test "each input gets just the warning that it's due, whatever the verdict" (
  is_csv: Bool,
  passes: Bool,
) with scenarios {
  files = [("stored.txt", any_text_file("key")), ("absent.txt", any_text_file("miss"))]
  with_tool(() => {
    for (name, (bytes, _)) in files { scenarios.write_file(name, bytes) }

    // Each line's eighth byte is ASCII, if it has one, so every lookup starts at slot 0.
    options = "--text --hash first-8+shift-63 --slots 8 --limit {if passes { 9 } else { 1 }}"
      + if is_csv { " --csv" } else { "" }
    result = run_command("stored.txt --misses absent.txt {options}")
    expect result.exit_code == if passes { 0 } else { 1 }
    for (name, (_, due)) in files {
      about_it = result.stderr.lines().filter(line => line.contains(name)).join("\n")
      expect warning_words(about_it) == if due is some(words) { [words] } else { [] }
    }

    expect result.stderr.lines().size
      == files.count(file => file.1.1 is not none) + Int(is_csv and not passes)
  })
}
