// Input and options that end a run with exit code 2.
import server/scenarios { CommandResult, run_command }
import ../main { with_tool }
import ../samples { seq }

fn refusal(message: Str) -> CommandResult {
  CommandResult { exit_code: 2, stderr: "fitting-room: {message}\n" }
}

test "input that can't be used is refused" with scenarios {
  with_tool(() => {
    expect run_command("nowhere") == refusal("\"nowhere\": no such file or folder")
    expect run_command("", input: "# nothing\n") == refusal("standard input has no keys")
    expect run_command("", input: "1\n\n99999999999999999999\n")
      == refusal("standard input, line 3: the key doesn't fit in 64 bits")
    expect run_command("keys --misses keys")
      == refusal("every key in keys is in the table, so none can miss")
    expect run_command("--slots 8 --slots 2", input: "1\n2\n")
      == refusal("--slots 2 is too small: 2 keys need a slot each and one to spare")
    for option in [
      "--slots 12", "--slots 1", "--slots 8589934592", "--hash md5", "--probing up", "--limit 0.99",
      "--limit 1.005", "--worst 0",
    ] {
      expect run_command("keys {option}").exit_code == 2
    }
  })
}

test "text that can't be used is refused" with scenarios {
  with_tool(() => {
    expect run_command("--text nowhere") == refusal("\"nowhere\": no such file or folder")
    expect run_command("--text", input: "\n\r\n") == refusal("standard input has no keys")
    expect run_command("--text keys --misses keys")
      == refusal("every key in keys is in the table, so none can miss")
    expect run_command("--text --slots 2", input: "/static/a\n/static/b\n")
      == refusal("--slots 2 is too small: 2 keys need a slot each and one to spare")
  })
}

test "a line that isn't an integer points to --text" with scenarios {
  with_tool(() => {
    result = run_command(each("", "--hex"), input: "1\nuser000123\n")
    expect result.exit_code == 2 and result.stderr.contains("line 2: expected a")
    expect result.stderr.contains("--text")
  })
}

test "keys on lines that end in CR alone aren't lost in the first comment" with scenarios {
  with_tool(() => {
    expect run_command("", input: "16 # first\r32 # second\r48 # third\r")
      == refusal("standard input, line 1: a line has to end in LF or CR LF, and not in CR alone")
  })
}

test "a comment that goes on after a CR is refused on its own line" with scenarios {
  with_tool(() => {
    expect run_command("", input: "# ids\n1\n2 # second\r3 # third\n")
      == refusal("standard input, line 3: a line has to end in LF or CR LF, and not in CR alone")
  })
}

test "every size needs a spare slot, and repeats take none" with scenarios {
  with_tool(() => {
    expect run_command("--slots 16 --slots 4", input: "1\n2\n3\n4\n4\n")
      == refusal("--slots 4 is too small: 4 keys need a slot each and one to spare")
  })
}

test "with --ignore-case, misses that are all other spellings of keys are refused" with scenarios {
  with_tool(() => {
    scenarios.write_file("absent.txt", "HOST\naccept\n")
    expect run_command("--text --ignore-case --misses absent.txt", input: "Host\nAccept\n")
      == refusal("every key in absent.txt is in the table, so none can miss")
  })
}

test "options that don't go with the kind of key are refused" with scenarios {
  with_tool(() => {
    for (options, named) in [
      ("--text --hex", "--hex"),
      ("--ignore-case", "--ignore-case"),
      ("--ignore-case --hex", "--ignore-case"),
      ("--ignore-case --hash fx+murmur", "--ignore-case"),
      ("--text --hash multiply-top", "--hash"),
      ("--text --hash fx+murmur --hash murmur", "--hash"),
      ("--text --hash fx", "--hash"),
      ("--hash murmur --hash fx+murmur", "--text"),
    ] {
      result = run_command(options, input: "10\n")
      expect result.exit_code == 2 and result.stdout == ""
      expect result.stderr.lines()[0].contains(named)
    }
  })
}

test "a second file of misses doesn't replace the first" with scenarios {
  with_tool(() => {
    scenarios.write_file("a", seq(129, 1, 200))
    scenarios.write_file("b", seq(101, 1, 127))
    result = run_command("--misses a --misses b", input: seq(1, 1, 100))
    expect result.exit_code == 2 and result.stdout == ""
    expect result.stderr.lines()[0].contains("--misses")
  })
}

test "an option that takes one value can't be repeated, even with the same one" with scenarios {
  with_tool(() => {
    (option, first, other) = each(
      ("--misses", "absent", "keys"),
      ("--limit", "1.1", "5"),
      ("--miss-limit", "3", "5"),
      ("--worst", "2", "9"),
      ("--save", "work", "memory"),
    )
    again = option + each(" ", "=") + each(first, other)
    result = run_command("{option} {first} --csv {again}", input: "1\n2\n3\n")
    expect result.exit_code == 2 and result.stdout == ""
    expect result.stderr.lines()[0].contains("{option} was given twice")
  })
}

test "--hash, --probing and --slots can be repeated" with scenarios {
  with_tool(() => {
    lists = "--hash murmur --hash shift-4 --probing linear --probing double --slots 8 --slots 16"
    expect run_command("keys --csv {lists}").stdout.lines().size == 1 + 2 * 2 * 2
  })
}
