// These tests run the real main on a simulated machine.
import server/scenarios { CommandResult, run_command }

fn with_tool(scene: fn()) {
  scenarios.run(main, autostart: false, files: [("keys", "16\n0x10\n\n32\r\n48")], scene)
}

fn refusal(message: Str) -> CommandResult {
  CommandResult { exit_code: 2, stderr: "fitting-room: {message}\n" }
}

test "a key is counted once, however it's written" with scenarios {
  with_tool(() => {
    expect run_command("keys").stdout.starts_with("Keys: 3 distinct (1 repeat ignored)")
    expect run_command("--hex -", input: "10\n0x10\n20\n30\n") == run_command("keys")
  })
}

test "input that can't be used is refused" with scenarios {
  with_tool(() => {
    expect run_command("nowhere") == refusal("\"nowhere\": no such file or folder")
    expect run_command("", input: "# nothing\n") == refusal("standard input has no keys")
    expect run_command("", input: "1\n\n99999999999999999999\n")
      == refusal("standard input, line 3: the key doesn't fit in 64 bits")
  })
}
