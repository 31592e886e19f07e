// fitting-room [KEYS]
//
// Reads the command line and the keys, and prints the report. No other module uses a port.
import cli
import io
import system
import ./keys { Keys, Notation }
import ./patterns { Pattern }

// Tries cheap hash functions on your keys.
data Options {
  file: cli.FileOrDash?,  // 64-bit integers, one on each line (default: standard input)
  hex: Bool,              // read keys as hexadecimal even without 0x
}

Options is cli.Cli { file as "KEYS" }

// Input that can't be used, with the message for the user.
type BadInput { message: Text }

fn read_keys(path: Path?, name: Str, notation: Notation) -> Keys {
  var given = List<u64>(), line_number = 0
  io.reader_or_stdin(path).each_line(system.no_limit, line => {
    line_number += 1
    if keys.parse_line(line, notation) is some(key) { given.push(key) }
  }) catch e {
    fail match e {
      keys.BadKey(bad) => BadInput { message: "{name}, line {line_number}: {bad.message}" }
      io.Error(error) => BadInput { message: "{error}" }
    }
  }

  if given.is_empty() { fail BadInput { message: "{name} has no keys" } }
  Keys.of(given)
}

fn run(options: Options) -> Text {
  notation: Notation = if options.hex { :hex } else { :decimal }
  name = if options.file?.file() is some(file) { "{file.text()}" } else { "standard input" }
  stored = read_keys(options.file?.path(), name, notation)
  pattern = Pattern.of(stored.list)
  "Keys: {stored.list.size} distinct ({stored.repeats.with_noun("repeat")} ignored), {pattern}\n"
}

fn main() -> u8 {
  options = cli.read<Options>("fitting-room") catch e { return cli.report(e) }
  output = run(options) catch e {
    return io.report(2, "fitting-room: {system.unquoted_line(e.message)}")
  }

  io.write_stdout(output) catch e { return io.report(3, "fitting-room: output was lost: {e}") }
  0
}
