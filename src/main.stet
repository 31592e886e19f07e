// fitting-room [KEYS]
//
// Reads the command line and the keys, and prints the report. No other module uses a port.
import cli
import io
import system
import ./hashes { Hash, SlotBits }
import ./keys { Keys, Notation }
import ./misses { Misses }
import ./patterns { Pattern }
import ./report
import ./tables { Probing }
import ./trials

// Tries cheap hash functions on your keys.
data Options {
  file: cli.FileOrDash?,   // 64-bit integers, one on each line (default: standard input)
  hex: Bool,               // read keys as hexadecimal even without 0x
  misses: cli.File?,       // absent keys to look up (default: made up from your keys)
  hash: List<Hash>,        // try only this hash, such as multiply-top or shift-3
  probing: List<Probing>,  // try only this probing order
  slots: List<Slots>,      // try only this table size
}

type Slots = Int
  where 2 <= it <= 1 << 32 and it.is_power_of_two(), "has to be a power of two from 2 to 4294967296"

Options is cli.Cli {
  file as "KEYS", hash as "--hash NAME", probing as "--probing", slots as "--slots N"
}

// Input that can't be used, with the message for the user.
type BadInput { message: Text }

fn Options.notation(self) -> Notation {
  if @hex { :hex } else { :decimal }
}

fn read_keys(path: Path?, name: Str, notation: Notation) -> Keys {
  var given = List<u64>(), line_number = 0
  io.reader_or_stdin(path).each_line(system.no_limit, line => {
    line_number += 1
    if keys.parse_line(line, notation) is some(key) { given.push(key) }
  }) catch e {
    fail match e {
      keys.BadKey(bad) => BadInput { message: "{name}, line {line_number}: {bad.message}" }
      io.Error(error) => BadInput { message: "{error}" }
    }
  }

  if given.is_empty() { fail BadInput { message: "{name} has no keys" } }
  Keys.of(given)
}

fn choose_misses(options: Options, stored: Keys, pattern: Pattern) -> Misses {
  file = options.misses else return misses.made_up(stored, pattern)
  absent = misses.given(stored, read_keys(file.path(), file.text(), options.notation()))
  if absent.list.is_empty() {
    fail BadInput { message: "every key in {file.text()} is in the table, so none can miss" }
  }

  absent
}

fn choose_sizes(wanted: [Slots], key_count: Size) -> List<SlotBits> {
  if wanted.min() is some(slots) and slots <= key_count {
    fail BadInput {
      message: "--slots {slots} is too small: {key_count} keys need a slot each and one to spare",
    }
  }

  if not wanted.is_empty() {
    return Set.of(wanted).into_list().sorted().map(slots => SlotBits(slots.trailing_zeros()))
  }

  sizes = trials.usual_sizes(key_count)
  if sizes.is_empty() {
    fail BadInput { message: "there are too many keys for 2^32 slots" }
  }

  sizes
}

fn chosen_or_all<T: Key + Copy>(chosen: [T], all: [T]) -> List<T> {
  Set.of(if chosen.is_empty() { all } else { chosen }).into_list()
}

fn run(options: Options) -> Text {
  name = if options.file?.file() is some(file) { "{file.text()}" } else { "standard input" }
  stored = read_keys(options.file?.path(), name, options.notation())
  pattern = Pattern.of(stored.list)
  absent = choose_misses(options, stored, pattern)
  combinations = trials.combinations(
    choose_sizes(options.slots, stored.list.size),
    chosen_or_all(options.hash, hashes.family(pattern.alignment())),
    chosen_or_all(options.probing, Probing.all),
  )
  all = trials.run_all(combinations, stored.list, absent.list)
  report.inputs(stored, pattern, absent) + report.probe_counts(all)
}

fn main() -> u8 {
  options = cli.read<Options>("fitting-room") catch e { return cli.report(e) }
  output = run(options) catch e {
    return io.report(2, "fitting-room: {system.unquoted_line(e.message)}")
  }

  io.write_stdout(output) catch e { return io.report(3, "fitting-room: output was lost: {e}") }
  0
}
