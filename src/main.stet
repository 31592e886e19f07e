// fitting-room [KEYS]
//
// Reads the command line, prints the answer and chooses the exit code. The only other module that
// does input or output is reading.stet.
import cli
import io
import system
import ./choices { Choices, Slots }
import ./fittings { Fitting, Input }
import ./folds { HashName }
import ./integer_input
import ./keys { Radix }
import ./reading { Files, InputFile }
import ./tables { Probing }
import ./text_input
import ./trials { Trial }
import ./verdicts { Limit, Mean, Saving, Worst, is_cheaper, is_within }

// Tries cheap hash functions on your keys, and recommends the cheapest that meets your limit.
// Exits with 0 if one does, 1 if none does, 2 for bad input and 3 if the output was lost.
data Options {
  file: cli.FileOrDash?,   // 64-bit integers or texts, one on each line (default: standard input)
  limit: Mean = 3,         // the most probes for each lookup on average, for hits and for misses
  miss_limit: Mean?,       // a different limit for misses
  worst: Worst?,           // the most probes for any one lookup
  save: Saving = :work,    // what "cheapest" puts first
  hex: Bool,               // read keys as hexadecimal even without 0x
  text: Bool,              // take each line's bytes as a key
  ignore_case: Bool,       // with --text, read A to Z as a to z
  misses: cli.File?,       // absent keys to look up (default: made up from your keys)
  hash: List<HashName>,    // try only this hash, such as shift-3, or fx+murmur with --text
  probing: List<Probing>,  // try only this probing order
  slots: List<Slots>,      // try only this table size
  csv: Bool,               // print every table's exact totals in place of the report
}
  where not (hex and text), "--hex can't be used with --text",
    text or not ignore_case, "--ignore-case can only be used with --text",
    not text or hash.all(name => name.fold is not none),
    "with --text, --hash needs a fold before the hash, as in fx+multiply-top",
    text or hash.all(name => name.fold is none), "--hash only takes a fold with --text"

Options is cli.Cli {
  file as "KEYS",
  limit as "--limit MEAN",
  miss_limit as "--miss-limit MEAN",
  worst as "--worst N",
  save as "--save WHAT",
  hash as "--hash NAME",
  probing as "--probing ORDER",
  slots as "--slots N"
}

fn Options.files(self) -> Files {
  Files {
    keys: if @file?.file() is some(file) { InputFile.named(file) } else { InputFile.standard() },
    misses: @misses.map(file => InputFile.named(file)),
  }
}

fn Options.radix(self) -> Radix {
  if @hex { :hex } else { :decimal }
}

fn Options.choices(self) -> Choices { Choices { hashes: @hash, orders: @probing, slots: @slots } }

fn Options.full_limit(self) -> Limit {
  Limit { hit_mean: @limit, miss_mean: @miss_limit else @limit, worst: @worst }
}

fn fit(take all: List<Trial>, options: Options) -> Fitting {
  // The verdict is for the limit on the command line, and covers every trial in the report.
  claim result.all == old all
  claim result.limit.hit_mean == options.limit
    and result.limit.miss_mean == (options.miss_limit else options.limit)
    and result.limit.worst == options.worst

  claim if result.chosen is some(chosen) {
    result.all.has(chosen) and is_within(chosen, result.limit)
  }

  claim every other in result.all {
    if is_within(other, result.limit) {
      result.chosen is some(chosen) and not is_cheaper(other, chosen, options.save)
    }
  }

  limit = options.full_limit()
  chosen = verdicts.recommend(all, limit, options.save)
  Fitting { all, limit, saving: options.save, chosen }
}

// Returns the exit code, or fails with bad input before anything is printed.
fn run(options: Options) -> u8 {
  if options.text {
    (input, all) = text_input.try_all(options.files(), options.ignore_case, options.choices())
    print_answer(input, fit(all, options), options.csv)
  } else {
    (input, all) = integer_input.try_all(options.files(), options.radix(), options.choices())
    print_answer(input, fit(all, options), options.csv)
  }
}

fn print_answer(input: any Input, fitting: Fitting, as_csv: Bool) -> u8 {
  output = if as_csv { fitting.csv() } else { fitting.full_report(input) }
  io.write_stdout(output) catch e { return report_lost_output(e) }
  for warning in input.file_warnings() {
    Log.line("fitting-room: warning: {system.unquoted_line(warning)}")
  }

  if fitting.chosen is not none { return 0 }
  if as_csv { io.report(1, "fitting-room: no combination meets the limit") } else { 1 }
}

fn report_lost_output(error: io.Error) -> u8 {
  io.report(3, "fitting-room: output was lost: {error}")
}

// If std/cli printed the help, losing it would exit with 101.
fn print_help(help: [LogLine]) -> u8 {
  text = help.map(line => "{line}\n").join("")
  io.write_stdout(text) catch e { return report_lost_output(e) }
  0
}

fn main() -> u8 {
  options = cli.read<Options>("fitting-room", reject_repeats: true, prints_help: false) catch e {
    return if e.reason is :help { print_help(e.help) } else { cli.report(e) }
  }

  run(options) catch e {
    io.report(2, "fitting-room: {system.unquoted_line(e.message)}")
  }
}
