// fitting-room [KEYS]
//
// Reads the command line, prints the answer and chooses the exit code. The only other module that
// does input or output is reading.stet.
import cli
import cores
import io
import parallel
import system
import ./explanation
import ./folded { Folded }
import ./folds { Folding, HashName }
import ./hashes { Hash, SlotBits }
import ./keys { Keys, Notation, Style }
import ./misses { Misses, Source }
import ./model
import ./odd_keys { OddKeys }
import ./packed { KeyList }
import ./patterns { Pattern }
import ./reading { BadInput, Files, InputFile }
import ./report
import ./tables { Probing }
import ./text_explanation
import ./texts { TextMisses, Texts }
import ./trials { Trial }
import ./verdicts { Limit, Mean, Saving, Worst, is_cheaper, is_within }

// Tries cheap hash functions on your keys, and recommends the cheapest that meets your limit.
// Exits with 0 if one does, 1 if none does, 2 for bad input and 3 if the output was lost.
data Options {
  file: cli.FileOrDash?,   // 64-bit integers or texts, one on each line (default: standard input)
  limit: Mean = 3,         // the most probes for each lookup on average, for hits and for misses
  miss_limit: Mean?,       // a different limit for misses
  worst: Worst?,           // the most probes for any one lookup
  save: Saving = :work,    // what "cheapest" puts first
  hex: Bool,               // read keys as hexadecimal even without 0x
  text: Bool,              // take each line's bytes as a key
  ignore_case: Bool,       // with --text, read A to Z as a to z
  misses: cli.File?,       // absent keys to look up (default: made up from your keys)
  hash: List<HashName>,    // try only this hash, such as shift-3, or fx+murmur with --text
  probing: List<Probing>,  // try only this probing order
  slots: List<Slots>,      // try only this table size
  csv: Bool,               // print every table's exact totals in place of the report
}
  where not (hex and text), "--hex can't be used with --text",
    text or not ignore_case, "--ignore-case can only be used with --text",
    not text or hash.all(name => name.fold is not none),
    "with --text, --hash needs a fold before the hash, as in fx+multiply-top",
    text or hash.all(name => name.fold is none), "--hash only takes a fold with --text"

type Slots = Int
  where 2 <= it <= 1 << 32 and it.is_power_of_two(), "has to be a power of two from 2 to 4294967296"

Options is cli.Cli {
  file as "KEYS",
  limit as "--limit MEAN",
  miss_limit as "--miss-limit MEAN",
  worst as "--worst N",
  save as "--save WHAT",
  hash as "--hash NAME",
  probing as "--probing ORDER",
  slots as "--slots N"
}

fn Options.files(self) -> Files {
  Files {
    keys: if @file?.file() is some(file) { InputFile.named(file) } else { InputFile.standard() },
    misses: @misses.map(file => InputFile.named(file)),
  }
}

fn Options.notation(self) -> Notation {
  if @hex { :hex } else { :decimal }
}

fn Options.full_limit(self) -> Limit {
  Limit { hit_mean: @limit, miss_mean: @miss_limit else @limit, worst: @worst }
}

fn choose_misses(options: Options, stored: Keys, regular: KeyList, pattern: Pattern) -> Misses {
  claim if succeeds { model.are_absent(result.list.keys, stored.list.keys) }
  claim if succeeds { result.list.count() > 0 }

  file = options.files().misses else return misses.made_up(stored, regular, pattern)
  (wanted, _) = file.read_integers(options.notation())
  absent = misses.given(stored, wanted)
  if absent.list.count() == 0 { fail file.no_misses() }
  absent
}

// Returns the misses, and any warning about their file.
fn choose_text_misses(file: InputFile?, stored: Texts) -> (TextMisses, Text?) {
  claim if succeeds { model.are_absent(result.0.list, stored.distinct.keys()) }
  claim if succeeds { texts.are_normalized(result.0.list, stored.ignore_case) }
  claim if succeeds { result.0.list.size > 0 }

  given = file else return (texts.made_up_misses(stored), none)
  (wanted, warning) = given.read_texts(stored.ignore_case)
  absent = texts.given_misses(stored, wanted)
  if absent.list.is_empty() { fail given.no_misses() }
  (absent, warning)
}

fn choose_sizes(wanted: [Slots], key_count: Size) -> List<SlotBits> {
  if wanted.min() is some(slots) and slots <= key_count {
    fail BadInput {
      message: "--slots {slots} is too small: {key_count} keys need a slot each and one to spare",
    }
  }

  if not wanted.is_empty() {
    return Set.of(wanted).into_list().sorted().map(slots => SlotBits(slots.trailing_zeros()))
  }

  sizes = trials.usual_sizes(key_count)
  if sizes.is_empty() {
    fail BadInput { message: "there are too many keys for 2^32 slots" }
  }

  sizes
}

fn chosen_or_all<T: Key + Copy>(chosen: [T], all: [T]) -> List<T> {
  Set.of(if chosen.is_empty() { all } else { chosen }).into_list()
}

type Input = integers(IntegerInput) | texts(TextInput)

type IntegerInput {
  stored: Keys,
  pattern: Pattern,
  style: Style,
  odd: OddKeys?,
  absent: Misses,
  family: List<Hash>,
}
  claim model.are_absent(@absent.list.keys, @stored.list.keys)

fn try_integers(options: Options) -> (Input, List<Trial>) {
  (stored, style) = options.files().keys.read_integers(options.notation())
  pattern = Pattern.of(stored.list)
  odd = odd_keys.find(stored.list)

  // Only the misses and the shift leave out the odd keys, and only then are the others copied.
  (absent, alignment) = if odd is some(found) {
    regular = odd_keys.leave_out(stored.list, found)
    regular_pattern = Pattern.of(regular)
    (choose_misses(options, stored, regular, regular_pattern), regular_pattern.alignment())
  } else {
    (choose_misses(options, stored, stored.list, pattern), pattern.alignment())
  }

  family = chosen_or_all(options.hash.map(name => name.hash), hashes.family(alignment))
  combinations = trials.combinations(
    choose_sizes(options.slots, stored.list.count()),
    family,
    chosen_or_all(options.probing, Probing.all),
  )
  all = trials.run_all(combinations, stored.list, absent.list, cores.count())
  (:integers(IntegerInput { stored, pattern, style, odd, absent, family }), all)
}

type TextInput { stored: Texts, absent: TextMisses, each_fold: List<Folded>, warnings: List<Text> }

fn try_texts(options: Options) -> (Input, List<Trial>) {
  files = options.files()
  (stored, about_keys) = files.keys.read_texts(options.ignore_case)
  (absent, about_misses) = choose_text_misses(files.misses, stored)
  warnings = [about_keys, about_misses].filter_map(warning => warning)
  sizes = choose_sizes(options.slots, stored.distinct.size)
  family = chosen_or_all(options.hash, folds.family())
  mean_length = stored.lengths().mean
  var each_fold = List<Folded>()
  for fold in Set.of(family.filter_map(name => name.fold)) {
    folding = Folding { fold, mean_length, ignore_case: stored.ignore_case }
    each_fold.push(Folded.of(folding, stored, absent.list))
  }

  orders = chosen_or_all(options.probing, Probing.all)
  all = folded.run_all(each_fold, sizes, family, orders, cores.count())
  (:texts(TextInput { stored, absent, each_fold, warnings }), all)
}

// What was tried, and what came of it.
type Fitting { input: Input, all: List<Trial>, limit: Limit, chosen: Trial? }

fn fit(options: Options) -> Fitting {
  // The verdict is for the limit on the command line, and covers every trial in the report.
  claim if succeeds {
    result.limit.hit_mean == options.limit
      and result.limit.miss_mean == (options.miss_limit else options.limit)
      and result.limit.worst == options.worst
  }

  claim if succeeds and result.chosen is some(chosen) {
    result.all.has(chosen) and is_within(chosen, result.limit)
  }

  claim if succeeds {
    every other in result.all {
      if is_within(other, result.limit) {
        result.chosen is some(chosen) and not is_cheaper(other, chosen, options.save)
      }
    }
  }

  (input, all) = if options.text { try_texts(options) } else { try_integers(options) }
  limit = options.full_limit()
  chosen = verdicts.recommend(all, limit, options.save)
  Fitting { input, all, limit, chosen }
}

// The verdict comes last, where it's left on the screen.
fn Fitting.full_report(self, saving: Saving) -> Text {
  best = @chosen else verdicts.nearest(@all, @limit)
  slowest = @all.max_by(trial => trial.sum_of_means()) else panic("something is always tried")
  var shown = List<(Str, Trial)>()
  failure = verdicts.cheapest_failure(@all, @limit, saving)
  if failure is some(trial) and trial != best {
    shown.push(("the cheapest table that failed", trial))
  }

  if slowest != best and failure != slowest { shown.push(("the slowest table", slowest)) }
  shown.push(
    (if @chosen is none { "the table nearest the limit" } else { "the recommended table" }, best)
  )

  (clusters, overview) = parallel.both_complete(
    () => parallel.map(shown, ((role, trial)) => @input.worst_clusters(role, trial)).join(""),
    () => @input.overview(best.combination.bits),
  )

  verdict = if @chosen is none {
    report.none_passes(best, @all)
  } else {
    report.recommendation(best, @all, @limit, @input.source_of_misses())
  }

  @input.heading(@limit) + report.probe_counts(@all, @limit) + overview + clusters + verdict
}

fn Input.source_of_misses(self) -> Source {
  match self {
    :integers(input) => input.absent.source
    :texts(input) => input.absent.source
  }
}

fn Input.heading(self, limit: Limit) -> Text {
  match self {
    :integers(input) =>
      report.inputs(input.stored, input.pattern, input.style, input.odd, input.absent, limit)
    :texts(input) => report.text_inputs(input.stored, input.absent, limit)
  }
}

fn Input.overview(self, bits: SlotBits) -> Text {
  match self {
    :integers(input) => explanation.input_bits(input.family, bits, input.stored.list, input.pattern)
    :texts(input) => text_explanation.folds_section(input.each_fold, input.stored)
  }
}

fn Input.worst_clusters(self, role: Str, trial: Trial) -> Text {
  match self {
    :integers(input) => explanation.worst_clusters(
      role, trial, input.stored.list, input.absent.list, input.pattern, input.style,
    )
    :texts(input) => {
      numbers = input.each_fold.first_where(other => other.folding == trial.combination.folding)
        else panic("each trial is of one of the folds")
      text_explanation.worst_clusters(role, trial, numbers, input.stored)
    }
  }
}

fn report_lost_output(error: io.Error) -> u8 {
  io.report(3, "fitting-room: output was lost: {error}")
}

// If std/cli printed the help, losing it would exit with 101.
fn print_help(help: [LogLine]) -> u8 {
  text = help.map(line => "{line}\n").join("")
  io.write_stdout(text) catch e { return report_lost_output(e) }
  0
}

fn main() -> u8 {
  options = cli.read<Options>("fitting-room", reject_repeats: true, prints_help: false) catch e {
    return if e.reason is :help { print_help(e.help) } else { cli.report(e) }
  }

  fitting = fit(options) catch e {
    return io.report(2, "fitting-room: {system.unquoted_line(e.message)}")
  }

  output = if options.csv {
    report.csv(fitting.all, fitting.limit, fitting.chosen)
  } else {
    fitting.full_report(options.save)
  }

  io.write_stdout(output) catch e { return report_lost_output(e) }
  if fitting.input is :texts(input) {
    for warning in input.warnings {
      Log.line("fitting-room: warning: {system.unquoted_line(warning)}")
    }
  }

  if fitting.chosen is not none { return 0 }
  if options.csv { io.report(1, "fitting-room: no combination meets the limit") } else { 1 }
}
