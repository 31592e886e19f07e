// Puts the report together from its sections, for either kind of key.
import parallel
import ./hashes { SlotBits }
import ./integer_explanation
import ./integer_input { IntegerInput }
import ./misses { Source }
import ./report
import ./text_explanation
import ./text_input { TextInput }
import ./trials { Trial }
import ./verdicts { Limit, Saving }

// What was tried, and what came of it.
pub data Fitting { all: List<Trial>, limit: Limit, saving: Saving, chosen: Trial? }

pub fn Fitting.csv(self) -> Text { report.csv(@all, @limit, @chosen) }

// The verdict comes last, where it's left on the screen.
pub fn Fitting.full_report(self, input: any Input) -> Text {
  best = @chosen else verdicts.nearest(@all, @limit)
  shown = @tables_to_explain(best)
  (clusters, overview) = parallel.both_complete(
    () => parallel.map(shown, ((role, trial)) => input.worst_clusters(role, trial)).join(""),
    () => input.overview(best.combination.bits),
  )

  verdict = if @chosen is none {
    report.none_passes(best, @all)
  } else {
    report.recommendation(best, @all, @limit, input.source_of_misses())
  }

  input.heading(@limit) + report.probe_counts(@all, @limit) + overview + clusters + verdict
}

// The tables whose clusters are shown, each just once and with the reason for it.
fn Fitting.tables_to_explain(self, best: Trial) -> List<(Str, Trial)> {
  var shown = List<(Str, Trial)>()
  failure = verdicts.cheapest_failure(@all, @limit, @saving)
  if failure is some(trial) and trial != best {
    shown.push(("the cheapest table that failed", trial))
  }

  slowest = @all.max_by(trial => trial.sum_of_means()) else panic("something is always tried")
  if slowest != best and failure != slowest { shown.push(("the slowest table", slowest)) }
  role = if @chosen is none { "the table nearest the limit" } else { "the recommended table" }
  shown.push((role, best))
  shown
}

// The parts of the answer that depend on the kind of key.
pub trait Input {
  heading(self, limit: Limit) -> Text

  // Says what the hashes make of the keys, in a table of this size.
  overview(self, bits: SlotBits) -> Text

  worst_clusters(self, role: Str, trial: Trial) -> Text
  source_of_misses(self) -> Source
  file_warnings(self) -> [Text]
}

IntegerInput is Input {
  fn heading(self, limit: Limit) -> Text { report.integer_inputs(self, limit) }

  fn overview(self, bits: SlotBits) -> Text { integer_explanation.input_bits(self, bits) }

  fn worst_clusters(self, role: Str, trial: Trial) -> Text {
    integer_explanation.worst_clusters(role, trial, self)
  }

  fn source_of_misses(self) -> Source { @absent.source }

  fn file_warnings(self) -> [Text] { [] }
}

TextInput is Input {
  fn heading(self, limit: Limit) -> Text { report.text_inputs(self, limit) }

  fn overview(self, _bits: SlotBits) -> Text { text_explanation.folds_section(@each_fold, @stored) }

  fn worst_clusters(self, role: Str, trial: Trial) -> Text {
    text_explanation.worst_clusters(role, trial, @numbers_for(trial), @stored)
  }

  fn source_of_misses(self) -> Source { @absent.source }

  fn file_warnings(self) -> [Text] { @warnings }
}
