// The report, in words and columns.
import unicode
import ./keys { Keys }
import ./misses { Misses }
import ./patterns { Pattern }
import ./trials { Probes, Trial }

pub fn inputs(stored: Keys, pattern: Pattern, absent: Misses) -> Text {
  source = match absent.source {
    :given(repeats, present) =>
      "from your file ({repeats.with_noun("repeat")} and {present.with_noun("stored key")} ignored)"
    :made_up(continuing) => {
      strays = absent.list.size - continuing
      "made up ({continuing.with_commas()} like your keys, {strays.with_commas()} random)"
    }
  }

  repeats = stored.repeats.with_noun("repeat")
  """
    Keys:   {stored.list.size.with_commas()} distinct ({repeats} ignored), {pattern}
    Misses: {absent.list.size.with_commas()} {source}

    """
}

// There's a block for each size, with a row for each hash and columns for each probing order.
pub fn probe_counts(all: [Trial]) -> Text {
  var text = "\nPROBES for each lookup: the mean for hits, the mean for misses, and the worst one\n"
  for same_size in all.chunks_by(trial => trial.combination.bits) {
    var rows = List<List<Text>>()
    for same_hash in same_size.chunks_by(trial => trial.combination.hash) {
      if rows.is_empty() { rows.push(headings(same_hash)) }
      hash = same_hash[0].combination.hash
      rows.push(["{hash}", "{hash.cost()}"] + same_hash.flat_map(trial => cells(trial)))
    }

    alignments = List.filled_by(rows[0].size, column => column_alignment(column))
    text.add("\n{size_and_load(same_size[0])}\n{unicode.format_table(rows, alignments)}")
  }

  text
}

fn column_alignment(column: Int) -> unicode.Align {
  if column == 0 { :left } else { :right }
}

fn headings(row: [Trial]) -> List<Text> {
  first: List<Text> = ["hash", "cost"]
  first + row.flat_map(trial => order_headings(trial))
}

fn order_headings(trial: Trial) -> List<Text> {
  [" {trial.combination.probing.name} hit", "miss", "worst"]
}

fn cells(trial: Trial) -> List<Text> {
  [mean(trial.hits), mean(trial.misses), "{max(trial.hits.worst, trial.misses.worst)}"]
}

fn size_and_load(trial: Trial) -> Text {
  slots = trial.combination.slots()
  "{slots.with_commas()} slots, {trial.hits.lookups * 100 / slots}% full"
}

fn mean(probes: Probes) -> Text {
  hundredths = probes.mean_hundredths()
  "{hundredths / 100}.{(hundredths % 100).zero_pad(2)}"
}
