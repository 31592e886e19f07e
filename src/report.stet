// The report, in words and columns.
import unicode
import ./integer_input { IntegerInput }
import ./misses { Source }
import ./odd_keys { OddKeys }
import ./recipes
import ./text_input { TextInput }
import ./trials { Probes, Trial }
import ./verdicts { Limit }

pub fn integer_inputs(input: IntegerInput, limit: Limit) -> Text {
  stored = input.stored
  range = input.pattern.describe(input.notation)
  odd_line = if input.odd is some(found) { "Odd:    {odd_text(found)}\n" } else { "" }
  """
    Keys:   {count_text(stored.list.count(), stored.repeats)}, {range}
    {odd_line}Misses: {misses_text(input.absent.list.count(), input.absent.source)}
    Limit:  {limit_text(limit)}

    """
}

pub fn text_inputs(input: TextInput, limit: Limit) -> Text {
  stored = input.stored
  lengths = stored.lengths()
  range = "from {lengths.shortest.with_commas()} to {lengths.longest.with_commas()}"
  ignoring = if stored.ignore_case { ", ignoring case" } else { "" }
  """
    Keys:   {count_text(stored.distinct.size, stored.repeats)}, text with lengths {range}{ignoring}
    Misses: {misses_text(input.absent.list.size, input.absent.source)}
    Limit:  {limit_text(limit)}

    """
}

fn count_text(distinct: Size, repeats: Size) -> Text {
  "{distinct.with_commas()} distinct ({repeats.with_noun("repeat")} ignored)"
}

fn misses_text(count: Size, source: Source) -> Text {
  origin = match source {
    :given(repeats, present) =>
      "from your file ({repeats.with_noun("repeat")} and {present.with_noun("stored key")} ignored)"
    :made_up(continuing) => {
      strays = count - continuing
      "made up ({continuing.with_commas()} like your keys, {strays.with_commas()} random)"
    }
    :with_x => "made up (your keys with an x added)"
  }

  "{count.with_commas()} {origin}"
}

fn odd_text(odd: OddKeys) -> Text {
  count = odd.count.with_commas()
  "{count} of them, left out of the pattern (shared low bits: {odd.shared.count})"
}

fn limit_text(limit: Limit) -> Text {
  means = "a mean of {limit.hit_mean} probes for hits and {limit.miss_mean} for misses"
  if limit.worst is some(most) { "{means}, and {most} for any one lookup" } else { means }
}

// There's a block for each size, with a row for each hash and columns for each probing order.
pub fn probe_counts(all: [Trial], limit: Limit) -> Text {
  var text = "\nPROBES for each lookup: the mean for hits, the mean for misses, and the worst one\n"
  text.add(
    "Means are rounded up. * meets the limit. Cost is the hash's arithmetic, in rough cycles.\n"
  )
  for same_size in all.chunks_by(trial => trial.combination.bits) {
    var rows = List<List<Text>>()
    for same_hash in same_size.chunks_by(trial => trial.combination.hash_name()) {
      if rows.is_empty() { rows.push(headings(same_hash)) }
      tried = same_hash[0].combination
      labels: List<Text> = ["{tried.hash_name()}", "{tried.hash_cost()}"]
      rows.push(labels + same_hash.flat_map(trial => cells(trial, limit)))
    }

    alignments = List.filled_by(rows[0].size, column => column_alignment(column))
    text.add("\n{size_and_load(same_size[0])}\n")
    for line in unicode.format_table(rows, alignments).lines() { text.add("{line.trim_end()}\n") }
  }

  text
}

fn column_alignment(column: Int) -> unicode.Align {
  if column == 0 { :left } else { :right }
}

fn headings(row: [Trial]) -> List<Text> {
  first: List<Text> = ["hash", "cost"]
  first + row.flat_map(trial => order_headings(trial))
}

fn order_headings(trial: Trial) -> List<Text> {
  [" {trial.combination.probing.name} hit", "miss", "worst "]
}

fn cells(trial: Trial, limit: Limit) -> List<Text> {
  mark = if limit.allows(trial) { "*" } else { " " }
  [mean(trial.hits), mean(trial.misses), "{trial.worst()}{mark}"]
}

pub fn recommendation(chosen: Trial, all: [Trial], limit: Limit, source: Source) -> Text {
  passing = all.count(trial => limit.allows(trial))
  warning = if limit.worst is not none and source is :made_up(_) | :with_x {
    "\n  The misses are made up, so another absent key may take more probes than --worst allows."
  } else {
    ""
  }

  code = recipes.c_lines(chosen.combination).map(line => "    {line}\n").join("")
  """

    RECOMMENDED: {title(chosen)}
      It's the cheapest that meets the limit, which {passing} of {all.size} combinations did.
    {exact_counts(chosen)}{warning}
      In C, for {recipes.c_inputs(chosen.combination)}:
    {code}
    """
}

pub fn none_passes(nearest: Trial, all: [Trial]) -> Text {
  """

    NONE PASSES: no combination meets the limit on these keys ({all.size} tried).
      Raise the limit, or try a larger table with --slots.
      The nearest, which still breaks it, is {title(nearest)}.
    {exact_counts(nearest)}

    """
}

pub fn title(trial: Trial) -> Text {
  tried = trial.combination
  "{tried.hash_name()}, {tried.probing.name} probing, {size_and_load(trial)}"
}

fn exact_counts(trial: Trial) -> Text {
  "  Hits:   {exact_count(trial.hits)}\n  Misses: {exact_count(trial.misses)}"
}

fn exact_count(probes: Probes) -> Text {
  totals = "{probes.total.with_noun("probe")} in {probes.lookups.with_noun("lookup")}"
  "{totals}, mean {mean(probes)}, worst {probes.worst.with_commas()}"
}

fn size_and_load(trial: Trial) -> Text {
  slots = trial.combination.slots()
  "{slots.with_commas()} slots, {trial.hits.lookups * 100 / slots}% full"
}

fn mean(probes: Probes) -> Text {
  hundredths = probes.mean_hundredths()
  "{hundredths / 100}.{(hundredths % 100).zero_pad(2)}"
}

// No cell can hold a comma or a quote, so nothing is escaped.
pub fn csv(all: [Trial], limit: Limit, chosen: Trial?) -> Text {
  var text =
    "hash,probing,slots,cost,hits,hit_probes,worst_hit,misses,miss_probes,worst_miss,verdict\n"
  for trial in all {
    tried = trial.combination
    verdict = if chosen == trial {
      "recommended"
    } else if limit.allows(trial) {
      "passes"
    } else {
      "fails"
    }

    text.add("{tried.hash_name()},{tried.probing.name},{tried.slots()},{tried.cost()},")
    for probes in [trial.hits, trial.misses] {
      text.add("{probes.lookups},{probes.total},{probes.worst},")
    }

    text.add("{verdict}\n")
  }

  text
}
