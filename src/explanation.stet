// The part of the report that says why keys cluster.
import unicode
import ./causes { Background, Cause }
import ./clusters { Cluster, Survey }
import ./hashes { SlotBits }
import ./influence { Influence }
import ./integer_input { IntegerInput }
import ./patterns { Pattern }
import ./report
import ./residents { Residents }
import ./trials { Trial }

// With fewer keys than this, their homes could share low bits by chance.
const enough_to_judge = 16

// Draws a row of 64 bits for the keys, and one for each hash.
pub fn input_bits(input: IntegerInput, bits: SlotBits) -> Text {
  sample = influence.sample(input.stored.list)
  ruler = [63, 47, 31, 15].map(high => "{high}" + "{high - 15}".pad_start(14)).join(" ")
  var rows: List<List<Text>> = [
    ["bit", ruler],
    ["your keys", strip(bit => key_symbol(input.pattern, bit)), "weak, yet varying"],
  ]
  for hash in input.family {
    effect = Influence.of(hash, bits, sample)
    wasted = bit_ranges(effect.weak & input.pattern.varying_bits)
    rows.push(["{hash}", strip(bit => effect_symbol(effect, bit)), wasted])
  }

  """

    INPUT BITS with {(1 << bits).with_commas()} slots, found by flipping each bit of {sample.size.with_noun("key")}
    # moved at least half of them to another slot, ~ moved fewer, and . moved none.
    x varies among your keys. Keys that differ only in weak bits (~ and .) tend to collide.

    {unicode.format_table(rows, [])}
    """
}

fn strip(symbol: fn(u64) -> Char) -> Text {
  var text = ""
  for position in reverse 0..64 {
    text.push_char(symbol(u64(1) << position))
    if position % 16 == 0 and position > 0 { text.push(' ') }
  }

  text
}

fn key_symbol(pattern: Pattern, bit: u64) -> Char {
  if pattern.varying_bits & bit != 0 { 'x' } else if pattern.lowest & bit != 0 { '1' } else { '0' }
}

fn effect_symbol(effect: Influence, bit: u64) -> Char {
  if effect.dead & bit != 0 { '.' } else if effect.weak & bit != 0 { '~' } else { '#' }
}

// `role` says why this table is shown, as in "the slowest table".
pub fn worst_clusters(role: Str, trial: Trial, input: IntegerInput) -> Text {
  keys = input.stored.list
  (hash, bits) = (trial.combination.hash, trial.combination.bits)
  survey = clusters.survey(trial.combination, keys, input.absent.list)
  weak_bits = Influence.of(hash, bits, influence.sample(keys)).weak
  background = Background {
    key_count: keys.count(),
    bits,
    home_count: survey.home_count,
    weak_bits,
  }

  clusters_section(
    role,
    trial,
    spread(survey, background, input.pattern),
    survey.worst,
    cluster => {
      home = home_line(cluster.residents, shown => shown.map(key => input.style.key_text(key)))
      [home] + cause_lines(causes.find(cluster, background))
    },
  )
}

// `overview` is about the whole table, and `details` about a cluster that's home to some keys.
pub fn clusters_section(
  role: Str,
  trial: Trial,
  overview: [Text],
  worst: [Cluster],
  details: fn(Cluster) -> List<Text>,
) -> Text {
  var text = "\nWORST CLUSTERS in {role}: {report.title(trial)}\n"
  for line in overview { text.add("  {line}\n") }
  if worst.is_empty() { text.add("  There are none: every lookup took one probe.\n") }
  for index, cluster in worst {
    text.add("  {index + 1}. {headline(cluster, trial.combination.slots())}\n")
    if cluster.residents.count == 0 {
      text.add("     It's filled by keys that overflowed from elsewhere.\n")
    } else {
      for line in details(cluster) { text.add("     {line}\n") }
    }
  }

  text
}

pub fn home_count_line(background: Background) -> Text {
  homes = background.home_count.with_noun("home slot")
  by_chance = background.homes_by_chance().with_commas()
  "The keys have {homes}, where a random hash would give about {by_chance}."
}

// Says how well the keys' homes cover the whole table.
fn spread(survey: Survey, background: Background, pattern: Pattern) -> List<Text> {
  var lines: List<Text> = [home_count_line(background)]
  stuck = survey.varying_slot_bits.trailing_zeros()
  if pattern.count >= enough_to_judge and 0 < stuck < background.bits {
    aligned = "The keys share their low {pattern.alignment().with_noun("bit")}, and their"
    subject = if pattern.alignment() > 0 { aligned } else { "Their" }
    lines.push("{subject} homes are all a multiple of {1 << stuck} slots apart.")
  }

  lines
}

fn headline(cluster: Cluster, slots: Int) -> Text {
  (start, length) = (cluster.run.start, cluster.run.length)
  place = if length == 1 {
    "Slot {start}"
  } else {
    wrapping = if start + length > slots { ", around the end" } else { "" }
    "Slots {start} to {(start + length - 1) % slots} ({length.with_commas()} in a row{wrapping})"
  }

  hits = cluster.extra_hit_probes.with_noun("extra probe")
  "{place} cost {hits} in hits, and {cluster.extra_miss_probes.with_commas()} in misses."
}

pub fn home_line(all: Residents, show: fn([u64]) -> List<Text>) -> Text {
  home_to = "It's home to {all.count.with_noun("key")}"
  pile = all.largest_pile else return "{home_to}: {examples(show(all.examples), all.count)}"
  sharing = "{pile.count.with_commas()} of which share slot {pile.home}"
  "{home_to}, {sharing}: {examples(show(pile.examples), pile.count)}"
}

pub fn cause_lines(found: [Cause]) -> List<Text> {
  if found.is_empty() { return ["No key pattern stands out, so it may be chance."] }
  found.map(cause => cause_text(cause))
}

pub fn cause_text(cause: Cause) -> Text {
  match cause {
    :weak_bits(mask) => "Those differ only in {bit_names(mask)}, which this hash barely uses."
    :canceling_bits(mask) => "Those differ in {bit_names(mask)}, in ways that cancel out."
    :repeated_gap(gap, pairs) => {
      distance = if gap < u64(1) << 32 { "{gap}" } else { "0x{gap.hex(1)}" }
      "Keys that are {distance} apart keep landing together ({pairs.with_noun("pair")})."
    }
    :one_home(numbers) => "This hash gives {numbers.with_commas()} different numbers that one home."
    :too_full(by_chance) => {
      keys = by_chance.with_noun("key")
      "It's too full to be chance: a random hash would put about {keys} there."
    }
    :too_few_homes => "No key pattern stands out, but the table has too few home slots for chance."
  }
}

pub fn examples(keys: [Text], out_of: Int) -> Text {
  shown = keys.join(", ")
  if out_of > keys.size { "{shown}, ..." } else { shown }
}

fn bit_names(mask: u64) -> Text {
  "{if mask.count_ones() == 1 { "bit" } else { "bits" }} {bit_ranges(mask)}"
}

// Names a mask's bits, as in "3, 12-19".
fn bit_ranges(mask: u64) -> Text {
  var ranges = List<Text>(), rest = mask
  while rest != 0 {
    low = rest.trailing_zeros()
    high = low + (~(rest >> low)).trailing_zeros() - 1
    ranges.push(if low == high { "{low}" } else { "{low}-{high}" })
    rest &= (u64.max_value() - 1) <<% high
  }

  if ranges.is_empty() { "none" } else { ranges.join(", ") }
}
