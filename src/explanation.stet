// The layout of the worst clusters, and the words for their causes, for either kind of key.
import ./causes { Background, Cause }
import ./clusters { Cluster }
import ./report
import ./residents { Residents }
import ./sharing { Group }
import ./trials { Trial }

// `role` says why this table is shown, as in "the slowest table", and `overview` is about all of
// it. `show` gives the keys that have some numbers, as the programmer knows them.
pub fn clusters_section(
  role: Str,
  trial: Trial,
  overview: [Text],
  worst: [Cluster],
  causes_of: fn(Cluster) -> List<Cause>,
  show: fn([u64]) -> List<Text>,
) -> Text {
  var text = "\nWORST CLUSTERS in {role}: {report.title(trial)}\n"
  for line in overview { text.add("  {line}\n") }
  if worst.is_empty() { text.add("  There are none: every lookup took one probe.\n") }
  for index, cluster in worst {
    text.add("  {index + 1}. {headline(cluster, trial.combination.slots())}\n")
    if cluster.residents.count == 0 {
      text.add("     It's filled by keys that overflowed from elsewhere.\n")
    } else {
      text.add("     {home_line(cluster.residents, show)}\n")
      for line in cause_lines(causes_of(cluster), show) { text.add("     {line}\n") }
    }
  }

  text
}

pub fn home_count_line(background: Background) -> Text {
  homes = background.home_count.with_noun("home slot")
  by_chance = background.homes_by_chance().with_commas()
  "The keys have {homes}, where a random hash would give about {by_chance}."
}

fn headline(cluster: Cluster, slots: Int) -> Text {
  (start, length) = (cluster.run.start, cluster.run.length)
  place = if length == 1 {
    "Slot {start}"
  } else {
    wrapping = if start + length > slots { ", around the end" } else { "" }
    "Slots {start} to {(start + length - 1) % slots} ({length.with_commas()} in a row{wrapping})"
  }

  hits = cluster.extra_hit_probes.with_noun("extra probe")
  "{place} cost {hits} in hits, and {cluster.extra_miss_probes.with_commas()} in misses."
}

fn home_line(all: Residents, show: fn([u64]) -> List<Text>) -> Text {
  home_to = "It's home to {all.count.with_noun("key")}"
  pile = all.largest_pile else return "{home_to}: {examples(show(all.examples), all.count)}"
  sharing = "{pile.count.with_commas()} of which share slot {pile.home}"
  "{home_to}, {sharing}: {examples(show(pile.examples), pile.count)}"
}

fn cause_lines(found: [Cause], show: fn([u64]) -> List<Text>) -> List<Text> {
  if found.is_empty() { return ["No key pattern stands out, so it may be chance."] }
  found.map(cause => cause_text(cause, show))
}

fn cause_text(cause: Cause, show: fn([u64]) -> List<Text>) -> Text {
  match cause {
    :weak_bits(mask) => "Those differ only in {bit_names(mask)}, which this hash barely uses."
    :canceling_bits(mask) => "Those differ in {bit_names(mask)}, in ways that cancel out."
    :repeated_gap(gap, pairs) => {
      distance = if gap < u64(1) << 32 { "{gap}" } else { "0x{gap.hex(1)}" }
      "Keys that are {distance} apart keep landing together ({pairs.with_noun("pair")})."
    }
    :one_home(numbers) => "This hash gives {numbers.with_commas()} different numbers that one home."
    :one_number(group) =>
      "The fold gave {group.keys.with_commas()} of them one number: {members(group, show)}"
    :few_numbers(keys, numbers) =>
      "In all, the {keys.with_noun("key")} make {numbers.with_noun("different number")}."
    :overflow => "Keys that overflowed from elsewhere fill the rest of it."
    :misses_like_keys(count) =>
      "The fold gave {count.with_noun("miss", "misses")} the same number as a key here."
    :too_full(by_chance) => {
      keys = by_chance.with_noun("key")
      "It's too full to be chance: a random hash would put about {keys} there."
    }
    :too_few_homes => "No key pattern stands out, but the table has too few home slots for chance."
  }
}

pub fn members(group: Group, show: fn([u64]) -> List<Text>) -> Text {
  examples(show(List.filled(min(group.keys, residents.example_count), group.number)), group.keys)
}

fn examples(keys: [Text], out_of: Int) -> Text {
  shown = keys.join(", ")
  if out_of > keys.size { "{shown}, ..." } else { shown }
}

fn bit_names(mask: u64) -> Text {
  "{if mask.count_ones() == 1 { "bit" } else { "bits" }} {bit_ranges(mask)}"
}

// Names a mask's bits, as in "3, 12-19".
pub fn bit_ranges(mask: u64) -> Text {
  var ranges = List<Text>(), rest = mask
  while rest != 0 {
    low = rest.trailing_zeros()
    high = low + (~(rest >> low)).trailing_zeros() - 1
    ranges.push(if low == high { "{low}" } else { "{low}-{high}" })
    rest &= (u64.max_value() - 1) <<% high
  }

  if ranges.is_empty() { "none" } else { ranges.join(", ") }
}
