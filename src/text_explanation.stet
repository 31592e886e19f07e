// The part of the report that says why texts cluster. The programmer never sees the numbers that
// they fold to, so it names none of those, nor their bits or gaps.
import parallel
import unicode
import ./causes { Background, Cause }
import ./clusters { Cluster }
import ./explanation
import ./folded { Folded }
import ./hashes { Hash }
import ./quoting
import ./residents
import ./sharing { Group, Sharing }
import ./texts { Texts }
import ./trials { Trial }

pub fn folds_section(each_fold: [Folded], stored: Texts) -> Text {
  var rows: List<List<Text>> = [["fold", "numbers", "largest group with one number"]]
  rows.append(parallel.map(each_fold, numbers => fold_row(numbers, stored)))
  """

    FOLDS of your {stored.distinct.size.with_noun("key")}: how many different numbers each one makes
    Keys with one number collide in every table, whichever hash follows the fold.

    {unicode.format_table(rows, [:left, :right, :left])}
    """
}

fn fold_row(numbers: Folded, stored: Texts) -> List<Text> {
  found = Sharing.of(numbers.keys, numbers.misses)
  largest = if sharing.largest(found.groups) is some(group) {
    "{group.keys.with_noun("key")}: {members(group, numbers, stored)}"
  } else {
    "none"
  }

  ["{numbers.folding.fold.label}", found.number_count.with_commas(), largest]
}

// `role` says why this table is shown, as in "the slowest table".
pub fn worst_clusters(role: Str, trial: Trial, numbers: Folded, stored: Texts) -> Text {
  (hash, bits) = (trial.combination.hash, trial.combination.bits)
  survey = clusters.survey(trial.combination, numbers.keys, numbers.misses)
  Sharing { number_count, groups } = Sharing.of(numbers.keys, numbers.misses)
  background = Background {
    key_count: number_count,
    bits,
    home_count: survey.home_count,
    weak_bits: 0,
  }

  var overview = List<Text>()
  if number_count < stored.distinct.size {
    (keys, made) = (stored.distinct.size.with_noun("key"), number_count.with_noun("number"))
    overview.push("The fold gave the {keys} only {made}, so they can have no more homes than that.")
  }

  overview.push(explanation.home_count_line(background))
  explanation.clusters_section(role, trial, overview, survey.worst, cluster => {
    here = groups.filter(group => {
      (hash.home(group.number, bits) - cluster.run.start).floor_mod(1 << bits) < cluster.run.length
    })

    home = explanation.home_line(cluster.residents, shown => keys_with(shown, numbers, stored))
    [home] + cause_lines(cluster, here, hash, background, numbers, stored)
  })
}

// `here` has the groups whose home is in the cluster.
fn cause_lines(
  cluster: Cluster,
  here: [Group],
  hash: Hash,
  background: Background,
  numbers: Folded,
  stored: Texts,
) -> List<Text> {
  var lines = List<Text>()
  if cluster.residents.largest_pile is some(pile) {
    in_pile = here.filter(group => hash.home(group.number, background.bits) == pile.home)
    if causes.for_pile_of_texts(different_numbers(pile.count, in_pile)) is some(cause) {
      lines.push(explanation.cause_text(cause))
    }
  }

  (count, misses) = (cluster.residents.count, here.sum(group => group.misses))
  if sharing.largest(here) is some(largest) {
    shown = members(largest, numbers, stored)
    lines.push("The fold gave {largest.keys.with_commas()} of them one number: {shown}")
    if largest.keys < count {
      made = different_numbers(count, here)
      lines.push("In all, the {count.with_noun("key")} make {made.with_noun("different number")}.")
    }
  } else if background.key_count < stored.distinct.size and count < cluster.run.length {
    // Those may be a group's, so there's no telling that the fold had no part in it.
    lines.push("Keys that overflowed from elsewhere fill the rest of it.")
  } else if lines.is_empty() {
    found: List<Cause> = if causes.against_chance(cluster, background) is some(cause) {
      [cause]
    } else {
      []
    }

    if misses == 0 or not found.is_empty() { lines = explanation.cause_lines(found) }
  }

  if misses > 0 {
    lines.push("The fold gave {misses.with_noun("miss", "misses")} the same number as a key here.")
  }

  lines
}

// How many numbers some keys make, given all the groups among them.
fn different_numbers(key_count: Int, groups: [Group]) -> Int {
  key_count - groups.sum(group => group.keys - 1)
}

fn members(group: Group, numbers: Folded, stored: Texts) -> Text {
  wanted = List.filled(min(group.keys, residents.example_count), group.number)
  explanation.examples(keys_with(wanted, numbers, stored), group.keys)
}

// Shows a different key for each of the wanted numbers, which may repeat. They're the first in the
// file that have those.
fn keys_with(wanted: [u64], numbers: Folded, stored: Texts) -> List<Text> {
  var places = List<Int?>.filled(wanted.size, none)
  numbers.keys.each_batch((before, batch) => {
    for k, number in batch.items() {
      for at, edit place in places {
        if place is none and wanted[at] == number {
          place = before + k
          break
        }
      }
    }
  })

  places.map(place => quoting.quoted(stored.spelling(place else panic("it's some key's"))))
}
