// The part of the report that says why texts cluster. The programmer never sees the numbers that
// they fold to, so it names none of those, nor their bits or gaps.
import parallel
import unicode
import ./causes { Background }
import ./clusters
import ./explanation
import ./folded { Folded }
import ./quoting
import ./sharing { Sharing }
import ./texts { Texts }
import ./trials { Trial }

pub fn folds_section(each_fold: [Folded], stored: Texts) -> Text {
  var rows: List<List<Text>> = [["fold", "numbers", "largest group with one number"]]
  rows.append(parallel.map(each_fold, numbers => fold_row(numbers, stored)))
  """

    FOLDS of your {stored.distinct.size.with_noun("key")}: how many different numbers each one makes
    Keys with one number collide in every table, whichever hash follows the fold.

    {unicode.format_table(rows, [:left, :right, :left])}
    """
}

fn fold_row(numbers: Folded, stored: Texts) -> List<Text> {
  found = Sharing.of(numbers.keys, numbers.misses)
  largest = if sharing.largest(found.groups) is some(group) {
    members = explanation.members(group, shown => keys_with(shown, numbers, stored))
    "{group.keys.with_noun("key")}: {members}"
  } else {
    "none"
  }

  ["{numbers.folding.fold.label}", found.number_count.with_commas(), largest]
}

pub fn worst_clusters(role: Str, trial: Trial, numbers: Folded, stored: Texts) -> Text {
  (hash, bits) = (trial.combination.hash, trial.combination.bits)
  survey = clusters.survey(trial.combination, numbers.keys, numbers.misses)
  Sharing { number_count, groups } = Sharing.of(numbers.keys, numbers.misses)
  background = Background { key_count: number_count, bits, home_count: survey.home_count }
  var overview = List<Text>()
  if number_count < stored.distinct.size {
    (keys, made) = (stored.distinct.size.with_noun("key"), number_count.with_noun("number"))
    overview.push("The fold gave the {keys} only {made}, so they can have no more homes than that.")
  }

  overview.push(explanation.home_count_line(background))
  explanation.clusters_section(
    role,
    trial,
    overview,
    survey.worst,
    causes_of: cluster => causes.for_texts(cluster, background, hash, groups),
    show: shown => keys_with(shown, numbers, stored),
  )
}

// Shows a different key for each of the wanted numbers, which may repeat. They're the first in the
// file that have those.
fn keys_with(wanted: [u64], numbers: Folded, stored: Texts) -> List<Text> {
  var places = List<Int?>.filled(wanted.size, none)
  numbers.keys.each_batch((before, batch) => {
    for k, number in batch.items() {
      for at, edit place in places {
        if place is none and wanted[at] == number {
          place = before + k
          break
        }
      }
    }
  })

  places.map(place => quoting.quoted(stored.spelling(place else panic("it's some key's"))))
}
