// The part of the report that says why texts cluster. The programmer never sees the numbers that
// they fold to, so it names none of those, nor their bits or gaps.
import parallel
import unicode
import ./explanation
import ./folded { Folded }
import ./quoting
import ./residents
import ./sharing { Sharing }
import ./texts { Texts }

pub fn folds_section(each_fold: [Folded], stored: Texts) -> Text {
  var rows: List<List<Text>> = [["fold", "numbers", "largest group with one number"]]
  rows.append(parallel.map(each_fold, numbers => fold_row(numbers, stored)))
  """

    FOLDS of your {stored.distinct.size.with_noun("key")}: how many different numbers each one makes
    Keys with one number collide in every table, whichever hash follows the fold.

    {unicode.format_table(rows, [:left, :right, :left])}
    """
}

fn fold_row(numbers: Folded, stored: Texts) -> List<Text> {
  found = Sharing.of(numbers.keys, numbers.misses)
  largest = if sharing.largest(found.groups) is some(group) {
    "{group.keys.with_noun("key")}: {members(group, numbers, stored)}"
  } else {
    "none"
  }

  ["{numbers.folding.fold.label}", found.number_count.with_commas(), largest]
}

fn members(group: sharing.Group, numbers: Folded, stored: Texts) -> Text {
  wanted = List.filled(min(group.keys, residents.example_count), group.number)
  explanation.examples(keys_with(wanted, numbers, stored), group.keys)
}

// Shows a different key for each of the wanted numbers, which may repeat. They're the first in the
// file that have those.
fn keys_with(wanted: [u64], numbers: Folded, stored: Texts) -> List<Text> {
  var places = List<Int?>.filled(wanted.size, none)
  numbers.keys.each_batch((before, batch) => {
    for k, number in batch.items() {
      for at, edit place in places {
        if place is none and wanted[at] == number {
          place = before + k
          break
        }
      }
    }
  })

  places.map(place => quoting.quoted(stored.distinct.key_at(place else panic("it's some key's"))))
}
