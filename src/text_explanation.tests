import ./folds { Fold, Folding }

fn texts_in(file: Str) -> Texts { Texts.of(texts.lines_in(file)) }

fn folded_by(fold: Fold, stored: Texts, misses: Str) -> Folded {
  absent = texts.given_misses(stored, texts_in(misses))
  Folded.of(Folding { fold, mean_length: stored.lengths().mean }, stored, absent.list)
}

test "each fold has its count of numbers, and its largest group" {
  stored = texts_in("Aa\nuser00019\nuser00010\nBB\nuser00020\nuser00021\nuser00011\nuser00012")
  each_fold = [Fold.first_8, Fold.times_31, Fold.fnv_1a].map(fold => folded_by(fold, stored, "C#"))
  expect folds_section(each_fold, stored) == """

    FOLDS of your 8 keys: how many different numbers each one makes
    Keys with one number collide in every table, whichever hash follows the fold.

    fold      numbers  largest group with one number
    first-8         4  4 keys: "user00019", "user00010", "user00011", ...
    times-31        7  2 keys: "Aa", "BB"
    fnv-1a          8  none

    """
}
