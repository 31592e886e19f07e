import ./folds { Fold, Folding, HashName }
import ./hashes { Hash }
import ./tables { Probing }
import ./texts { texts_in }

fn folded_by(fold: Fold, stored: Texts, misses: Str) -> Folded {
  absent = texts.given_misses(stored, texts_in(misses))

  // The command refuses these before it folds anything.
  expect not stored.distinct.is_empty() and not absent.list.is_empty()
  Folded.of(Folding { fold, mean_length: stored.lengths().mean }, stored, absent.list)
}

test "each fold has its count of numbers, and its largest group" {
  stored = texts_in("Aa\nuser00019\nuser00010\nBB\nuser00020\nuser00021\nuser00011\nuser00012")
  each_fold = [Fold.first_8, Fold.times_31, Fold.fnv_1a].map(fold => folded_by(fold, stored, "C#"))
  expect folds_section(each_fold, stored) == """

    FOLDS of your 8 keys: how many different numbers each one makes
    Keys with one number collide in every table, whichever hash follows the fold.

    fold      numbers  largest group with one number
    first-8         4  4 keys: "user00019", "user00010", "user00011", ...
    times-31        7  2 keys: "Aa", "BB"
    fnv-1a          8  none

    """
}

// The clusters in 128 slots.
fn clusters_text(label: Str, keys: Str, misses: Str, probing: Probing = :linear) -> Text {
  name = HashName.read(label) else panic("{label} isn't a name")
  stored = texts_in(keys)
  numbers = folded_by(name.fold else panic("{label} has no fold"), stored, misses)
  trial = folded.run_all([numbers], [7], [name], [probing])[0]
  worst_clusters("this table", trial, numbers, stored)
}

fn numbered(prefix: Str, count: Size) -> Text {
  List.filled_by(count, at => "{prefix}{at}\n").join("")
}

// A "/" is 47, and a "0" is 48.
test "keys that share a number are put down to the fold" {
  expect clusters_text("first-8+low-bits", numbered("/static/", 20) + "0", "/static/x") == """

    WORST CLUSTERS in this table: first-8+low-bits, linear probing, 128 slots, 16% full
      The fold gave the 21 keys only 2 numbers, so they can have no more homes than that.
      The keys have 2 home slots, where a random hash would give about 2.
      1. Slots 47 to 67 (21 in a row) cost 209 extra probes in hits, and 21 in misses.
         It's home to 21 keys, 20 of which share slot 47: "/static/0", "/static/1", "/static/2", ...
         The fold gave 20 of them one number: "/static/0", "/static/1", "/static/2", ...
         In all, the 21 keys make 2 different numbers.
         The fold gave 1 miss the same number as a key here.

    """
}

test "a pile of different numbers is put down to the hash, without their bits or gaps" {
  expect clusters_text("first-8+low-bits", numbered("/", 20), "z") == """

    WORST CLUSTERS in this table: first-8+low-bits, linear probing, 128 slots, 15% full
      The keys have 1 home slot, where a random hash would give about 19.
      1. Slots 47 to 66 (20 in a row) cost 190 extra probes in hits, and 0 in misses.
         It's home to 20 keys, 20 of which share slot 47: "/0", "/1", "/2", ...
         This hash gives 20 different numbers that one home.

    """
}

test "no group is put down to chance or the hash, however small" (hash: Hash, count: u8) {
  keys = numbered("/static/", 2 + count % 100)
  for probing in Probing.all {
    (_, some(found)) = clusters_text("first-8+{hash}", keys, "z", probing).cut_text("  1. ")
      else panic("they collide")
    expect found.contains("The fold gave {2 + count % 100} of them one number")
    expect not ["chance", "hash", "bit", "apart"].any(word => found.contains(word))
  }
}

test "a miss that has a key's number isn't put down to chance, but one that doesn't may be" {
  expect clusters_text("times-31+murmur", "Aa", "BB\nC#").ends_with("""
    It's home to 1 key: "Aa"
         The fold gave 2 misses the same number as a key here.

    """)
  expect clusters_text("first-8+low-bits", "Aa", "Ab").contains("may be chance")
}

// The sixth key of the group goes to slot 47 + 15, and a "?" is 63.
test "a cluster that a group overflowed into isn't put down to chance" {
  text = clusters_text("first-8+low-bits", numbered("/static/", 6) + "?", ">", :quadratic)
  expect text.ends_with("""
    2. Slots 62 to 63 (2 in a row) cost 0 extra probes in hits, and 2 in misses.
         It's home to 1 key: "?"
         Keys that overflowed from elsewhere fill the rest of it.

    """)
}

// The keys that start with "0" are in the same cluster, but have the next home.
test "the hash is named with the fold once the shared slot's own keys make 16 numbers" {
  (numbers, neighbors) = (each(15, 16, 17), each("", numbered("0", 5), numbered("0static/", 5)))
  keys = numbered("/", numbers - 1) + numbered("/static/", 9) + neighbors
  lines = clusters_text("first-8+low-bits", keys, "z").lines().map(line => copy line.trim())
  expect lines[5].contains("{numbers + 8} of which share slot 47")
  if numbers < 16 {
    expect lines[6].starts_with("The fold gave 9 of them one number")
  } else {
    expect lines[6] == "This hash gives {numbers} different numbers that one home."
    expect lines[7].starts_with("The fold gave 9 of them one number")
  }
}

test "the hash isn't named for another slot than the one that's shown" {
  text = clusters_text("first-8+low-bits", numbered("/static/", 30) + numbered("0", 20), "z")
  expect text.contains("50 keys, 30 of which share slot 47") and not text.contains("This hash")
}

test "the hash is named for its pile in a cluster that a group overflowed into" {
  keys = numbered("/static/", 100) + numbered("A", 16)
  expect clusters_text("first-8+low-bits", keys, "z", :quadratic).contains("""
    16 of which share slot 65: "A0", "A1", "A2", ...
         This hash gives 16 different numbers that one home.
         Keys that overflowed from elsewhere fill the rest of it.
    """)
}
