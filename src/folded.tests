import ./hashes { Hash }
import ./plain { PlainTable }
import ./texts { texts_in }

// The texts are long and much alike, so that three of the folds give some of them one number.
test "each trial has the counts of a plain table of the texts" (hash: Hash, picks: [u8; 24]) {
  parts: List<Text> = ["Aa", "BB", "eight by", "\0"]
  lines = picks.map(pick => parts[pick % 4] + parts[pick / 4 % 4] + parts[pick / 16 % 4])
  stored = texts_in(lines[..16].join("\n"))
  wanted = texts_in(lines[16..].join("\n") + "\nC#C#C#")
  absent = texts.given_misses(stored, wanted).list

  // A fold's names needn't be together.
  family = Set.of([HashName { fold: :fx, hash }] + folds.family()).into_list()
  each_fold = Fold.all.map(fold => Folded.of(Folding { fold, mean_length: 1 }, stored, absent))
  all = run_all(each_fold, [5, 7], family, Probing.all)
  expect all.size == 2 * family.size * 3
  for at, trial in all {
    (tried, name) = (trial.combination, family[at / 3 % family.size])
    expect tried.hash_name() == name and tried.probing == Probing.all[at % 3]
    expect tried.bits == if at < all.size / 2 { 5 } else { 7 }

    fold = name.fold else panic("each has a fold")
    var table = PlainTable.of(tried, [])
    for text in stored.distinct { table.insert(fold.number(text), text) }
    for (probes, looked_up) in [(trial.hits, stored.distinct.keys()), (trial.misses, absent)] {
      counts = looked_up.map(text => table.look_up(fold.number(text), text).probes)
      expect probes.lookups == counts.size and probes.total == counts.sum()
      expect probes.worst == counts.max()
    }
  }
}
