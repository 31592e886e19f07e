// Text keys and their misses as one fold's numbers, and the trials on those.
import parallel
import ./folds { Fold, Folding, HashName }
import ./hashes { SlotBits }
import ./model
import ./packed { KeyList }
import ./tables { Combination, Probing }
import ./texts { Texts }
import ./trials { Trial }

// Numbers may repeat, and a miss may have a key's. It's their texts that tell them apart.
pub type Folded {
  pub readonly folding: Folding,
  pub readonly keys: KeyList,
  pub readonly misses: KeyList,
}
  claim model.can_be_measured(@keys, @misses) and @misses.keys.size > 0

pub fn Folded.of(folding: Folding, stored: Texts, absent: [List<u8>]) -> Folded {
  require folding.ignore_case == stored.ignore_case
  proved require model.are_absent(absent, stored.distinct.keys()) and absent.size > 0

  // So no miss is another spelling of a key, and no fold reads a capital that it should ignore.
  proved require texts.are_normalized(absent, stored.ignore_case)
  claim result.folding == folding

  // Every key and every miss is there, in order, whatever its number.
  claim is_fold_of(result.keys, folding.fold, stored.distinct.keys())
  claim is_fold_of(result.misses, folding.fold, absent)

  (fold, distinct) = (folding.fold, stored.distinct)
  keys = parallel.filled_by(distinct.size, at => fold.number(distinct.key_at(at)))
  misses = parallel.map(absent, text => fold.number(text))
  Folded {
    folding,
    keys: KeyList.of_folded(keys, proof_only(distinct.keys())),
    misses: KeyList.of_folded(misses, proof_only(absent)),
  }
}

spec fn is_fold_of(list: KeyList, fold: Fold, all: [List<u8>]) -> Bool {
  list.texts == all
    and list.keys.size == all.size
    and every at in 0..all.size { list.keys[at] == fold.number(all[at]) }
}

// Returns a trial for each size, name and probing order, in that order.
pub fn run_all(
  each_fold: [Folded],
  sizes: [SlotBits],
  family: [HashName],
  orders: [Probing],
  at_once: Int = 1,
) -> List<Trial> {
  var all = List<Trial>()
  for folded in each_fold {
    joined = family.filter(name => name.fold == folded.folding.fold).map(name => name.hash)
    wanted = trials.combinations(sizes, joined, orders)
      .map(bare => Combination { ..bare, folding: folded.folding })
    all.append(trials.run_all(wanted, folded.keys, folded.misses, at_once))
  }

  all.sorted_by(trial => {
    place = family.find(trial.combination.hash_name()) else panic("only the family was tried")
    (trial.combination.bits, place)
  })
}
