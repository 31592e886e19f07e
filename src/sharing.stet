// The texts that a fold gives one number, which no hash or probing order can then tell apart.
import sorted/numbers
import ./packed { KeyList }

// How many keys and how many misses have this number. There's a key, and at least one other text.
pub data Group { number: u64, keys: Int, misses: Int }

pub data Sharing {
  number_count: Size,  // How many different numbers the keys make.
  groups: List<Group>,
}

pub fn Sharing.of(keys: KeyList, misses: KeyList) -> Sharing {
  (of_keys, of_misses) = (sorted_numbers(keys), sorted_numbers(misses))
  var sharing = Sharing { number_count: 0, groups: [] }, key_at = 0, miss_at = 0
  while key_at < of_keys.size {
    number = of_keys[key_at]
    miss_at += count_leading(of_misses[miss_at..], other => other < number)
    group = Group {
      number,
      keys: count_leading(of_keys[key_at..], other => other == number),
      misses: count_leading(of_misses[miss_at..], other => other == number),
    }

    if group.keys + group.misses > 1 { sharing.groups.push(group) }
    sharing.number_count += 1
    key_at += group.keys
  }

  sharing
}

// Returns the group that has the most keys, unless none has two.
pub fn largest(groups: [Group]) -> Group? {
  group = try groups.max_by(other => other.keys)
  if group.keys > 1 { group } else { none }
}

fn sorted_numbers(list: KeyList) -> List<u64> {
  var all = list.unpacked()
  numbers.sort_u64s(edit all)
  all
}

fn count_leading(all: [u64], counts: fn(u64) -> Bool) -> Int {
  all.find_where(number => not counts(number)) else all.size
}
