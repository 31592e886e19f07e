// Decides what explains a cluster. If nothing does, it may be chance. explanation.stet has the
// words.
import ./clusters { Cluster }
import ./hashes { Hash, SlotBits }
import ./odds
import ./sharing { Group }

pub type Cause =
  // These are the patterns among integers.
  | weak_bits(u64)  // The pile's keys differ only in these bits, which are all weak.
  | canceling_bits(u64)  // They differ in these, which matter one at a time but cancel out.
  | repeated_gap(gap: u64, pairs: Int)  // This many neighbors are the same distance apart.

  // These are for texts.
  | one_home(numbers: Int)  // The pile's texts make this many different numbers.
  | one_number(Group)  // The fold gave these keys one number, and no group here is larger.
  | few_numbers(keys: Int, numbers: Int)  // All the cluster's keys make only this many.
  | overflow  // Other keys fill the rest of it, and they may be a group's.
  | misses_like_keys(Int)  // The fold gave this many misses the number of a key here.

  // These name no pattern, and are only given if the keys have none. They just rule out chance.
  | too_full(by_chance: Int)  // A random hash would put only this many keys in its slots.
  | too_few_homes             // A random hash would give the table's keys more homes.

// The table that a cluster is in. Texts that share a number count as one key, as they do to a hash.
pub data Background { key_count: Size, bits: SlotBits, home_count: Int }

pub fn Background.homes_by_chance(self) -> Int { odds.homes_by_chance(@key_count, @bits) }

// Whether the keys have clearly fewer home slots than a random hash would give them.
fn Background.is_crowded(self) -> Bool { 10 * @home_count < 9 * @homes_by_chance() }

// Under a plain mask, even random keys that collide differ only in weak bits. So those take the
// blame only if the table is crowded, or the pile is too large to be chance.
pub fn for_integers(cluster: Cluster, background: Background, weak_bits: u64) -> List<Cause> {
  var causes = List<Cause>()
  if cluster.residents.largest_pile is some(pile) {
    differing = pile.varying_bits
    is_large = odds.is_pile_too_large(pile.count)
    if differing & ~weak_bits == 0 {
      if is_large or background.is_crowded() { causes.push(:weak_bits(differing)) }
    } else if is_large {
      causes.push(:canceling_bits(differing & ~weak_bits))
    }
  }

  // Serial numbers make neighbors that are 1 apart, and a multiplier has gaps of its own that take
  // a key almost exactly around the table.
  if cluster.residents.common_gap is some(gap) {
    causes.push(:repeated_gap(gap.distance, gap.pairs))
  }

  if causes.is_empty() and against_chance(cluster, background) is some(cause) { causes.push(cause) }
  causes
}

// `groups` has all the table's texts that share a number.
pub fn for_texts(
  cluster: Cluster,
  background: Background,
  hash: Hash,
  groups: [Group],
) -> List<Cause> {
  (run, bits, count) = (cluster.run, background.bits, cluster.residents.count)
  here = groups.filter(group => {
    (hash.home(group.number, bits) - run.start).floor_mod(1 << bits) < run.length
  })

  var causes = List<Cause>()
  if cluster.residents.largest_pile is some(pile) {
    in_pile = here.filter(group => hash.home(group.number, bits) == pile.home)
    numbers = different_numbers(pile.count, in_pile)
    if odds.is_pile_too_large(numbers) { causes.push(:one_home(numbers)) }
  }

  if sharing.largest(here) is some(largest) {
    causes.push(:one_number(largest))
    if largest.keys < count {
      causes.push(:few_numbers(count, different_numbers(count, here)))
    }
  } else if count < run.length and sharing.largest(groups) is not none {
    causes.push(:overflow)
  }

  if causes.is_empty() and against_chance(cluster, background) is some(cause) { causes.push(cause) }

  // The misses don't make the cluster, but they add to its cost.
  misses = here.sum(group => group.misses)
  if misses > 0 { causes.push(:misses_like_keys(misses)) }
  causes
}

// How many numbers some keys make, given all the groups among them.
fn different_numbers(key_count: Int, groups: [Group]) -> Int {
  key_count - groups.sum(group => group.keys - 1)
}

fn against_chance(cluster: Cluster, background: Background) -> Cause? {
  Background { key_count, bits, home_count } = background
  length = cluster.run.length
  if odds.is_too_full(max(cluster.residents.count, length), length, key_count, bits) {
    return :too_full(odds.keys_by_chance(length, key_count, bits))
  }

  // Double hashing breaks a crowded stretch into short runs, so then only the whole table shows it.
  if odds.are_too_few_homes(home_count, key_count, bits) { :too_few_homes } else { none }
}
