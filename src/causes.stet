// The patterns in a cluster's keys that explain it.
import ./clusters { Cluster }
import ./hashes { SlotBits }
import ./odds

// The last two name no pattern, and are only given if there's none. They just rule out chance.
pub type Cause =
  | weak_bits(u64)  // The pile's keys differ only in these bits, which are all weak.
  | canceling_bits(u64)  // They differ in these, which matter one at a time but cancel out.
  | repeated_gap(gap: u64, pairs: Int)  // This many neighbors are the same distance apart.
  | one_home(numbers: Int)  // The pile's texts make this many different numbers.
  | too_full(by_chance: Int)  // A random hash would put only this many keys in its slots.
  | too_few_homes  // A random hash would give the table's keys more homes.

// The table that a cluster is in. Texts that share a number count as one key, as they do to a hash.
pub data Background { key_count: Size, bits: SlotBits, home_count: Int, weak_bits: u64 }

pub fn Background.homes_by_chance(self) -> Int { odds.homes_by_chance(@key_count, @bits) }

// Whether the keys have clearly fewer home slots than a random hash would give them.
fn Background.is_crowded(self) -> Bool { 10 * @home_count < 9 * @homes_by_chance() }

// If this finds nothing, the cluster may be chance.
//
// Under a plain mask, even random keys that collide differ only in weak bits. So those take the
// blame only if the table is crowded, or the pile is too large to be chance.
pub fn find(cluster: Cluster, background: Background) -> List<Cause> {
  var causes = List<Cause>()
  if cluster.residents.largest_pile is some(pile) {
    differing = pile.varying_bits
    is_large = odds.is_pile_too_large(pile.count)
    if differing & ~background.weak_bits == 0 {
      if is_large or background.is_crowded() { causes.push(:weak_bits(differing)) }
    } else if is_large {
      causes.push(:canceling_bits(differing & ~background.weak_bits))
    }
  }

  // Serial numbers make neighbors that are 1 apart, and a multiplier has gaps of its own that take
  // a key almost exactly around the table.
  if cluster.residents.common_gap is some(gap) {
    causes.push(:repeated_gap(gap.distance, gap.pairs))
  }

  if causes.is_empty() and against_chance(cluster, background) is some(cause) { causes.push(cause) }
  causes
}

// The hash's part in a pile of texts that make this many different numbers.
pub fn for_pile_of_texts(numbers: Int) -> Cause? {
  if odds.is_pile_too_large(numbers) { :one_home(numbers) } else { none }
}

pub fn against_chance(cluster: Cluster, background: Background) -> Cause? {
  Background { key_count, bits, home_count, .. } = background
  length = cluster.run.length
  if odds.is_too_full(max(cluster.residents.count, length), length, key_count, bits) {
    return :too_full(odds.keys_by_chance(length, key_count, bits))
  }

  // Double hashing breaks a crowded stretch into short runs, so then only the whole table shows it.
  if odds.are_too_few_homes(home_count, key_count, bits) { :too_few_homes } else { none }
}
