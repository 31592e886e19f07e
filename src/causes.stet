// The patterns in a cluster's keys that explain it.
import ./clusters { Survey }
import ./hashes { SlotBits }
import ./residents { Residents }

// A random hash gives one slot this many keys less than once in 10^13 slots.
const beyond_chance = 16

pub type Cause =
  | weak_bits(u64)  // The pile's keys differ only in these bits, which are all weak.
  | canceling_bits(u64)  // They differ in these, which matter one at a time but cancel out.
  | repeated_gap(gap: u64, pairs: Int)  // This many neighbors are the same distance apart.

// Whether the keys have clearly fewer home slots than a random hash would give them.
pub fn is_crowded(survey: Survey, key_count: Size, bits: SlotBits) -> Bool {
  10 * survey.home_count < 9 * clusters.homes_by_chance(key_count, bits)
}

// Under a plain mask, even random keys that collide differ only in weak bits. So those take the
// blame only if the table is crowded, or the pile is too large to be chance.
pub fn find(residents: Residents, weak_bits: u64, is_table_crowded: Bool) -> List<Cause> {
  var causes = List<Cause>()
  if residents.largest_pile is some(pile) {
    differing = pile.varying_bits
    is_large = pile.count >= beyond_chance
    if differing & ~weak_bits == 0 {
      if is_large or is_table_crowded { causes.push(:weak_bits(differing)) }
    } else if is_large {
      causes.push(:canceling_bits(differing & ~weak_bits))
    }
  }

  // Serial numbers make neighbors that are 1 apart, and a multiplier has gaps of its own that take
  // a key almost exactly around the table.
  if residents.common_gap is some(gap) { causes.push(:repeated_gap(gap.distance, gap.pairs)) }
  causes
}
