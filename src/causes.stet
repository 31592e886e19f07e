// The patterns in a cluster's keys that explain it.
import ./clusters { Member, Survey }
import ./hashes { SlotBits }
import ./packed { KeyList }
import ./patterns { Pattern }

// A random hash gives one slot this many keys less than once in 10^13 slots.
const beyond_chance = 16

// The keys that share a cluster's busiest home slot, in order.
pub data Pile { home: Int, keys: List<u64> }

pub type Cause =
  | weak_bits(u64)  // The pile's keys differ only in these bits, which are all weak.
  | canceling_bits(u64)  // They differ in these, which matter one at a time but cancel out.
  | repeated_gap(gap: u64, pairs: Int)  // This many neighbors are the same distance apart.

// Returns none if no two keys share a home.
pub fn largest_pile(members: [Member]) -> Pile? {
  var largest = members[..0]
  for pile in members.chunks_by(member => member.home) {
    if pile.size > largest.size { largest = pile }
  }

  if largest.size < 2 { return none }
  Pile { home: largest[0].home, keys: largest.map(member => member.key) }
}

// Whether the keys have clearly fewer home slots than a random hash would give them.
pub fn is_crowded(survey: Survey, key_count: Size, bits: SlotBits) -> Bool {
  10 * survey.home_count < 9 * clusters.homes_by_chance(key_count, bits)
}

// Under a plain mask, even random keys that collide differ only in weak bits. So those take the
// blame only if the table is crowded, or the pile is too large to be chance.
pub fn find(members: [Member], weak_bits: u64, is_table_crowded: Bool) -> List<Cause> {
  var causes = List<Cause>()
  if largest_pile(members) is some(pile) {
    differing = Pattern.of(KeyList.of(pile.keys)).varying_bits
    is_large = pile.keys.size >= beyond_chance
    if differing & ~weak_bits == 0 {
      if is_large or is_table_crowded { causes.push(:weak_bits(differing)) }
    } else if is_large {
      causes.push(:canceling_bits(differing & ~weak_bits))
    }
  }

  if repeated_gap(members) is some(cause) { causes.push(cause) }
  causes
}

// Serial numbers make neighbors that are 1 apart, and a multiplier has gaps of its own that take a
// key almost exactly around the table. A gap counts if a quarter of the pairs have it, and three.
fn repeated_gap(members: [Member]) -> Cause? {
  var counts = Map<u64, Int>()
  for index in 1..members.size {
    difference = members[index].key -% members[index - 1].key
    counts.increment(min(difference, u64(0) -% difference))
  }

  commonest = try counts.entry_list().max_by(entry => entry.value)
  if commonest.value < 3 or 4 * commonest.value < members.size - 1 { return none }
  :repeated_gap(commonest.key, commonest.value)
}
