// A trial builds one table, and counts its probes for every hit and every miss.
import parallel
import ./hashes { Hash, SlotBits }
import ./packed { KeyList }
import ./tables { Combination, Extras, Probing, Table }

// The probes that some lookups took in all, and the most that one of them took.
pub data Probes { lookups: Int, total: Int, worst: Int } where lookups > 0, total >= 0

pub data Trial { combination: Combination, hits: Probes, misses: Probes }

// The mean in hundredths of a probe. It's rounded up, so a table never looks better than it is.
pub fn Probes.mean_hundredths(self) -> Int {
  @total.mul_div(100, @lookups, :ceiling) else panic("a lookup takes at most 2^32 probes")
}

pub fn Trial.worst(self) -> Int { max(@hits.worst, @misses.worst) }

// One number to rank trials by, in which hits and misses weigh the same.
pub fn Trial.sum_of_means(self) -> Int { @hits.mean_hundredths() + @misses.mean_hundredths() }

const size_count = 3

// The smallest tables that the keys fill to 7/8 at most, which is as full as real ones get. There
// are none if even the largest table is too small.
pub fn usual_sizes(key_count: Size) -> List<SlotBits> {
  var sizes = List<SlotBits>()
  for bits in 3..=32 {
    if sizes.size < size_count and key_count * 8 <= 7 << bits { sizes.push(bits) }
  }

  sizes
}

pub fn combinations(sizes: [SlotBits], family: [Hash], orders: [Probing]) -> List<Combination> {
  var all = List<Combination>()
  for bits in sizes {
    for hash in family {
      for probing in orders { all.push(Combination { hash, probing, bits }) }
    }
  }

  all
}

pub fn run_all(all: [Combination], keys: KeyList, misses: KeyList) -> List<Trial> {
  parallel.map(all, combination => run(combination, keys, misses))
}

// The keys have to be distinct, and none of the misses can be among them.
pub fn run(combination: Combination, keys: KeyList, misses: KeyList) -> Trial {
  require 0 < keys.count() < combination.slots(), misses.count() > 0

  var table = Table.new(combination), hits = Tally {}, missed = Tally {}
  table.insert(keys, (_, extras) => hits.add(extras))
  table.miss(misses, (_, extras) => missed.add(extras))
  Trial { combination, hits: hits.probes(keys.count()), misses: missed.probes(misses.count()) }
}

// The probes that lookups took after their first: in all, and the most for any one.
data Tally { total: Int = 0, most: Int = 0 }

fn Tally.add(edit self, extras: Extras) {
  (total, most) = extras.total_and_most()
  @total += total
  @most = max(@most, most)
}

fn Tally.probes(self, lookups: Size) -> Probes {
  Probes { lookups, total: lookups + @total, worst: 1 + @most }
}
