// A trial builds one table, and counts its probes for every hit and every miss.
import parallel
import ./hashes { Hash, SlotBits }
import ./tables { Combination, Probing, Table }

// The probes that some lookups took in all, and the most that one of them took.
pub data Probes { lookups: Int, total: Int, worst: Int } where lookups > 0, total >= 0

pub data Trial { combination: Combination, hits: Probes, misses: Probes }

// The mean in hundredths of a probe. It's rounded up, so a table never looks better than it is.
pub fn Probes.mean_hundredths(self) -> Int {
  @total.mul_div(100, @lookups, :ceiling) else panic("a lookup takes at most 2^32 probes")
}

pub fn Trial.worst(self) -> Int { max(@hits.worst, @misses.worst) }

// One number to rank trials by, in which hits and misses weigh the same.
pub fn Trial.sum_of_means(self) -> Int { @hits.mean_hundredths() + @misses.mean_hundredths() }

const size_count = 3
const prefetch_distance = 16

// The smallest tables that the keys fill to 7/8 at most, which is as full as real ones get. There
// are none if even the largest table is too small.
pub fn usual_sizes(key_count: Size) -> List<SlotBits> {
  var sizes = List<SlotBits>()
  for bits in 3..=32 {
    if sizes.size < size_count and key_count * 8 <= 7 << bits { sizes.push(bits) }
  }

  sizes
}

pub fn combinations(sizes: [SlotBits], family: [Hash], orders: [Probing]) -> List<Combination> {
  var all = List<Combination>()
  for bits in sizes {
    for hash in family {
      for probing in orders { all.push(Combination { hash, probing, bits }) }
    }
  }

  all
}

pub fn run_all(all: [Combination], keys: [u64], misses: [u64]) -> List<Trial> {
  parallel.map(all, combination => run(combination, keys, misses))
}

// The keys have to be distinct, and none of the misses can be among them.
pub fn run(combination: Combination, keys: [u64], misses: [u64]) -> Trial {
  require 0 < keys.size < combination.slots(), misses.size > 0

  var table = Table.new(combination)
  hit_probes = count_probes(keys.size, index => {
    if keys.get(index + prefetch_distance) is some(later) { table.prefetch(later) }
    table.insert(keys[index]).probes
  })

  miss_probes = count_probes(misses.size, index => table.miss(misses[index]).probes)
  Trial { combination, hits: hit_probes, misses: miss_probes }
}

inline fn count_probes(lookups: Size, probes_for: fn(Int) -> Int) -> Probes {
  var total = 0, worst = 0
  for index in 0..lookups {
    probes = probes_for(index)
    total += probes
    worst = max(worst, probes)
  }

  Probes { lookups, total, worst }
}
