// A trial builds one table, and counts its probes for every hit and every miss.
import parallel
import ./hashes { Hash, SlotBits }
import ./packed { KeyList }
import ./tables { Combination, Extras, Probing, Table }

// The probes that some lookups took in all, and the most that one of them took.
pub data Probes { lookups: Int, total: Int, worst: Int } where lookups > 0, total >= 0

pub data Trial { combination: Combination, hits: Probes, misses: Probes }

// The mean in hundredths of a probe. It's rounded up, so a table never looks better than it is.
pub fn Probes.mean_hundredths(self) -> Int {
  @total.mul_div(100, @lookups, :ceiling) else panic("a lookup takes at most 2^32 probes")
}

pub fn Trial.worst(self) -> Int { max(@hits.worst, @misses.worst) }

// One number to rank trials by, in which hits and misses weigh the same.
pub fn Trial.sum_of_means(self) -> Int { @hits.mean_hundredths() + @misses.mean_hundredths() }

const size_count = 3

// The smallest tables that the keys fill to 7/8 at most, which is as full as real ones get. There
// are none if even the largest table is too small.
pub fn usual_sizes(key_count: Size) -> List<SlotBits> {
  var sizes = List<SlotBits>()
  for bits in 3..=32 {
    if sizes.size < size_count and key_count * 8 <= 7 << bits { sizes.push(bits) }
  }

  sizes
}

pub fn combinations(sizes: [SlotBits], family: [Hash], orders: [Probing]) -> List<Combination> {
  var all = List<Combination>()
  for bits in sizes {
    for hash in family {
      for probing in orders { all.push(Combination { hash, probing, bits }) }
    }
  }

  all
}

// Returns a trial for each combination, in order. `at_once` should be the number of cores, since
// a job that's started early can't be saved by one that ends meanwhile.
//
// One table often stands for several. The largest are built first, since they can stand for smaller
// ones, and among those the slowest kinds, so that the cores finish together.
pub fn run_all(
  all: [Combination],
  keys: KeyList,
  misses: KeyList,
  at_once: Int = 1,
) -> List<Trial> {
  require at_once > 0

  agenda = parallel.work_through(
    Agenda(all),
    at_once,
    next: (edit agenda) => agenda.next(),
    run: (take job) => run_job(job, keys, misses),
    finish: (edit agenda, take found) => agenda.record(found),
  )

  all.map(wanted => agenda.done.get(wanted) else panic("each is run, or found by another's job"))
}

table turn(probing: Probing) -> Int {
  :quadratic => 0
  :double    => 1
  :linear    => 2
}

type Agenda { waiting: List<Combination>, done: Map<Combination, Trial> }

fn Agenda.new(all: [Combination]) -> Agenda {
  Agenda { waiting: all.sorted_by(wanted => (-wanted.bits, turn(wanted.probing))), done: Map() }
}

// A table to build, and the others that it may turn out to stand for.
data Job { combination: Combination, others: List<Combination> }

fn Agenda.next(edit self) -> Job? {
  if @waiting.is_empty() { return none }
  combination = @waiting.remove(0)
  Job { combination, others: @waiting.filter(other => other.hash == combination.hash) }
}

// Two jobs may find the same trial, with the same counts.
fn Agenda.record(edit self, found: [Trial]) {
  for trial in found { @done[trial.combination] = trial }
  @waiting.retain(wanted => not found.any(trial => trial.combination == wanted))
}

// The keys have to be distinct, and none of the misses can be among them.
fn run_job(job: Job, keys: KeyList, misses: KeyList) -> List<Trial> {
  require 0 < keys.count() < job.combination.slots(), misses.count() > 0

  var table = Table.new(job.combination), inserted = Tally {}
  table.insert(keys, (_, extras) => inserted.add(extras))
  hits = inserted.probes(keys.count())
  var found = List<Trial>()
  found.push(Trial { combination: job.combination, hits, misses: count_misses(edit table, misses) })
  for other in job.others {
    if table.convert(other, has_collisions: hits.worst > 1) {
      found.push(Trial { combination: other, hits, misses: count_misses(edit table, misses) })
    }
  }

  found
}

fn count_misses(edit table: Table, misses: KeyList) -> Probes {
  var tally = Tally {}
  table.miss(misses, (_, extras) => tally.add(extras))
  tally.probes(misses.count())
}

// The probes that lookups took after their first: in all, and the most for any one.
data Tally { total: Int = 0, most: Int = 0 }

fn Tally.add(edit self, extras: Extras) {
  (total, most) = extras.total_and_most()
  @total += total
  @most = max(@most, most)
}

fn Tally.probes(self, lookups: Size) -> Probes {
  Probes { lookups, total: lookups + @total, worst: 1 + @most }
}
