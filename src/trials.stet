// A trial builds one table, and counts its probes for every hit and every miss.
import parallel
import ./hashes { Hash, SlotBits }
import ./model
import ./packed { KeyList, WholeKey }
import ./tables { Combination, Probing, Table, Tally }

// The probes that some lookups took in all, and the most that one of them took.
pub data Probes { lookups: Int, total: Int, worst: Int } where lookups > 0, total >= 0

pub data Trial { combination: Combination, hits: Probes, misses: Probes }

// Whether its counts are just those of the plain table, for every one of the hits and the misses.
pub spec fn Trial.is_exact(self, keys: [WholeKey], misses: [WholeKey]) -> Bool {
  @hits.are_exact(@combination, keys, keys) and @misses.are_exact(@combination, keys, misses)
}

pub spec fn Probes.are_exact(
  self,
  combination: Combination,
  stored: [WholeKey],
  keys: [WholeKey],
) -> Bool {
  @lookups == keys.size
    and @total == model.total_probes(combination, stored, keys, keys.size)
    and @worst == model.most_probes(combination, stored, keys, keys.size)
}

// The mean in hundredths of a probe. It's rounded up, so a table never looks better than it is.
pub fn Probes.mean_hundredths(self) -> Int {
  @total.mul_div(100, @lookups, :ceiling) else panic("a lookup takes at most 2^32 probes")
}

pub fn Trial.worst(self) -> Int { max(@hits.worst, @misses.worst) }

// One number to rank trials by, in which hits and misses weigh the same.
pub fn Trial.sum_of_means(self) -> Int { @hits.mean_hundredths() + @misses.mean_hundredths() }

const size_count = 3

// The smallest tables that the keys fill to 7/8 at most, which is as full as real ones get. There
// are none if even the largest table is too small.
pub fn usual_sizes(key_count: Size) -> List<SlotBits> {
  var sizes = List<SlotBits>()
  for bits in 3..=32 {
    if sizes.size < size_count and key_count * 8 <= 7 << bits { sizes.push(bits) }
  }

  sizes
}

pub fn combinations(sizes: [SlotBits], family: [Hash], orders: [Probing]) -> List<Combination> {
  var all = List<Combination>()
  for bits in sizes {
    for hash in family {
      for probing in orders { all.push(Combination { hash, probing, bits }) }
    }
  }

  all
}

// Returns a trial for each combination, in order. `at_once` should be the number of cores, since
// a job that's started early can't be saved by one that ends meanwhile.
//
// One table often stands for several. The largest are built first, since they can stand for smaller
// ones, and among those the slowest kinds, so that the cores finish together.
pub fn run_all(
  all: [Combination],
  keys: KeyList,
  misses: KeyList,
  at_once: Int = 1,
) -> List<Trial> {
  require at_once > 0
  proved require model.can_be_measured(keys, misses), misses.count() > 0
  claim result.size == all.size and every at in 0..all.size { result[at].combination == all[at] }

  // `run_job` is proved for any job. A proof can't follow its trials through `work_through`, so
  // it's left to tests that those are the ones that get recorded.
  agenda = parallel.work_through(
    Agenda(all),
    at_once,
    next: (edit agenda) => agenda.next(),
    run: (take job) => run_job(job, keys, misses),
    finish: (edit agenda, take found) => agenda.record(found),
  )

  all.map(wanted => agenda.done.get(wanted) else panic("each is run, or found by another's job"))
}

table turn(probing: Probing) -> Int {
  :quadratic => 0
  :double    => 1
  :linear    => 2
}

type Agenda { waiting: List<Combination>, done: Map<Combination, Trial> }
  claim every combination, trial in @done { trial.combination == combination }

fn Agenda.new(all: [Combination]) -> Agenda {
  Agenda { waiting: all.sorted_by(wanted => (-wanted.bits, turn(wanted.probing))), done: Map() }
}

// A table to build, and the others that it may turn out to stand for.
data Job { combination: Combination, others: List<Combination> }

fn Agenda.next(edit self) -> Job? {
  if @waiting.is_empty() { return none }
  combination = @waiting.remove(0)
  Job { combination, others: @waiting.filter(other => other.hash == combination.hash) }
}

// Two jobs may find the same trial, with the same counts.
fn Agenda.record(edit self, found: [Trial]) {
  for trial in found { @done[trial.combination] = trial }
  @waiting.retain(wanted => not found.any(trial => trial.combination == wanted))
}

fn run_job(job: Job, keys: KeyList, misses: KeyList) -> List<Trial> {
  require 0 < keys.count() < job.combination.slots(), misses.count() > 0
  proved require model.can_be_measured(keys, misses)
  claim every trial in result { trial.is_exact(keys.whole(), misses.whole()) }

  var table = Table.new(job.combination), found = List<Trial>()
  hits = Probes.of(table.insert(keys, (_, _) => {}), keys.count())
  found.push(Trial { combination: job.combination, hits, misses: count_misses(edit table, misses) })
  for other in job.others {
    invariant table.is_plain() and table.stored == keys.whole()
    invariant hits.are_exact(table.combination, keys.whole(), keys.whole())

    spec was = table.combination
    if table.convert(other, has_collisions: hits.worst > 1) {
      proof same_probes_add_up(other, was, keys.whole(), keys.keys.size)
      found.push(Trial { combination: other, hits, misses: count_misses(edit table, misses) })
    }
  }

  found
}

proof fn same_probes_add_up(one: Combination, other: Combination, keys: [WholeKey], count: Int) {
  require tables.take_same_probes(one, other, keys)
  claim model.total_probes(one, keys, keys, count) == model.total_probes(other, keys, keys, count)
  claim model.most_probes(one, keys, keys, count) == model.most_probes(other, keys, keys, count)
  decreases count

  if count > 0 { same_probes_add_up(one, other, keys, count - 1) }
}

inline fn count_misses(edit table: Table, misses: KeyList) -> Probes {
  Probes.of(table.miss(misses, (_, _) => {}), misses.count())
}

fn Probes.of(tally: Tally, lookups: Size) -> Probes {
  Probes { lookups, total: lookups + tally.total, worst: 1 + tally.most }
}
