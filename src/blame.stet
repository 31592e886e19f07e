// Adds up the extra probes of the lookups that start in each of a table's runs.
import masks
import ./packed { batch_size }
import ./tables { Extras }

// Runs are numbered from 1, in the order of their first slots. Number 0 is for the slots before the
// first of those, which are the end of the last run if it wraps around.
pub type Blame {
  starts: List<u64>,       // This has a bit for each run's first slot.
  runs_before: List<u32>,  // How many runs start before each word.

  // A table has many runs or costly ones, but seldom both. So the totals are kept in `small` until
  // one doesn't fit, and in `large` from then on.
  small: List<u16>,
  large: List<Int> = [],
}

pub data Blamed { start: Int, extra_probes: Int }

pub simd fn Blame.new(take starts: List<u64>) -> Blame {
  var runs_before = List.filled(starts.size, u32(0)), count = 0
  for at, word in starts {
    runs_before[at] = u32(count)
    count += word.count_ones()
  }

  Blame { starts, runs_before, small: List.filled(count + 1, 0) }
}

inline fn Blame.run_at(self, slot: u32) -> Int {
  up_to_slot = @starts[slot >> 6] <<% (63 - Int(slot & 63))
  Int(@runs_before[slot >> 6]) + up_to_slot.count_ones()
}

pub simd fn Blame.add(edit self, homes: [u32], extras: Extras) {
  if homes.is_empty() { return }

  // A bad hash often has a whole batch in one run.
  var low = homes[0], high = homes[0]
  for home in homes { (low, high) = (min(low, home), max(high, home)) }
  if @run_at(low) == @run_at(high) {
    @charge(@run_at(low), extras.total_and_most().0)
    return
  }

  for at in 0..batch_size by 64 {
    var slow = masks.bitmask_x64(k => extras.probes[at + k] != 0)
    while slow != 0 {
      k = at + slow.trailing_zeros()
      @charge(@run_at(homes[k]), Int(extras.probes[k]))
      slow &= slow - 1
    }
  }
}

inline fn Blame.charge(edit self, run: Int, probes: Int) {
  if @large.is_empty() {
    if u16.of(Int(@small[run]) + probes) is some(total) {
      @small[run] = total
      return
    }

    @large = replace(edit @small, []).map(total => Int(total))
  }

  @large[run] += probes
}

inline fn Blame.total(self, run: Int) -> Int {
  if @large.is_empty() { @small[run] } else { @large[run] }
}

// Returns the costliest runs, leaving out any that cost nothing. Ties go to the one that starts
// first.
pub fn Blame.worst(self, count: Size) -> List<Blamed> {
  last = max(@small.size, @large.size) - 1
  var worst = List<Blamed>(), to_beat = 0
  for run in 1..=last {
    extra_probes = @total(run) + (if run == last { @total(0) } else { 0 })
    if extra_probes <= to_beat { continue }
    place = worst.count(other => other.extra_probes >= extra_probes)
    worst.insert(place, Blamed { start: @start_of(run), extra_probes })
    worst.truncate(count)
    if worst.size == count and worst.last() is some(least) { to_beat = least.extra_probes }
  }

  worst
}

fn Blame.start_of(self, run: Int) -> Int {
  at = @runs_before.partition_point(before => before < run) - 1
  var word = @starts[at]
  for _ in Int(@runs_before[at]) + 1..run { word &= word - 1 }
  64 * at + word.trailing_zeros()
}
