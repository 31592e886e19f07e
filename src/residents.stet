// The keys whose homes are in one run of slots, summed up for the report. They're taken in order of
// home and then of key. A run can be home to millions, so they're only listed and sorted if they
// don't come in a handier order.
import masks
import sorted/numbers
import ./packed { KeyList, batch_size }
import ./tables { Combination, Run }

pub const example_count = 3

// Keys that share a home slot. The examples are the lowest.
pub data Pile { home: Int, count: Int, examples: List<u64>, varying_bits: u64 }

// This many keys are the same distance from the one before.
pub data Gap { distance: u64, pairs: Int }

pub data Residents {
  count: Int,
  examples: List<u64>,  // The first few.
  largest_pile: Pile?,  // The first of the largest, unless no two keys share a home.
  common_gap: Gap?,     // The first of the commonest, if a quarter of the pairs have it, and three.
}

pub fn Residents.of(run: Run, combination: Combination, keys: KeyList) -> Residents {
  area = Area { run, combination }
  if area.in_one_pass(keys) is some(found) { return found }
  area.home_by_home(keys) else area.by_sorting(keys)
}

data Area { run: Run, combination: Combination }

// Visits each key that's at home here, with its home's distance from the start of the run, for as
// long as `visit` returns true. Returns whether it always did.
inline fn Area.all(self, keys: KeyList, visit: fn(u32, u64) -> Bool) -> Bool {
  (start, length, mask) = (u32(@run.start), u32(@run.length), u32(@combination.slots() - 1))
  var offsets = [u32(0); batch_size]
  keys.each_batch((_, batch) => {
    @combination.hash.homes(batch, @combination.bits, edit offsets)
    for k in 0..batch_size { offsets[k] = (offsets[k] -% start) & mask }
    for at in 0..batch_size by 64 {
      var here = masks.bitmask_x64(k => offsets[at + k] < length)
      while here != 0 {
        k = at + here.trailing_zeros()
        if k < batch.count and not visit(offsets[k], batch.keys[k]) { fail Stopped {} }
        here &= here - 1
      }
    }
  }) catch _ {
    return false
  }

  true
}

type Stopped {}

// Returns none unless the keys come in order already, as serial numbers do under a plain mask.
simd fn Area.in_one_pass(self, keys: KeyList) -> Residents? {
  var walk = Walk {}
  if @all(keys, (offset, key) => walk.add(offset, key)) { walk.finish(self) } else { none }
}

// Returns none unless there are few homes, and each one's keys rise, as ids with a time in them do.
simd fn Area.home_by_home(self, keys: KeyList) -> Residents? {
  // For each offset, this has 1 more than its place in `homes`, or else 0.
  var places = List<u32>(), homes = List<Home>(), summary = Summary {}
  most_homes = keys.count() / 8 + 64
  is_handy = @all(keys, (offset, key) => {
    if offset >= places.size { places.grow_to(Int(offset) + 1, 0) }
    if places[offset] != 0 { return homes[places[offset] - 1].add(key, edit summary.gaps) }
    homes.push(Home.of(offset, key))
    places[offset] = u32(homes.size)
    homes.size <= most_homes
  })

  if not is_handy { return none }
  var last: u64? = none
  for place in places {
    if place == 0 { continue }
    home = homes[place - 1]
    if last is some(key) { summary.gaps.add(key, home.first[0]) }
    summary.add(home)
    last = home.last
  }

  // The gaps weren't counted in order, so there's no telling which of two came first.
  found = summary.finish(self)
  if found.common_gap is some(gap) and summary.gaps.is_tied(gap) { none } else { found }
}

// This is a counting sort by home, and then a sort of each home's keys.
simd fn Area.by_sorting(self, keys: KeyList) -> Residents {
  // For each offset, this has its number of keys, then where they start, and then where they end.
  var places = List<u32>(), count: u32 = 0
  _ = @all(keys, (offset, _) => {
    if offset >= places.size { places.grow_to(Int(offset) + 1, 0) }
    places[offset] += 1
    true
  })

  for edit place in places { (place, count) = (count, count + place) }
  var sorted = List.filled(Int(count), u64(0))
  _ = @all(keys, (offset, key) => {
    sorted[places[offset]] = key
    places[offset] += 1
    true
  })

  var walk = Walk {}, start = 0
  for offset, end in places {
    if end - start > 1 { numbers.sort_u64s(edit sorted[start..end]) }
    for key in sorted[start..end] {
      if not walk.add(u32(offset), key) { panic("they're sorted") }
    }

    start = end
  }

  walk.finish(self)
}

// One home's keys so far, which have come in order. Texts may repeat a number.
data Home { offset: u32, count: u32, first: [u64; example_count], last: u64, varying_bits: u64 }

inline fn Home.of(offset: u32, key: u64) -> Home {
  Home { offset, count: 1, first: [key; example_count], last: key, varying_bits: 0 }
}

// Returns false if the key is out of order.
inline fn Home.add(edit self, key: u64, edit gaps: Gaps) -> Bool {
  if key < @last { return false }
  gaps.add(@last, key)
  if @count < example_count { @first[@count] = key }
  @count += 1
  @varying_bits |= key ^ @last
  @last = key
  true
}

fn Home.examples(self) -> [u64] { @first.first_items(Int(@count)) }

// Sums up keys that are given one by one, in order.
type Walk { summary: Summary = Summary {}, home: Home? = none }

// Returns false if the key is out of order.
inline fn Walk.add(edit self, offset: u32, key: u64) -> Bool {
  if edit @home is some(home) {
    if offset == home.offset { return home.add(key, edit @summary.gaps) }
    if offset < home.offset { return false }
    @summary.gaps.add(home.last, key)
    @summary.add(home)
  }

  @home = Home.of(offset, key)
  true
}

fn Walk.finish(edit self, area: Area) -> Residents {
  if @home is some(home) { @summary.add(home) }
  @summary.finish(area)
}

// Sums up whole homes that are given in order. It's up to the caller to count the gaps.
type Summary {
  count: Int = 0,
  examples: List<u64> = [],
  largest: Home? = none,
  gaps: Gaps = Gaps {},
}

inline fn Summary.add(edit self, home: Home) {
  if @count < example_count {
    @examples.extend(home.examples().first_items(example_count - @count))
  }

  @count += home.count
  if home.count > (@largest?.count else 1) { @largest = home }
}

fn Summary.finish(edit self, area: Area) -> Residents {
  largest_pile = @largest.map(home => Pile {
    home: (area.run.start + home.offset) % area.combination.slots(),
    count: home.count,
    examples: copy home.examples(),
    varying_bits: home.varying_bits,
  })

  gap = @gaps.commonest()
  common_gap: Gap? = if gap.pairs >= 3 and 4 * gap.pairs >= @count - 1 { gap } else { none }
  Residents { count: @count, examples: @examples, largest_pile, common_gap }
}

// How often each distance comes up. The same one often comes many times in a row, so that streak is
// only added to the Map when it ends.
type Gaps { pairs: Map<u64, Int> = Map(), streak: Gap = Gap { distance: 0, pairs: 0 } }

inline fn Gaps.add(edit self, one: u64, other: u64) {
  distance = min(one -% other, other -% one)
  if distance != @streak.distance {
    @end_streak()
    @streak.distance = distance
  }

  @streak.pairs += 1
}

inline fn Gaps.end_streak(edit self) {
  if @streak.pairs > 0 { @pairs.get_or_insert(@streak.distance, 0) += @streak.pairs }
  @streak.pairs = 0
}

fn Gaps.commonest(edit self) -> Gap {
  @end_streak()
  var best = Gap { distance: 0, pairs: 0 }
  for distance, pairs in @pairs {
    if pairs > best.pairs { best = Gap { distance, pairs } }
  }

  best
}

fn Gaps.is_tied(self, gap: Gap) -> Bool { @pairs.count((_, pairs) => pairs == gap.pairs) > 1 }
