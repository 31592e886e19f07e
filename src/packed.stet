// A long list of keys, which is kept small and read in batches.
//
// Every table reads all of the keys, so the fewer bytes they take, the more of the table stays in
// the cache. Real keys differ from their neighbors in few bits, and only those are stored.
import parallel
import ./bitsets { Positions }

pub const batch_size = 256

pub type BatchCount = Int where 0 <= it <= batch_size

// Vector code works on the whole array, so the places after `count` repeat the first key.
pub data Batch { keys: [u64; batch_size] = [0; batch_size], count: BatchCount = 0 }

pub fn Batch.of(keys: [u64]) -> Batch {
  require 0 < keys.size <= batch_size
  claim result.items() == keys

  var batch = Batch { keys: [keys[0]; batch_size], count: keys.size }
  batch.keys[..keys.size].copy_from(keys)
  batch
}

pub inline fn Batch.items(self) -> [u64] { @keys[..@count] }

// A plane has the same 16 bits of each key in a batch.
type Plane = [u16; batch_size]
const max_planes = 3
type Planes = List<Plane> where it.size <= max_planes
type Shift = u8 where it < 64

// A key is `shared` with each plane's bits added at that plane's shift.
type Packing =
  | planes(shared: u64, shifts: [Shift; max_planes], planes: Planes)
  | whole(Box<[u64; batch_size]>)

type Block { count: BatchCount, packing: Packing } where count > 0

// The key in one place of a block.
spec fn Block.at(self, k: Int) -> u64 {
  require 0 <= k < batch_size

  match @packing {
    :whole(keys) => keys.value[k]
    :planes(shared, shifts, planes) => joined(shared, shifts, planes, planes.size, k)
  }
}

// What the first few planes make of one key.
spec fn joined(
  shared: u64,
  shifts: [Shift; max_planes],
  planes: [Plane],
  count: Int,
  k: Int,
) -> u64 {
  require 0 <= count <= planes.size <= max_planes, 0 <= k < batch_size

  if count == 0 { return shared }
  last = count - 1
  joined(shared, shifts, planes, last, k) | (u64(planes[last][k]) <<% Int(shifts[last]))
}

// The bits of a key that the first few planes have.
spec fn covered_by(shifts: [Shift; max_planes], count: Int) -> u64 {
  (if count > 0 { u64(0xffff) <<% Int(shifts[0]) } else { 0 })
    | (if count > 1 { u64(0xffff) <<% Int(shifts[1]) } else { 0 })
    | (if count > 2 { u64(0xffff) <<% Int(shifts[2]) } else { 0 })
}

proof fn plane_adds_its_bits(shared: u64, key: u64, covered: u64, shift: Shift) {
  claim shared | (key & covered) | (u64(u16.wrap(key >> Int(shift))) <<% Int(shift))
    == shared | (key & (covered | (u64(0xffff) <<% Int(shift))))
}

proof fn planes_keep_key(
  first: u64,
  key: u64,
  shifts: [Shift; max_planes],
  planes: [Plane],
  k: Int,
) {
  require planes.size <= max_planes, 0 <= k < batch_size
  require (key ^ first) & ~covered_by(shifts, planes.size) == 0
  require every index in 0..planes.size { planes[index][k] == u16.wrap(key >> Int(shifts[index])) }
  claim joined(first & ~covered_by(shifts, planes.size), shifts, planes, planes.size, k) == key

  shared = first & ~covered_by(shifts, planes.size)
  prove every count in 0..planes.size + 1 {
    joined(shared, shifts, planes, count, k) == shared | (key & covered_by(shifts, count))
  } by {
    if count > 0 {
      plane_adds_its_bits(shared, key, covered_by(shifts, count - 1), shifts[count - 1])
    }
  }
}

simd fn Block.of(batch: Batch) -> Block {
  claim result.count == batch.count
  claim every k in 0..batch_size { result.at(k) == batch.keys[k] }

  var varying: u64 = 0
  for at, key in batch.keys {
    invariant every k in 0..at { (batch.keys[k] ^ batch.keys[0]) & ~varying == 0 }

    varying |= key ^ batch.keys[0]
  }

  var shifts: [Shift; max_planes] = [0; max_planes], plane_count = 0, covered: u64 = 0
  while varying & ~covered != 0 {
    invariant 0 <= plane_count <= max_planes and covered == covered_by(shifts, plane_count)

    if plane_count == max_planes {
      return Block { count: batch.count, packing: :whole(Box.of(batch.keys)) }
    }

    shift = (varying & ~covered).trailing_zeros()
    shifts[plane_count] = u8(shift)
    covered |= u64(0xffff) <<% shift
    plane_count += 1
  }

  var planes = List<Plane>.filled(plane_count, [0; batch_size])
  for index, edit plane in planes {
    invariant every done in 0..index {
      every k in 0..batch_size {
        planes[done][k] == u16.wrap(batch.keys[k] >> Int(shifts[done]))
      }
    }

    shift = Int(shifts[index])
    for k in 0..batch_size { plane[k] = u16.wrap(batch.keys[k] >> shift) }
  }

  prove every k in 0..batch_size {
    joined(batch.keys[0] & ~covered, shifts, planes, plane_count, k) == batch.keys[k]
  } by {
    planes_keep_key(batch.keys[0], batch.keys[k], shifts, planes, k)
  }

  Block { count: batch.count, packing: :planes(batch.keys[0] & ~covered, shifts, planes) }
}

simd fn Block.unpack(self, edit batch: Batch) {
  claim batch.count == @count
  claim every k in 0..batch_size { batch.keys[k] == @at(k) }

  batch.count = @count
  match @packing {
    :whole(keys) => for k in 0..batch_size { batch.keys[k] = keys.value[k] }
    :planes(shared, shifts, planes) => match planes.size {
      0 => join_planes<0>(shared, shifts, planes, edit batch.keys)
      1 => join_planes<1>(shared, shifts, planes, edit batch.keys)
      2 => join_planes<2>(shared, shifts, planes, edit batch.keys)
      else => join_planes<3>(shared, shifts, planes, edit batch.keys)
    }
  }
}

inline fn join_planes<n>(
  shared: u64,
  shifts: [Shift; max_planes],
  planes: [Plane],
  edit keys: [u64; batch_size],
) {
  require planes.size == n, n <= max_planes
  claim every k in 0..batch_size { keys[k] == joined(shared, shifts, planes, n, k) }

  for at in 0..batch_size by 8 {
    invariant every k in 0..at { keys[k] == joined(shared, shifts, planes, n, k) }

    var row = [shared; 8]
    for index in 0..n {
      invariant every k in 0..8 { row[k] == joined(shared, shifts, planes, index, at + k) }

      for k in 0..8 { row[k] |= u64(planes[index][at + k]) <<% Int(shifts[index]) }
    }

    for k in 0..8 { keys[at + k] = row[k] }
  }
}

inline fn Block.prefetch(self) {
  match @packing {
    :whole(keys) => for at in 0..batch_size by 8 { keys.value.prefetch(at) }
    :planes(_, _, planes) => for index in 0..planes.size { planes.prefetch(index) }
  }
}

fn Block.key(self, index: Int) -> u64 {
  require 0 <= index < batch_size
  claim result == @at(index)

  match @packing {
    :whole(keys) => keys.value[index]
    :planes(shared, shifts, planes) => {
      var key = shared
      for at, plane in planes { key |= u64(plane[index]) <<% Int(shifts[at]) }

      key
    }
  }
}

spec fn Block.items(self) -> [u64] {
  claim result.size == @count and every k in 0..@count { result[k] == @at(k) }

  range_list(0, @count).map(k => @at(k))
}

spec fn Block.holds(self, keys: [u64], from: Int) -> Bool {
  0 <= from and from + @count <= keys.size and (every k in 0..@count { @at(k) == keys[from + k] })
}

// Any block may have less than a full batch. `ends` has the number of keys in each block and all
// those before it. Claims see the list as its plain `keys`, which take no room.
pub type KeyList {
  blocks: List<Block> = [],
  ends: List<Size> = [],
  pub readonly keys: ProofOnly<List<u64>> = proof_only([]),

  // If the numbers were folded from texts, claims see those too.
  pub readonly texts: ProofOnly<List<List<u8>>> = proof_only([]),
}
  claim @ends.size == @blocks.size and @keys.size == start_in(@ends, @ends.size)
  claim every at in 0..@blocks.size {
    @ends[at] == start_in(@ends, at) + @blocks[at].count
      and @blocks[at].holds(@keys, start_in(@ends, at))
  }

// A key as the programmer's table stores and compares it. An integer has no text.
pub spec data WholeKey { number: u64, text: List<u8> }

pub spec fn KeyList.whole(self) -> [WholeKey] { paired(@keys, @texts) }

pub spec fn paired(numbers: [u64], texts: [List<u8>]) -> [WholeKey] {
  opaque

  claim result.size == numbers.size
  claim every at in 0..numbers.size { result[at].number == numbers[at] }
  claim every at in 0..min(numbers.size, texts.size) { result[at].text == texts[at] }

  range_list(0, numbers.size)
    .map(at => WholeKey { number: numbers[at], text: texts.get(at) else [] })
}

spec fn start_in(ends: [Size], at: Int) -> Int {
  if 0 < at <= ends.size { ends[at - 1] } else { 0 }
}

pub fn KeyList.new() -> KeyList {
  claim result.keys.is_empty()

  KeyList {}
}

pub fn KeyList.of(keys: [u64]) -> KeyList {
  claim result.keys == keys

  var list = KeyList(), at = 0
  while at < keys.size {
    end = min(at + batch_size, keys.size)
    list.push(Batch.of(keys[at..end]))
    at = end
  }

  list
}

// Each number is what the text in the same place was folded to.
pub fn KeyList.of_folded(numbers: [u64], texts: ProofOnly<List<List<u8>>>) -> KeyList {
  claim result.keys == numbers and result.texts == texts

  var list = KeyList.of(numbers)
  list.texts = texts
  list
}

pub fn KeyList.push(edit self, batch: Batch) {
  claim @keys == old @keys + batch.items()

  @push_block(Block.of(batch))
}

fn KeyList.push_block(edit self, take block: Block) {
  claim @keys == old @keys + old block.items()

  @ends.push(@count() + block.count)
  @keys = proof_only(@keys + block.items())
  @blocks.push(block)
}

pub fn KeyList.append(edit self, take other: KeyList) {
  claim @keys == old @keys + old other.keys

  KeyList { blocks, ends, keys, .. } = take other
  for at, block in take blocks {
    invariant @keys == old @keys + keys[..start_in(ends, at)]

    @push_block(block)
  }
}

pub fn KeyList.count(self) -> Size {
  claim result == @keys.size

  @ends.last() else 0
}

pub fn KeyList.key(self, index: Int) -> u64 {
  require 0 <= index < @count()
  claim result == @keys[index]

  at = @ends.partition_point(end => end <= index)
  @blocks[at].key(index - (@ends[at] - @blocks[at].count))
}

// Whether a batch has the keys of a list from one position on.
pub spec fn Batch.is_at(self, keys: [u64], from: Int) -> Bool {
  0 <= from and from + @count <= keys.size and (every k in 0..@count { @keys[k] == keys[from + k] })
}

pub inline fn KeyList.batch_count(self) -> Size {
  claim @batch_start(0) == 0 and @batch_start(result) == @keys.size

  @blocks.size
}

// How many keys come before a batch.
pub spec fn KeyList.batch_start(self, index: Int) -> Int { start_in(@ends, index) }

// The next batch is fetched meanwhile.
pub inline fn KeyList.read_batch(self, index: Size, edit batch: Batch) {
  claim batch.is_at(@keys, @batch_start(index))
  claim batch.count > 0 and @batch_start(index + 1) == @batch_start(index) + batch.count

  @blocks[index].unpack(edit batch)
  if @blocks.get(index + 1) is some(next) { next.prefetch() }
}

// Visits each batch in order, with the number of keys before it.
pub inline fn KeyList.each_batch<E>(self, visit: fn(Int, Batch) fails E) {
  var batch = Batch {}, before = 0
  for index in 0..@batch_count() {
    invariant before == @batch_start(index)

    @read_batch(index, edit batch)
    visit(before, batch)
    before += batch.count
  }
}

// The keys to take out of a list: those in some positions, or those in a set.
pub type Unwanted = at(Positions) | among(Set<u64>)

pub spec fn Unwanted.covers(self, position: Int, key: u64) -> Bool {
  match self {
    :at(positions) => positions.holds(position)
    :among(keys) => keys.has(key)
  }
}

inline fn Unwanted.has(self, position: Int, key: u64) -> Bool {
  claim result == @covers(position, key)

  match self {
    :at(positions) => positions.has(position)
    :among(keys) => keys.has(key)
  }
}

// The keys in a range of positions that aren't unwanted, in order.
pub spec fn kept_in(keys: [u64], from: Int, to: Int, unwanted: Unwanted) -> [u64] {
  decreases to

  if to <= max(from, 0) or to > keys.size { return [] }
  earlier = kept_in(keys, from, to - 1, unwanted)
  if unwanted.covers(to - 1, keys[to - 1]) { earlier } else { earlier + [keys[to - 1]] }
}

proof fn kept_in_two_parts(keys: [u64], middle: Int, to: Int, unwanted: Unwanted) {
  require 0 <= middle <= to <= keys.size
  claim kept_in(keys, 0, to, unwanted)
    == kept_in(keys, 0, middle, unwanted) + kept_in(keys, middle, to, unwanted)
  decreases to

  if middle < to { kept_in_two_parts(keys, middle, to - 1, unwanted) }
}

spec fn is_block_of(block: Block?, keys: [u64]) -> Bool {
  if block is some(found) { found.items() == keys } else { keys.is_empty() }
}

// This works on all cores.
pub fn KeyList.remove(edit self, unwanted: Unwanted) {
  claim @keys == kept_in(old @keys, 0, old @keys.size, unwanted)

  spec was = self
  KeyList { blocks, ends, keys, .. } = replace(edit self, KeyList())
  var remaining = List<Block?>()
  for at, block in take blocks {
    invariant remaining.size == at and every done in 0..at { remaining[done] == was.blocks[done] }

    remaining.push(block)
  }

  remaining.parallel_chunks(blocks_in_part, (first, edit part) => {
    invariant every at in 0..remaining.size {
      if at < first {
        is_block_of(remaining[at], kept_in(keys, start_in(ends, at), ends[at], unwanted))
      } else {
        remaining[at] == was.blocks[at]
      }
    }

    var batch = Batch {}, kept = [u64(0); batch_size]
    for index, edit block in part {
      invariant every at in 0..part.size {
        if at < index {
          is_block_of(
            part[at],
            kept_in(keys, start_in(ends, first + at), ends[first + at], unwanted),
          )
        } else {
          part[at] == was.blocks[first + at]
        }
      }

      (block else panic("each was just pushed")).unpack(edit batch)
      count = batch.select(ends[first + index] - batch.count, unwanted, edit kept, keys)
      if count == 0 {
        block = none
      } else if count < batch.count {
        block = Block.of(Batch.of(kept[..count]))
      }
    }
  })

  for at, block in take remaining {
    invariant @keys == kept_in(keys, 0, start_in(ends, at), unwanted)

    proof kept_in_two_parts(keys, start_in(ends, at), ends[at], unwanted)
    if take block is some(kept) { @push_block(kept) }
  }
}

// Copies the keys to keep to the start of `kept`, and returns how many they are.
inline fn Batch.select(
  self,
  before: Int,
  unwanted: Unwanted,
  edit kept: [u64; batch_size],
  all: ProofOnly<List<u64>>,
) -> Int {
  proved require @is_at(all, before)
  claim 0 <= result <= @count and kept[..result] == kept_in(all, before, before + @count, unwanted)
  claim if result == @count { kept[..result] == @items() }

  var count = 0
  for k, key in @items() {
    invariant if count == k { kept[..count] == @keys[..k] }

    kept[count] = key
    count += Int(not unwanted.has(before + k, key))
  }

  count
}

// This many blocks are worth giving to a thread.
const blocks_in_part = 128

// A part is a stretch of the list that's read on one core.
pub fn KeyList.part_count(self) -> Size {
  claim @part_start(0) == 0 and @part_start(result) == @keys.size

  @blocks.size.ceil_div(blocks_in_part)
}

// How many keys come before a part.
pub spec fn KeyList.part_start(self, part: Int) -> Int {
  claim 0 <= result <= @keys.size

  start_in(@ends, min(part * blocks_in_part, @blocks.size))
}

pub proof fn parts_are_in_order(list: KeyList, part: Size) {
  claim list.part_start(part) <= list.part_start(part + 1)

  first = min(part * blocks_in_part, list.blocks.size)
  prove every at in first..list.blocks.size + 1 {
    start_in(list.ends, first) <= start_in(list.ends, at)
  }
}

// Visits each batch of one part in order, with the number of keys before it in the whole list.
pub inline fn KeyList.each_batch_of(self, part: Size, visit: fn(Int, Batch)) {
  first = min(part * blocks_in_part, @blocks.size)
  var batch = Batch {}, before = if first == 0 { 0 } else { @ends[first - 1] }
  for index in first..min(first + blocks_in_part, @blocks.size) {
    invariant before == start_in(@ends, index)

    @blocks[index].unpack(edit batch)
    prove batch.is_at(@keys, before)
    visit(before, batch)
    before += @blocks[index].count
  }
}

spec fn rises_in(keys: [u64], from: Int, to: Int) -> Bool {
  every at in max(from, 1)..min(to, keys.size) { keys[at - 1] < keys[at] }
}

// Whether each key is larger than the one before, as addresses and serial numbers often are.
pub fn KeyList.is_rising(self) -> Bool {
  claim if result { @keys.all_distinct(key => key) }

  for part, rises in parallel.filled_by(@part_count(), part => @does_part_rise(part)) {
    invariant rises_in(@keys, 0, @part_start(part))

    if not rises { return false }
  }

  true
}

// This includes the step from the part before.
fn KeyList.does_part_rise(self, part: Size) -> Bool {
  claim if result { rises_in(@keys, @part_start(part), @part_start(part + 1)) }

  var rises = true
  @each_batch_of(part, (before, batch) => {
    invariant if rises { rises_in(@keys, @part_start(part), before) }

    rises = rises and (before == 0 or @key(before - 1) < batch.keys[0]) and batch.is_rising()
  })

  rises
}

simd fn Batch.is_rising(self) -> Bool {
  claim if result {
    every k in 1..@count { @keys[k - 1] < @keys[k] }
  }

  var falls = 0
  for k in 1..@count { falls += Int(@keys[k - 1] >= @keys[k]) }

  falls == 0
}

pub fn KeyList.unpacked(self) -> List<u64> {
  claim result == @keys

  var keys = List<u64>()
  @each_batch((before, batch) => {
    invariant keys == @keys[..before]

    keys.extend(batch.items())
  })

  keys
}
