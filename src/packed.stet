// A long list of keys, which is kept small and read in batches.
//
// Every table reads all of the keys, so the fewer bytes they take, the more of the table stays in
// the cache. Real keys differ from their neighbors in few bits, and only those are stored.
import parallel

pub const batch_size = 256

pub type BatchCount = Int where 0 <= it <= batch_size

// Vector code works on the whole array, so the places after `count` repeat the first key.
pub data Batch { keys: [u64; batch_size] = [0; batch_size], count: BatchCount = 0 }

pub fn Batch.of(keys: [u64]) -> Batch {
  require 0 < keys.size <= batch_size

  var batch = Batch { keys: [keys[0]; batch_size], count: keys.size }
  batch.keys[..keys.size].copy_from(keys)
  batch
}

pub inline fn Batch.items(self) -> [u64] { @keys[..@count] }

// A plane has the same 16 bits of each key in a batch.
type Plane = [u16; batch_size]
const max_planes = 3
type Planes = List<Plane> where it.size <= max_planes
type Shift = u8 where it < 64

// A key is `shared` with each plane's bits added at that plane's shift.
type Packing =
  | planes(shared: u64, shifts: [Shift; max_planes], planes: Planes)
  | whole(Box<[u64; batch_size]>)

type Block { count: BatchCount, packing: Packing } where count > 0

simd fn Block.of(batch: Batch) -> Block {
  var varying: u64 = 0
  for key in batch.keys { varying |= key ^ batch.keys[0] }

  var shifts: [Shift; max_planes] = [0; max_planes], plane_count = 0, covered: u64 = 0
  while varying & ~covered != 0 {
    if plane_count == max_planes {
      return Block { count: batch.count, packing: :whole(Box.of(batch.keys)) }
    }

    shift = (varying & ~covered).trailing_zeros()
    shifts[plane_count] = u8(shift)
    covered |= u64(0xffff) <<% shift
    plane_count += 1
  }

  var planes = List<Plane>.filled(plane_count, [0; batch_size])
  for index, edit plane in planes {
    shift = Int(shifts[index])
    for k in 0..batch_size { plane[k] = u16.wrap(batch.keys[k] >> shift) }
  }

  Block { count: batch.count, packing: :planes(batch.keys[0] & ~covered, shifts, planes) }
}

simd fn Block.unpack(self, edit batch: Batch) {
  batch.count = @count
  match @packing {
    :whole(keys) => for k in 0..batch_size { batch.keys[k] = keys.value[k] }
    :planes(shared, shifts, planes) => match planes.size {
      0 => join_planes<0>(shared, shifts, planes, edit batch.keys)
      1 => join_planes<1>(shared, shifts, planes, edit batch.keys)
      2 => join_planes<2>(shared, shifts, planes, edit batch.keys)
      else => join_planes<3>(shared, shifts, planes, edit batch.keys)
    }
  }
}

inline fn join_planes<n>(
  shared: u64,
  shifts: [Shift; max_planes],
  planes: [Plane],
  edit keys: [u64; batch_size],
) {
  require planes.size == n, n <= max_planes

  for at in 0..batch_size by 8 {
    var row = [shared; 8]
    for index in 0..n {
      for k in 0..8 { row[k] |= u64(planes[index][at + k]) <<% Int(shifts[index]) }
    }

    for k in 0..8 { keys[at + k] = row[k] }
  }
}

inline fn Block.prefetch(self) {
  match @packing {
    :whole(keys) => for at in 0..batch_size by 8 { keys.value.prefetch(at) }
    :planes(_, _, planes) => for index in 0..planes.size { planes.prefetch(index) }
  }
}

fn Block.key(self, index: Int) -> u64 {
  match @packing {
    :whole(keys) => keys.value[index]
    :planes(shared, shifts, planes) => {
      var key = shared
      for at, plane in planes { key |= u64(plane[index]) <<% Int(shifts[at]) }
      key
    }
  }
}

// Any block may have less than a full batch. `ends` has the number of keys in each
// block and all those before it.
pub type KeyList { blocks: List<Block> = [], ends: List<Size> = [] }
  claim @ends.size == @blocks.size
  claim every at in 0..@blocks.size {
    @ends[at] == @blocks[at].count + (if at == 0 { 0 } else { @ends[at - 1] })
  }

pub fn KeyList.new() -> KeyList { KeyList {} }

pub fn KeyList.of(keys: [u64]) -> KeyList {
  var list = KeyList()
  for some_keys in keys.chunks(batch_size) { list.push(Batch.of(some_keys)) }
  list
}

pub fn KeyList.push(edit self, batch: Batch) { @push_block(Block.of(batch)) }

fn KeyList.push_block(edit self, take block: Block) {
  @ends.push(@count() + block.count)
  @blocks.push(block)
}

pub fn KeyList.append(edit self, take other: KeyList) {
  for block in take other.blocks { @push_block(block) }
}

pub fn KeyList.count(self) -> Size { @ends.last() else 0 }

pub fn KeyList.key(self, index: Int) -> u64 {
  require 0 <= index < @count()

  at = @ends.partition_point(end => end <= index)
  @blocks[at].key(index - (@ends[at] - @blocks[at].count))
}

pub inline fn KeyList.each_batch<E>(self, visit: fn(Batch) fails E) {
  var batch = Batch {}
  for index, block in @blocks {
    block.unpack(edit batch)
    if @blocks.get(index + 1) is some(next) { next.prefetch() }
    visit(batch)
  }
}

// Keeps the keys for which `keep(position, key)` is true, working on all cores.
pub inline fn KeyList.retain(edit self, keep: pure fn(Int, u64) -> Bool) {
  KeyList { blocks, ends } = replace(edit self, KeyList())
  var remaining = List<Block?>()
  for block in take blocks { remaining.push(block) }
  remaining.parallel_chunks(blocks_in_part, (first, edit part) => {
    var batch = Batch {}, kept = [u64(0); batch_size]
    for index, edit block in part {
      (block else panic("each was just pushed")).unpack(edit batch)
      before = ends[first + index] - batch.count
      var count = 0
      for k, key in batch.items() {
        kept[count] = key
        count += Int(keep(before + k, key))
      }

      if count == 0 {
        block = none
      } else if count < batch.count {
        block = Block.of(Batch.of(kept[..count]))
      }
    }
  })

  for block in take remaining {
    if take block is some(kept) { @push_block(kept) }
  }
}

// This many blocks are worth giving to a thread.
const blocks_in_part = 128

// Folds each stretch of the list into its own copy of `start`, on all cores.
pub inline fn KeyList.fold_parts<T: Owned + Copy>(
  self,
  start: T,
  add: pure fn(edit T, Batch),
) -> List<T> {
  parallel.filled_by(@blocks.size.ceil_div(blocks_in_part), part => {
    var total = copy start, batch = Batch {}
    for block in @blocks[part * blocks_in_part..].first_items(blocks_in_part) {
      block.unpack(edit batch)
      add(edit total, batch)
    }

    total
  })
}

// Whether each key is larger than the one before, as addresses and serial numbers often are.
pub fn KeyList.is_rising(self) -> Bool {
  for at in 1..@blocks.size {
    if @blocks[at - 1].key(@blocks[at - 1].count - 1) >= @blocks[at].key(0) { return false }
  }

  @fold_parts(true, (edit rises, batch) => { rises = rises and batch.is_rising() })
    .all(rises => rises)
}

simd fn Batch.is_rising(self) -> Bool {
  var falls = 0
  for k in 1..@count { falls += Int(@keys[k - 1] >= @keys[k]) }
  falls == 0
}

pub fn KeyList.unpacked(self) -> List<u64> {
  var keys = List<u64>()
  @each_batch(batch => keys.extend(batch.items()))
  keys
}
