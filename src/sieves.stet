// Finds the keys that are repeated, or that two lists share, without putting them all in a Set. A
// Bloom filter rules out nearly all of them, and only those that are left are compared exactly.
import masks
import parallel
import ./bitsets { Positions }
import ./hashes
import ./packed { Batch, KeyList, batch_size }

// It has every hash that was added, and a few others. Each sets four bits of one word.
type Sieve { words: List<u64> }

const keys_for_each_word = 8

fn Sieve.new(key_count: Int) -> Sieve {
  Sieve { words: List.filled(1 << (key_count / keys_for_each_word).bit_width(), 0) }
}

inline fn Sieve.place(self, hash: u64) -> Int { Int(hash >> 26) & (@words.size - 1) }

inline fn bits_for(hash: u64) -> u64 {
  var bits: u64 = 0
  for field in 0..4 { bits |= u64(1) << Int((hash >> (2 + 6 * field)) & 63) }
  bits
}

inline fn Sieve.may_have(self, hash: u64) -> Bool { bits_for(hash) & ~@words[@place(hash)] == 0 }

inline fn Sieve.add(edit self, hash: u64) { @words[@place(hash)] |= bits_for(hash) }

type Mixed = [u64; batch_size]

simd fn mix(batch: Batch, edit mixed: Mixed) {
  for at in 0..batch_size by 8 {
    var row = [u64(0); 8]
    for k in 0..8 { row[k] = hashes.murmur_finalizer(batch.keys[at + k]) }
    for k in 0..8 { mixed[at + k] = row[k] }
  }
}

// The low two bits of its hash deal each key to one share, and so all of its repeats too.
const share_count = 4

// Returns the positions of the keys that have appeared before.
pub fn repeats(keys: KeyList) -> Positions {
  var all = Positions(keys.count())
  for found in parallel.filled_by(share_count, share => repeats_in_share(keys, u64(share))) {
    all.add_all(found)
  }

  all
}

simd fn repeats_in_share(keys: KeyList, share: u64) -> Positions {
  var once = Sieve(keys.count() / share_count), twice = Sieve(keys.count() / share_count / 4)
  each_in_share(keys, share, (_, _, hash) => {
    if once.may_have(hash) { twice.add(hash) }
    once.add(hash)
  })

  var seen = Set<u64>(), found = Positions(keys.count())
  each_in_share(keys, share, (position, key, hash) => {
    if twice.may_have(hash) and not seen.add(key) { found.add(position) }
  })

  found
}

inline fn each_in_share(keys: KeyList, share: u64, visit: fn(Int, u64, u64)) {
  var mixed = [u64(0); batch_size]
  keys.each_batch((before, batch) => {
    mix(batch, edit mixed)
    for at in 0..batch_size by 64 {
      var rest = masks.bitmask_x64(k => mixed[at + k] % share_count == share)
      while rest != 0 {
        k = at + rest.trailing_zeros()
        if k < batch.count { visit(before + k, batch.keys[k], mixed[k]) }
        rest &= rest - 1
      }
    }
  })
}

// Returns every key that's in both lists, along with a few that are only in `stored`.
pub fn likely_shared(stored: KeyList, wanted: KeyList) -> Set<u64> {
  var sieve = Sieve(2 * wanted.count()), mixed = [u64(0); batch_size]
  wanted.each_batch((_, batch) => {
    mix(batch, edit mixed)
    for hash in mixed[..batch.count] { sieve.add(hash) }
  })

  Set.of(
    parallel
      .filled_by(stored.part_count(), part => {
        var found = List<u64>()
        stored.each_batch_of(part, (_, batch) => sift(sieve, batch, edit found))
        found
      })
      .flatten()
  )
}

simd fn sift(sieve: Sieve, batch: Batch, edit found: List<u64>) {
  var mixed = [u64(0); batch_size]
  mix(batch, edit mixed)
  for k in 0..batch.count {
    if sieve.may_have(mixed[k]) { found.push(batch.keys[k]) }
  }
}
