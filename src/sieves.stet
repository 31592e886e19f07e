// Finds the keys that are repeated, or that two lists share, without putting them all in a Set. A
// Bloom filter rules out nearly all of them, and only those that are left are compared exactly.
import masks
import parallel
import ./bitsets { Positions }
import ./hashes
import ./packed { Batch, KeyList, batch_size }

// It has every hash that was added, and a few others. Each sets four bits of one word.
type Sieve { words: List<u64> }

const keys_for_each_word = 8

fn Sieve.new(key_count: Int) -> Sieve {
  Sieve { words: List.filled(1 << (key_count / keys_for_each_word).bit_width(), 0) }
}

inline fn place_for(hash: u64, word_count: Size) -> Int { Int(hash >> 26) & (word_count - 1) }

inline fn bits_for(hash: u64) -> u64 {
  bit_for(hash >> 2) | bit_for(hash >> 8) | bit_for(hash >> 14) | bit_for(hash >> 20)
}

inline fn bit_for(field: u64) -> u64 { u64(1) << Int(field & 63) }

spec fn Sieve.covers(self, hash: u64) -> Bool {
  opaque

  @words.get(place_for(hash, @words.size)) is some(word) and has_bits(word, bits_for(hash))
}

spec fn has_bits(word: u64, bits: u64) -> Bool { bits & ~word == 0 }

proof fn no_bit_is_lost(word: u64, added: u64) {
  claim has_bits(word | added, added)
  claim every bits: u64 {
    if has_bits(word, bits) { has_bits(word | added, bits) }
  }
}

inline fn Sieve.may_have(self, hash: u64) -> Bool {
  claim result == @covers(hash)

  bits_for(hash) & ~@words[place_for(hash, @words.size)] == 0
}

inline fn Sieve.add(edit self, hash: u64) {
  claim @covers(hash)
  claim every other: u64 {
    if (old self).covers(other) { @covers(other) }
  }

  edit word = @words[place_for(hash, @words.size)]
  proof no_bit_is_lost(word, bits_for(hash))
  word |= bits_for(hash)
}

// The proofs only need a key to have the same hash each time.
spec fn hash_of(key: u64) -> u64 {
  opaque

  hashes.murmur_finalizer(key)
}

type Mixed = [u64; batch_size]

simd fn mix(batch: Batch, edit mixed: Mixed) {
  claim every k in 0..batch_size { mixed[k] == hash_of(batch.keys[k]) }

  for at in 0..batch_size by 8 {
    var row = [u64(0); 8]
    for k in 0..8 { row[k] = hashes.murmur_finalizer(batch.keys[at + k]) }

    for k in 0..8 { mixed[at + k] = row[k] }
  }
}

// The low two bits of its hash deal each key to one share, and so all of its repeats too.
const share_count = 4

spec fn is_in_share(key: u64, share: Int) -> Bool { hash_of(key) % share_count == share }

// Whether the key in this position is also in an earlier one.
pub spec fn is_repeat(keys: [u64], at: Int) -> Bool {
  0 <= at < keys.size and any earlier in 0..at { keys[earlier] == keys[at] }
}

// Returns the positions of the keys that have appeared before.
pub fn repeats(keys: KeyList) -> Positions {
  claim every at in 0..keys.keys.size { result.holds(at) == is_repeat(keys.keys, at) }

  var all = Positions(keys.count())
  for share, found in parallel.filled_by(share_count, share => repeats_in_share(keys, share)) {
    invariant every at in 0..keys.keys.size {
      all.holds(at) == (is_repeat(keys.keys, at) and hash_of(keys.keys[at]) % share_count < share)
    }

    all.add_all(found)
  }

  all
}

fn repeats_in_share(keys: KeyList, share: Int) -> Positions {
  claim every at in 0..keys.keys.size {
    result.holds(at) == (is_repeat(keys.keys, at) and is_in_share(keys.keys[at], share))
  }

  confirm_repeats(keys, share, likely_repeats(keys, share))
}

// Whether a sieve has every key in the share that's repeated before `end`.
spec fn Sieve.has_repeats(self, keys: [u64], share: Int, end: Int) -> Bool {
  every at in 0..min(end, keys.size) {
    if is_in_share(keys[at], share) and is_repeat(keys, at) { @covers(hash_of(keys[at])) }
  }
}

simd fn likely_repeats(keys: KeyList, share: Int) -> Sieve {
  claim result.has_repeats(keys.keys, share, keys.keys.size)

  var once = Sieve(keys.count() / share_count), twice = Sieve(keys.count() / share_count / 4)
  each_in_share(keys, share, (_done, _, _, hash) => {
    invariant twice.has_repeats(keys.keys, share, _done)
    invariant every at in 0..min(_done, keys.keys.size) {
      if is_in_share(keys.keys[at], share) { once.covers(hash_of(keys.keys[at])) }
    }

    if once.may_have(hash) { twice.add(hash) }
    once.add(hash)
  })

  twice
}

simd fn confirm_repeats(keys: KeyList, share: Int, likely: Sieve) -> Positions {
  proved require likely.has_repeats(keys.keys, share, keys.keys.size)
  claim every at in 0..keys.keys.size {
    result.holds(at) == (is_repeat(keys.keys, at) and is_in_share(keys.keys[at], share))
  }

  var seen = Set<u64>(), found = Positions(keys.count())
  each_in_share(keys, share, (_done, position, key, hash) => {
    spec all = keys.keys

    invariant every at in 0..all.size {
      found.holds(at) == (at < _done and is_repeat(all, at) and is_in_share(all[at], share))
    }

    invariant every at in 0..min(_done, all.size) {
      if is_in_share(all[at], share) and likely.covers(hash_of(all[at])) { seen.has(all[at]) }
    }

    invariant every other: u64 {
      if seen.has(other) { appears_in(all, 0, _done, other) }
    }

    if likely.may_have(hash) and not seen.add(key) { found.add(position) }
  })

  found
}

spec fn appears_in(keys: [u64], from: Int, to: Int, key: u64) -> Bool {
  any at in max(from, 0)..min(to, keys.size) { keys[at] == key }
}

// Whether no key from `from` up to `to` is in the share.
spec fn can_skip(keys: [u64], share: Int, from: Int, to: Int) -> Bool {
  0 <= from <= to <= keys.size and every at in from..to { not is_in_share(keys[at], share) }
}

// Calls `visit(done, position, key, hash)` for each key in the share, in order. `done` is just past
// the position that was visited last, and is only there for invariants to name.
inline fn each_in_share(keys: KeyList, share: Int, visit: fn(Int, Int, u64, u64)) {
  var mixed = [u64(0); batch_size], done = 0
  keys.each_batch((before, batch) => {
    invariant can_skip(keys.keys, share, done, before)

    mix(batch, edit mixed)
    for at in 0..batch_size by 64 {
      invariant can_skip(keys.keys, share, done, before + min(at, batch.count))

      var rest = masks.bitmask_x64(k => mixed[at + k] % share_count == share)
      spec var passed = 0
      while rest != 0 {
        invariant 0 <= passed <= 64
        invariant can_skip(keys.keys, share, done, before + min(at + passed, batch.count))
        invariant every k in 0..64 {
          has_bit(rest, k) == (k >= passed and mixed[at + k] % share_count == share)
        }

        proof bitsets.lowest_bit_is_first(rest)
        k = at + rest.trailing_zeros()
        if k < batch.count {
          visit(done, before + k, batch.keys[k], mixed[k])
          done = before + k + 1
        }

        spec passed = k - at + 1
        rest &= rest - 1
      }
    }
  })
}

// Returns every key that's in both lists, along with a few that are only in `stored`.
pub fn likely_shared(stored: KeyList, wanted: KeyList) -> Set<u64> {
  claim every key in wanted.keys { result.has(key) == stored.keys.has(key) }

  sieve = Sieve.of(wanted)
  parts = parallel.filled_by(stored.part_count(), part => sieve.sift_part(stored, part))
  var shared = Set<u64>()
  for part, found in parts {
    invariant every key: u64 {
      shared.has(key) == sieve.lets_through(stored.keys, 0, stored.part_start(part), key)
    }

    proof packed.parts_are_in_order(stored, part)
    shared.extend(found)
  }

  shared
}

fn Sieve.of(keys: KeyList) -> Sieve {
  claim every key in keys.keys { result.covers(hash_of(key)) }

  var sieve = Sieve(2 * keys.count()), mixed = [u64(0); batch_size]
  keys.each_batch((before, batch) => {
    mix(batch, edit mixed)
    for k in 0..batch.count {
      invariant every at in 0..before + k { sieve.covers(hash_of(keys.keys[at])) }

      sieve.add(mixed[k])
    }
  })

  sieve
}

// Whether a key is in this range of a list, and the sieve may have it.
spec fn Sieve.lets_through(self, keys: [u64], from: Int, to: Int, key: u64) -> Bool {
  @covers(hash_of(key)) and appears_in(keys, from, to, key)
}

fn Sieve.sift_part(self, keys: KeyList, part: Size) -> List<u64> {
  claim every key: u64 {
    result.has(key)
      == @lets_through(keys.keys, keys.part_start(part), keys.part_start(part + 1), key)
  }

  var found = List<u64>()
  keys.each_batch_of(part, (before, batch) => {
    invariant every key: u64 {
      found.has(key) == @lets_through(keys.keys, keys.part_start(part), before, key)
    }

    @sift(batch, edit found)
  })

  found
}

simd fn Sieve.sift(self, batch: Batch, edit found: List<u64>) {
  claim every key: u64 {
    found.has(key) == ((old found).has(key) or @lets_through(batch.keys, 0, batch.count, key))
  }

  var mixed = [u64(0); batch_size]
  mix(batch, edit mixed)
  for k in 0..batch.count {
    if @may_have(mixed[k]) { found.push(batch.keys[k]) }
  }
}
