// Where long quadratic searches stopped. All keys with one home try the same slots, so each can
// start where an earlier one left off.
//
// This is a cache, since many homes are quicker to search from than to remember. It grows when too
// much time goes into searches that it may have forgotten.

const ways = 8

// A search has to take this many looks to count as wasted time, and that many for each bucket make
// the cache grow.
const cheap_looks = 8
const waste_for_each_bucket = 128

// Every slot is taken that a search from `homes[bucket][way]` reaches in fewer steps than
// `steps[ways * bucket + way]`. That's true of 0 steps too, so an unused place needs no mark.
pub type Resumes { bits: BucketBits, homes: List<[u32; ways]>, steps: List<u32>, waste: Int = 0 }

type BucketBits = Int where 1 <= it <= 32

pub spec fn Resumes.is_place_of(self, place: Int, home: u32) -> Bool {
  0 <= place < ways * @homes.size and @homes[place / ways][place % ways] == home
}

// Whether it could tell a search from this home to start at this step.
pub spec fn Resumes.offers(self, home: u32, steps: u32) -> Bool {
  steps == 0 or any place in 0..@steps.size { @is_place_of(place, home) and @steps[place] == steps }
}

// Whether all that it offers is either this pair, or something that it offered before.
pub spec fn Resumes.only_adds(self, was: Resumes, home: u32, steps: u32) -> Bool {
  every other: u32 {
    every count: u32 {
      if @offers(other, count) { was.offers(other, count) or other == home and count == steps }
    }
  }
}

pub fn Resumes.new(bits: BucketBits = 6) -> Resumes {
  claim every home: u32 {
    every steps: u32 { result.offers(home, steps) == (steps == 0) }
  }

  Resumes { bits, homes: List.filled(1 << bits, [0; ways]), steps: List.filled(ways << bits, 0) }
}

inline fn Resumes.bucket(self, home: u32) -> Int { Int((home *% 0x9e37_79b9) >> (32 - @bits)) }

// Returns the place that has a home's steps, until the next `add`.
pub inline fn Resumes.find(self, home: u32) -> Int? {
  claim if result is some(place) { @is_place_of(place, home) }

  bucket = @bucket(home)
  homes = @homes[bucket]
  var matches: u32 = 0
  for way in 0..ways {
    invariant if matches != 0 { homes.get(matches.trailing_zeros()) == home }

    matches |= if homes[way] == home { u32(1) << way } else { 0 }
  }

  if matches == 0 { none } else { ways * bucket + matches.trailing_zeros() }
}

pub inline fn Resumes.steps_at(self, place: Int) -> u32 {
  claim every home: u32 {
    if @is_place_of(place, home) { @offers(home, result) }
  }

  @steps[place]
}

pub inline fn Resumes.update(edit self, place: Int, steps: u32) {
  claim every home: u32 {
    if (old self).is_place_of(place, home) { @only_adds(old self, home, steps) }
  }

  @steps[place] = steps
}

// Remembers a home that wasn't found, and whose search then had to look at this many slots.
pub fn Resumes.add(edit self, home: u32, steps: u32, looks: Int) {
  claim @only_adds(old self, home, steps)

  is_bucket_full = @steps[ways * @bucket(home) + ways - 1] != 0
  if is_bucket_full { @waste += max(looks - cheap_looks, 0) }
  @push(home, steps)
  if @waste >= waste_for_each_bucket * @homes.size { @grow() }
}

// This drops the bucket's oldest home.
fn Resumes.push(edit self, home: u32, steps: u32) {
  claim @only_adds(old self, home, steps)

  spec was = self
  bucket = @bucket(home)
  edit homes = @homes[bucket]
  edit counts = @steps[ways * bucket..][..ways]
  for way in reverse 1..ways {
    (homes[way], counts[way]) = (homes[way - 1], counts[way - 1])
  }

  (homes[0], counts[0]) = (home, steps)
  prove every place in 0..min(@steps.size, ways * @homes.size) {
    spec from = if place / ways == bucket { place - 1 } else { place }
    place == ways * bucket
      or was.is_place_of(from, @homes[place / ways][place % ways])
        and was.steps[from] == @steps[place]
  }
}

fn Resumes.grow(edit self) {
  claim @only_adds(old self, 0, 0)

  var larger = Resumes(@bits + 1)
  for place, steps in reverse @steps {
    if steps != 0 { larger.push(@homes[place / ways][place % ways], steps) }
  }

  self = larger
}
