import random
import ./hashes { Hash }
import ./plain { plain_residents }

fn area_of(hash: Hash, start: Int, length: Int) -> Area {
  Area { run: Run { start, length }, combination: Combination { hash, probing: :linear, bits: 6 } }
}

// Each way that gives an answer has to give the plain one. Returns which of the quick two did.
fn quick_ways(area: Area, keys: [u64]) -> (Bool, Bool) {
  (list, expected) = (KeyList.of(keys), plain_residents(area.run, area.combination, keys))
  (in_one_pass, home_by_home) = (area.in_one_pass(list), area.home_by_home(list))
  expect (in_one_pass else expected) == expected and (home_by_home else expected) == expected
  expect area.by_sorting(list) == expected
  expect Residents.of(area.run, area.combination, list) == expected
  (in_one_pass is not none, home_by_home is not none)
}

test "any keys are summed up as a sorted list of them is" (
  hash: Hash,
  start: u8,
  length: u8,
  keys: List<u64>,
) {
  area = area_of(hash, start % 64, 1 + length % 63)
  distinct = Set.of(keys).into_list()
  _ = quick_ways(area, distinct)
  _ = quick_ways(area, distinct.sorted())
}

test "keys with a few gaps are too" (hash: Hash, start: u8, length: u8, gaps: [u8; 3], count: u8) {
  var rng = random.new(count), keys: List<u64> = [0]
  for index in 0..2 * Int(count) {
    keys.push(keys[index] + 1 + u64(gaps[if count % 2 == 0 { index % 3 } else { rng.below(3) }]))
  }

  _ = quick_ways(area_of(hash, start % 64, 1 + length % 63), keys)
}

test "keys that rise don't have to be sorted" {
  serial = List.filled_by(600, index => u64(1000 + index))
  expect quick_ways(area_of(:shift(4), 62, 40), serial) == (true, true)
  expect quick_ways(area_of(:low_bits, 62, 40), serial) == (false, true)
  expect quick_ways(area_of(:low_bits, 62, 40), serial.reversed()) == (false, false)
}

test "of two gaps that are as common, the one at the earlier home is named" {
  keys: List<u64> = [1, 65, 129, 193, 0, 128, 256, 384]
  expect quick_ways(area_of(:low_bits, 0, 8), keys) == (false, false)
  expect area_of(:low_bits, 0, 8).by_sorting(KeyList.of(keys)).common_gap
    == Gap { distance: 128, pairs: 3 }
}

test "texts that share a number are each counted" (hash: Hash, start: u8, picks: List<u8>) {
  numbers = picks.map(pick => u64(pick % 6) * 32)
  _ = quick_ways(area_of(hash, start % 64, 50), numbers)
  _ = quick_ways(area_of(hash, start % 64, 50), numbers.sorted())
}
