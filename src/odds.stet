// What a random hash would do with the keys. An outcome is beyond chance if it would do as badly
// less than once in 10^13 tries. At about those odds, each estimate is up to a tenth too high.
// Chances are kept as natural logarithms.
import math { pi }
import ./hashes { SlotBits }

const log_beyond_chance = -13.0 * 10.0.ln()

// The same limit as a count: one slot is home to this many keys less than once in 10^13 slots.
const pile_beyond_chance = 16

// How many home slots a random hash would be expected to give the keys.
pub fn homes_by_chance(key_count: Size, bits: SlotBits) -> Int {
  slots = F64(1 << bits)
  expected = slots * (1.0 - (1.0 - 1.0 / slots).pow(F64(key_count)))
  expected.round().to_int() else panic("it's at most the number of slots")
}

// How many of the keys it would be expected to give a home in one stretch of slots.
pub fn keys_by_chance(length: Int, key_count: Size, bits: SlotBits) -> Int {
  expected = F64(length) * F64(key_count) / F64(1 << bits)
  expected.round().to_int() else panic("it's under the stretch's length")
}

// For a hash that gives this many keys one home.
pub fn is_pile_too_large(count: Int) -> Bool { count >= pile_beyond_chance }

// For a hash that gives this many of the keys a home in one stretch of slots, or more.
pub fn is_too_full(count: Int, length: Int, key_count: Size, bits: SlotBits) -> Bool {
  require 0 <= count <= key_count, 0 < length < 1 << bits

  (inside, outside) = (F64(count), F64(key_count - count))
  share = F64(length) / F64(1 << bits)
  log_chance = log_choose(key_count, count) + inside * share.ln() + outside * (-share).log1p()
  is_tail_beyond_chance(log_chance, outside / (inside + 1.0) * share / (1.0 - share))
}

// For a hash that gives the keys this many home slots, or fewer.
pub fn are_too_few_homes(home_count: Int, key_count: Size, bits: SlotBits) -> Bool {
  require 0 < home_count <= key_count < 1 << bits

  if home_count == key_count { return false }
  (homes, keys, slots) = (F64(home_count), F64(key_count), F64(1 << bits))

  // With k homes, the n keys can be dealt so that none is empty in n! times as many ways as x^n's
  // coefficient in (e^x - 1)^k. This is the saddle-point estimate of that.
  x = saddle_point(keys / homes)
  variance = keys * (1.0 + x - keys / homes)
  log_each_home = x + (-(-x).expm1()).ln()  // That's e^x - 1, which may not fit in an F64.
  log_ways = log_factorial(key_count)
    + homes * log_each_home
    - keys * x.ln()
    - (2.0 * pi * variance).ln() / 2.0

  log_chance = log_choose(1 << bits, home_count) + log_ways - keys * slots.ln()
  is_tail_beyond_chance(log_chance, homes / (slots - homes + 1.0) * (-log_each_home).exp())
}

// Solves x / (1 - e^-x) == keys_for_each_home, by halving.
fn saddle_point(keys_for_each_home: F64) -> F64 {
  var low = 0.0, high = keys_for_each_home
  for _ in 0..64 {
    x = (low + high) / 2.0
    if x / -(-x).expm1() < keys_for_each_home { low = x } else { high = x }
  }

  high
}

// Adds up the chances of an outcome and of all that are worse, as if each were `ratio` times as
// likely as the one before.
fn is_tail_beyond_chance(log_chance: F64, ratio: F64) -> Bool {
  ratio < 1.0 and log_chance - (-ratio).log1p() < log_beyond_chance
}

fn log_choose(all: Int, chosen: Int) -> F64 {
  log_factorial(all) - log_factorial(chosen) - log_factorial(all - chosen)
}

fn log_factorial(n: Int) -> F64 { F64(n + 1).ln_gamma() }
