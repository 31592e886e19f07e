// The programmer's limit, and the choice among the combinations that meet it.
import ./trials { Probes, Trial }

pub type Mean = Decimal(2) where it >= 1, "can't be under 1, since every lookup takes a probe"
pub type Worst = Int where it >= 1, "can't be under 1, since every lookup takes a probe"

// The most probes that are allowed on average, and in any one lookup.
pub data Limit { hit_mean: Mean, miss_mean: Mean, worst: Worst? }

// What to save first. The other one settles ties.
pub type Saving = work | memory

pub fn Limit.allows(self, trial: Trial) -> Bool {
  claim result == is_within(trial, self)

  trial.hits.mean_hundredths() <= @hit_mean.units
    and trial.misses.mean_hundredths() <= @miss_mean.units
    and (if @worst is some(most) { trial.worst() <= most } else { true })
}

pub fn recommend(all: [Trial], limit: Limit, saving: Saving) -> Trial? {
  // It never recommends a combination that broke the limit, or one that wasn't tried.
  claim if result is some(chosen) { all.has(chosen) and is_within(chosen, limit) }

  // It gives up only when every one broke the limit.
  claim if result is none {
    every trial in all { not is_within(trial, limit) }
  }

  // No other that met the limit is cheaper.
  claim if result is some(chosen) {
    every other in all {
      if is_within(other, limit) { not is_cheaper(other, chosen, saving) }
    }
  }

  // The harm: whatever is being saved, nobody pays more of one thing without getting the other.
  claim if result is some(chosen) {
    every other in all {
      if is_within(other, limit) and other.combination.cost() < chosen.combination.cost() {
        other.combination.bits > chosen.combination.bits
      }
    }
  }

  all.filter(trial => limit.allows(trial)).min_by(trial => rank(trial, saving))
}

fn rank(trial: Trial, saving: Saving) -> (Int, Int, Int) {
  (cost, bits) = (trial.combination.cost(), Int(trial.combination.bits))
  match saving {
    :work => (cost, bits, trial.sum_of_means())
    :memory => (bits, cost, trial.sum_of_means())
  }
}

// This is what the programmer would have liked to use, and often what they use now.
pub fn cheapest_failure(all: [Trial], limit: Limit, saving: Saving) -> Trial? {
  claim if result is some(failed) { all.has(failed) and not is_within(failed, limit) }
  claim every other in all {
    if not is_within(other, limit) {
      result is some(failed) and not is_cheaper(other, failed, saving)
    }
  }

  all.filter(trial => not limit.allows(trial)).min_by(trial => rank(trial, saving))
}

// Returns the trial that's over its limit by the smallest factor.
pub fn nearest(all: [Trial], limit: Limit) -> Trial {
  all.min_by(trial => overshoot(trial, limit)) else panic("something is always tried")
}

fn overshoot(trial: Trial, limit: Limit) -> F64 {
  hits = F64(trial.hits.mean_hundredths()) / F64(limit.hit_mean.units)
  misses = F64(trial.misses.mean_hundredths()) / F64(limit.miss_mean.units)
  worst = if limit.worst is some(most) { F64(trial.worst()) / F64(most) } else { 0.0 }
  max(max(hits, misses), worst)
}

// The limit in terms of the exact totals, with nothing divided or rounded.
pub spec fn is_within(trial: Trial, limit: Limit) -> Bool {
  keeps_to(trial.hits, limit.hit_mean, limit.worst)
    and keeps_to(trial.misses, limit.miss_mean, limit.worst)
}

spec fn keeps_to(probes: Probes, mean: Mean, worst: Worst?) -> Bool {
  probes.total * 100 <= mean.units * probes.lookups
    and (if worst is some(most) { probes.worst <= most } else { true })
}

pub spec fn is_cheaper(one: Trial, other: Trial, saving: Saving) -> Bool {
  extra_work = one.combination.cost() - other.combination.cost()
  extra_bits = one.combination.bits - other.combination.bits
  match saving {
    :work => extra_work < 0 or (extra_work == 0 and extra_bits < 0)
    :memory => extra_bits < 0 or (extra_bits == 0 and extra_work < 0)
  }
}
