// The rule that chooses a size, from facts that other modules gather.
import ./histogram { Level }
import ./quantities { Amount, PositiveAmount }
import ./usage { Demand }

// Headroom, in percent.
const usual_headroom = 25
const peak_headroom = 10
const failure_headroom = 25  // so that a failure isn't just tried again one step higher

// A size is tight if usage is over this percentage of it. That leaves less room than the headroom
// does, so a size that has just been advised isn't raised again for a small drift.
const tight_percent = 95

// A reduction has to free this percentage of the reservation to be worth a restart.
const worthwhile_percent = 10

// Every size that's advised is a multiple of this.
pub type Step = PositiveAmount

pub data Facts {
  current: Amount,
  demand: Demand,
  // The largest size that is known to have been too small.
  too_small: Amount? = none,
  // A size to go back to, if the current one is too small.
  fallback: Amount = 0,
  minimum: Amount = 0,
  may_reduce: Bool,
}

pub fn is_tight(used: Level, reserved: Amount) -> Bool { used * 100 > reserved * tight_percent }

fn with_headroom(level: Level, percent: Int) -> Int { (level * (100 + percent)).ceil_div(100) }

// An instance that's below the new size grows, which counts against what the others free.
pub fn frees_enough(reservations: [Amount], size: Int) -> Bool {
  claim if result and size > 0 {
    reservations.is_empty() or reservations.any(reserved => reserved > size)
  }

  freed = reservations.sum(reserved => i128(reserved) - size)
  freed * 100 >= reservations.sum(reserved => i128(reserved)) * worthwhile_percent
}

pub fn size_with_headroom(facts: Facts, step: Step) -> Int {
  Demand { usual, peak, sure_peak: _ } = facts.demand
  least = max(with_headroom(facts.too_small else 0, failure_headroom), max(facts.minimum, 1))
  needed = max(with_headroom(usual, usual_headroom), with_headroom(peak, peak_headroom))
  max(needed, least).round_up(step)
}

// Returns the largest size that the maximum allows, or none if that's too small. A maximum may take
// away all of the headroom, and in a raise the guess about a kill, but nothing more.
pub fn size_within(maximum: Amount, facts: Facts, step: Step, is_raise: Bool = false) -> Int? {
  size = maximum - maximum % step
  if facts.too_small is some(failed) and size <= failed { return none }
  peak = if is_raise { facts.demand.sure_peak } else { facts.demand.peak }
  if size >= max(peak, max(facts.minimum, 1)) { size } else { none }
}

// Returns a size to change to, or none if the current one should stay.
pub fn new_size(facts: Facts, step: Step) -> Int? {
  claim if result is some(size) { size > 0 and size % step == 0 and size != facts.current }
  claim if result is some(size) and facts.too_small is some(failed) { size > failed }
  claim if result is some(size) { size >= facts.minimum }
  claim if result is some(size) {
    size * 100 >= facts.demand.peak * 110 and size * 100 >= facts.demand.usual * 125
  }

  claim if result is some(size) and size < facts.current {
    facts.may_reduce and size * 10 <= facts.current * 9
  }

  // Silence can't hide a size that has failed, is below the minimum, or that a peak doesn't fit in.
  claim if max(facts.demand.peak, facts.minimum) > facts.current
      or (facts.too_small is some(failed) and facts.current <= failed) {
    result is some(size) and size > facts.current
  }

  Facts { current, demand, .. } = facts
  size = size_with_headroom(facts, step)
  if facts.too_small is some(failed) and current <= failed {
    return max(size, facts.fallback.round_up(step))
  }

  if is_tight(max(demand.usual, demand.peak), current) or current < facts.minimum { return size }
  if facts.may_reduce and (current - size) * 100 >= current * worthwhile_percent { return size }
  none
}
