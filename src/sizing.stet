// The rule that chooses a size, from facts that other modules gather.
part proofs/sizing

import ./fleet { Fleet }
import ./histogram { Level }
import ./quantities { Amount, PositiveAmount }
import ./usage { Demand }

// Headroom, in percent.
const usual_headroom = 25
const peak_headroom = 10
const failure_headroom = 25  // so that a failure isn't just tried again one step higher

// A size is tight if usage is over this percentage of it. That leaves less room than the headroom
// does, so a size that has just been advised isn't raised again for a small drift.
const tight_percent = 95

// A reduction has to free this percentage of the reservation to be worth a restart.
const worthwhile_percent = 10

// Every size that's advised is a multiple of this.
pub type Step = PositiveAmount

pub data Facts {
  demand: Demand,
  // The largest size that is known to have been too small.
  too_small: Amount? = none,
  // A size to go back to, if the current one is too small.
  fallback: Amount = 0,
  minimum: Amount = 0,
  maximum: PositiveAmount? = none,
  may_reduce: Bool,
}

pub data Decision {
  current: Amount,  // the smallest reservation if a raise is called for, and otherwise the largest
  new_size: Int?,
  minimum_effect: MinimumEffect,
  maximum_effect: MaximumEffect,
}

// What the service's minimum did to the new size, if there is one.
pub type MinimumEffect = nothing | enlarged(minimum: Amount) | caused_raise

// What the service's maximum did to it.
pub type MaximumEffect = nothing | lowered(maximum: Amount) | prevented(Shortfall)

// A change that's called for, but that the maximum leaves no room to make.
pub data Shortfall { needed: Int, maximum: Amount }

// What would be advised with no maximum.
type Wanted = keep | raise(to: Int) | reduce(to: Int)

// What the maximum leaves of that.
data Allowed { size: Int?, effect: MaximumEffect = :nothing }

fn Wanted.size(self) -> Int? {
  match self {
    :keep => none
    :raise(to) | :reduce(to) => to
  }
}

pub fn decide(facts: Facts, fleet: Fleet, step: Step) -> Decision {
  wanted = choose(facts, fleet, step)
  allowed = apply_maximum(wanted, facts, fleet, step)
  Decision {
    current: if wanted is :raise(_) { fleet.smallest } else { fleet.largest },
    new_size: allowed.size,
    minimum_effect: effect_of_minimum(wanted, facts, fleet, step),
    maximum_effect: allowed.effect,
  }
}

// A rollout may have stalled because the smallest size is being killed. So that one decides whether
// to raise, and a raise reduces none of the others.
fn choose(facts: Facts, fleet: Fleet, step: Step) -> Wanted {
  if new_size(fleet.smallest, Facts { ..facts, may_reduce: false }, step) is some(raised) {
    return :raise(max(raised, fleet.largest.round_up(step)))
  }

  reduced = new_size(fleet.largest, facts, step) else return :keep
  if frees_enough(fleet.reservations, reduced) { :reduce(reduced) } else { :keep }
}

fn effect_of_minimum(wanted: Wanted, facts: Facts, fleet: Fleet, step: Step) -> MinimumEffect {
  without = choose(Facts { ..facts, minimum: 0 }, fleet, step)
  if wanted == without { return :nothing }
  if wanted is :raise(_) and without is not :raise(_) { return :caused_raise }
  :enlarged(facts.minimum)
}

fn apply_maximum(wanted: Wanted, facts: Facts, fleet: Fleet, step: Step) -> Allowed {
  unchanged = Allowed { size: wanted.size() }
  maximum = facts.maximum else return unchanged

  // A size that frees too little to be wanted may free enough once it's lowered.
  if (wanted.size() else size_with_headroom(facts, step)) <= maximum { return unchanged }
  is_raise = wanted is :raise(_)
  if size_within(maximum, facts, step, is_raise) is some(size) {
    // A raise still reduces no instance, or a freeze would have to cancel it.
    is_change = if is_raise {
      size > fleet.smallest and size >= fleet.largest
    } else {
      facts.may_reduce and frees_enough(fleet.reservations, size)
    }

    if is_change { return Allowed { size, effect: :lowered(maximum) } }
  }

  needed = wanted.size() else return unchanged
  Allowed { size: none, effect: :prevented(Shortfall { needed, maximum }) }
}

pub fn is_tight(used: Level, reserved: Amount) -> Bool { used * 100 > reserved * tight_percent }

fn with_headroom(level: Level, percent: Int) -> Int { (level * (100 + percent)).ceil_div(100) }

// An instance that's below the new size grows, which counts against what the others free.
fn frees_enough(reservations: [Amount], size: Int) -> Bool {
  claim if result and size > 0 {
    reservations.is_empty() or reservations.any(reserved => reserved > size)
  }

  claim result == (reservations.sum(reserved => reserved - size) * 10 >= reservations.sum())

  freed = reservations.sum(reserved => i128(reserved) - size)
  freed * 100 >= reservations.sum(reserved => i128(reserved)) * worthwhile_percent
}

fn size_with_headroom(facts: Facts, step: Step) -> Int {
  Demand { usual, peak, sure_peak: _ } = facts.demand
  least = max(with_headroom(facts.too_small else 0, failure_headroom), max(facts.minimum, 1))
  needed = max(with_headroom(usual, usual_headroom), with_headroom(peak, peak_headroom))
  max(needed, least).round_up(step)
}

// Returns the largest size that the maximum allows, or none if that's too small. A maximum may take
// away all of the headroom, and in a raise the guess about a kill, but nothing more.
fn size_within(maximum: Amount, facts: Facts, step: Step, is_raise: Bool = false) -> Int? {
  size = maximum - maximum % step
  if facts.too_small is some(failed) and size <= failed { return none }
  peak = if is_raise { facts.demand.sure_peak } else { facts.demand.peak }
  if size >= max(peak, max(facts.minimum, 1)) { size } else { none }
}

// Returns a size for one instance to change to, or none if its current one should stay.
fn new_size(current: Amount, facts: Facts, step: Step) -> Int? {
  claim if result is some(size) { size > 0 and size % step == 0 and size != current }
  claim if result is some(size) and facts.too_small is some(failed) { size > failed }
  claim if result is some(size) { size >= facts.minimum }
  claim if result is some(size) {
    size * 100 >= facts.demand.peak * 110 and size * 100 >= facts.demand.usual * 125
  }

  claim if result is some(size) and size < current { facts.may_reduce and size * 10 <= current * 9 }

  // Silence can't hide a size that has failed, is below the minimum, or that a peak doesn't fit in.
  claim if max(facts.demand.peak, facts.minimum) > current
      or (facts.too_small is some(failed) and current <= failed) {
    result is some(size) and size > current
  }

  demand = facts.demand
  size = size_with_headroom(facts, step)
  if facts.too_small is some(failed) and current <= failed {
    return max(size, facts.fallback.round_up(step))
  }

  if is_tight(max(demand.usual, demand.peak), current) or current < facts.minimum { return size }
  if facts.may_reduce and (current - size) * 100 >= current * worthwhile_percent { return size }
  none
}
