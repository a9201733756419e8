// Gathers the facts about one resource of one service, and asks the sizing rule about them.
part proofs/assessment

import ./holds { Hold, find_hold }
import ./policies { Policy }
import ./quantities { Amount, PositiveAmount, Resource }
import ./safety { exceeds_maximum, is_repeated_by, is_safe, minimum_of, needs_raise }
import ./service { Service }
import ./settings { Settings }
import ./sizing { Facts, Step, frees_enough, new_size, size_with_headroom, size_within }
import ./trial { Trial }
import ./usage { Demand }

// What the service's minimum did to the new size, if there is one.
pub type MinimumEffect = nothing | enlarged(minimum: Amount) | caused_raise

// What the service's maximum did to it.
pub type MaximumEffect = nothing | lowered(maximum: Amount) | prevented(Shortfall)

// A change that's called for, but that the maximum leaves no room to make.
pub data Shortfall { needed: Int, maximum: Amount }

pub data Assessment {
  reservations: List<Amount>,  // one for each running instance
  current: Amount,             // the smallest of those for a raise, and otherwise the largest
  demand: Demand,
  fatal_size: Amount?,
  failed_reduction: Amount?,  // the largest size at which a reduction went badly
  hold: Hold?,
  new_size: Int?,
  minimum_effect: MinimumEffect,
  maximum_effect: MaximumEffect,
}

fn failed_reduction(trials: [Trial], resource: Resource) -> Amount? {
  claim every trial in trials { not is_repeated_by(trial, resource, (result else -1) + 1) }

  var largest: Amount? = none
  for trial in trials {
    if trial.resource == resource and trial.is_reduction() and trial.setback() is some(setback) {
      largest = max(setback.size, largest else 0)
    }
  }

  largest
}

// The size before a reduction that has just gone badly is the nearest one that's known to work.
fn fallback(service: Service, resource: Resource, current: Amount, policy: Policy) -> Amount {
  sizes = service.trials.filter_map(trial => {
    setback = try trial.setback()
    is_current = current <= setback.size and policy.is_within_cycle(service, setback.time)
    if trial.resource == resource and trial.is_reduction() and is_current {
      trial.from
    } else {
      none
    }
  })

  sizes.max() else 0
}

pub fn assess(service: Service, resource: Resource, policy: Policy) -> Assessment {
  claim if result.new_size is some(size) { is_safe(service, resource, size, policy) }
  claim if needs_raise(service, resource, policy) {
    (result.new_size is some(size) and size > result.current)
      or result.maximum_effect is :prevented(_)
  }

  claim if result.maximum_effect is :prevented(shortfall) {
    result.new_size is none
      and service.settings.max_memory == shortfall.maximum
      and exceeds_maximum(service.settings, resource, shortfall.needed)
  }

  claim result.reservations == service.reservations(resource)
  claim result.reservations.has(result.current)

  reservations = service.reservations(resource)
  smallest = reservations.min() else panic("the newest sample's instance is running")
  demand = service.usage.demand(resource, policy.lookback_start(service))
  fatal_size = if resource is :memory {
    service.releases.fatal_size(service.recently())
  } else {
    none
  }

  hold = find_hold(service, resource, policy)
  failed = failed_reduction(service.trials, resource)
  facts = Facts {
    current: smallest,
    demand,
    too_small: if failed is some(size) { max(size, fatal_size else 0) } else { fatal_size },
    fallback: fallback(service, resource, smallest, policy),
    minimum: service.settings.minimum(resource),
    may_reduce: hold is none,
  }

  step = policy.step(resource)
  (current, size) = choose(facts, reservations, step)
  (plain_current, plain_size) = choose(Facts { ..facts, minimum: 0 }, reservations, step)
  minimum_effect: MinimumEffect = if size == plain_size {
    :nothing
  } else if (size else 0) > current and (plain_size else 0) <= plain_current {
    :caused_raise
  } else {
    :enlarged(facts.minimum)
  }

  maximum = service.settings.maximum(resource)
  (allowed, maximum_effect) = apply_maximum(maximum, size, facts, reservations, step)
  Assessment {
    reservations,
    current,
    demand,
    fatal_size,
    failed_reduction: failed,
    hold,
    new_size: allowed,
    minimum_effect,
    maximum_effect,
  }
}

// Returns the size to change from, and the one to change to, if any. `facts` are about the smallest
// of the reservations.
//
// Sizes differ during a rollout, which may have stalled because the smallest is being killed. So
// that one decides whether to raise, and a raise reduces none of the others.
fn choose(facts: Facts, reservations: [Amount], step: Step) -> (Amount, Int?) {
  largest = reservations.max() else panic("the newest sample's instance is running")
  if new_size(Facts { ..facts, may_reduce: false }, step) is some(raised) {
    return (facts.current, max(raised, largest.round_up(step)))
  }

  reduced = new_size(Facts { ..facts, current: largest }, step)
  (largest, if reduced is some(to) and frees_enough(reservations, to) { reduced } else { none })
}

// Returns the size to change to, if any. `wanted` is the one that `choose` gave.
fn apply_maximum(
  maximum: PositiveAmount?,
  wanted: Int?,
  facts: Facts,
  reservations: [Amount],
  step: Step,
) -> (Int?, MaximumEffect) {
  limit = maximum else return (wanted, :nothing)

  // A size that frees too little to be wanted may free enough once it's lowered.
  if (wanted else size_with_headroom(facts, step)) <= limit { return (wanted, :nothing) }
  largest = reservations.max() else panic("the newest sample's instance is running")
  is_raise = wanted is some(raised) and raised >= largest
  if size_within(limit, facts, step, is_raise) is some(size) {
    // A raise still reduces no instance, or a freeze would have to cancel it.
    is_change = if is_raise {
      size > facts.current and size >= largest
    } else {
      facts.may_reduce and frees_enough(reservations, size)
    }

    if is_change { return (size, :lowered(limit)) }
  }

  needed = wanted else return (none, :nothing)
  (none, :prevented(Shortfall { needed, maximum: limit }))
}
