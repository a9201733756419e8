// Gathers the facts about one resource of one service, and asks the sizing rule about them.
part proofs/assessment

import ./fleet { Fleet }
import ./holds { Hold, find_hold }
import ./policies { Policy }
import ./quantities { Amount, Resource }
import ./safety { exceeds_maximum, is_repeated_by, is_safe, minimum_of, needs_raise }
import ./service { Service }
import ./settings { Settings }
import ./sizing { Decision, Facts, MaximumEffect, MinimumEffect, decide }
import ./trial { Trial }
import ./usage { Demand }

// A Decision, with what it was based on.
pub data Assessment {
  reservations: List<Amount>,  // one for each running instance
  current: Amount,
  demand: Demand,
  fatal_size: Amount?,
  failed_reduction: Amount?,  // the largest size at which a reduction went badly
  hold: Hold?,
  new_size: Int?,
  minimum_effect: MinimumEffect,
  maximum_effect: MaximumEffect,
}

fn failed_reduction(trials: [Trial], resource: Resource) -> Amount? {
  claim every trial in trials { not is_repeated_by(trial, resource, (result else -1) + 1) }

  var largest: Amount? = none
  for trial in trials {
    if trial.resource == resource and trial.is_reduction() and trial.setback() is some(setback) {
      largest = max(setback.size, largest else 0)
    }
  }

  largest
}

// The size before a reduction that has just gone badly is the nearest one that's known to work.
fn fallback(service: Service, resource: Resource, current: Amount, policy: Policy) -> Amount {
  sizes = service.trials.filter_map(trial => {
    setback = try trial.setback()
    is_current = current <= setback.size and policy.is_within_cycle(service, setback.time)
    if trial.resource == resource and trial.is_reduction() and is_current {
      trial.from
    } else {
      none
    }
  })

  sizes.max() else 0
}

pub fn assess(service: Service, resource: Resource, policy: Policy) -> Assessment {
  claim if result.new_size is some(size) { is_safe(service, resource, size, policy) }
  claim if needs_raise(service, resource, policy) {
    (result.new_size is some(size) and size > result.current)
      or result.maximum_effect is :prevented(_)
  }

  claim if result.maximum_effect is :prevented(shortfall) {
    result.new_size is none
      and service.settings.max_memory == shortfall.maximum
      and exceeds_maximum(service.settings, resource, shortfall.needed)
  }

  claim result.reservations == service.reservations(resource)
  claim result.reservations.has(result.current)

  fleet = Fleet(service.reservations(resource))
  demand = service.usage.demand(resource, policy.lookback_start(service))
  fatal_size = if resource is :memory {
    service.releases.fatal_size(service.recently())
  } else {
    none
  }

  hold = find_hold(service, resource, policy)
  failed = failed_reduction(service.trials, resource)
  facts = Facts {
    demand,
    too_small: if failed is some(size) { max(size, fatal_size else 0) } else { fatal_size },
    fallback: fallback(service, resource, fleet.smallest, policy),
    minimum: service.settings.minimum(resource),
    maximum: service.settings.maximum(resource),
    may_reduce: hold is none,
  }

  Decision { current, new_size, minimum_effect, maximum_effect } =
    decide(facts, fleet, policy.step(resource))
  Assessment {
    reservations: fleet.reservations,
    current,
    demand,
    fatal_size,
    failed_reduction: failed,
    hold,
    new_size,
    minimum_effect,
    maximum_effect,
  }
}
