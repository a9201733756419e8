// Rule 9 of NOTES.md: no setting hides a raise.
part of assessment

// Setting or lifting a freeze, or setting a higher minimum, never cancels or lowers a raise, unless
// no multiple of the step is left between the minimum and the maximum.
pub proof fn raise_stands(before: Service, after: Service, resource: Resource, policy: Policy) {
  require after.differs_only_in_settings(before)
  require after.settings.cycle_days == before.settings.cycle_days
  require after.settings.max_memory == before.settings.max_memory
  require minimum_of(after.settings, resource) >= minimum_of(before.settings, resource)

  claim if assess(before, resource, policy) returns was
      and assess(after, resource, policy) returns now {
    if was.new_size is some(raised) and raised > was.current {
      least = minimum_of(after.settings, resource).round_up(policy.step(resource))
      now.current == was.current
        and if exceeds_maximum(after.settings, resource, least) {
          now.maximum_effect is :prevented(_)
        } else {
          now.new_size is some(size) and size >= raised
        }
    }
  }

  same_facts(before, after, resource, policy)
  if assess(before, resource, policy) returns was and assess(after, resource, policy) returns now {
    // These are the facts that the two calls gather.
    if was.reservations.is_empty() { return }
    fleet = Fleet(was.reservations)
    low = Facts {
      demand: was.demand,
      too_small: if was.failed_reduction is some(size) {
        max(size, was.fatal_size else 0)
      } else {
        was.fatal_size
      },
      fallback: fallback(before, resource, fleet.smallest, policy),
      minimum: before.settings.minimum(resource),
      maximum: before.settings.maximum(resource),
      may_reduce: was.hold is none,
    }

    high = Facts { ..low, minimum: after.settings.minimum(resource), may_reduce: now.hold is none }
    sizing.raise_stands_within(low, high, fleet, policy.step(resource))
  }
}

// What's advised with no maximum is still advised if it's within the maximum. Otherwise a raise is
// still a raise, and a reduction a reduction, or else the size that was needed is reported.
pub proof fn maximum_hides_nothing(
  before: Service,
  after: Service,
  resource: Resource,
  policy: Policy,
) {
  require after.differs_only_in_settings(before)
  require before.settings == Settings { ..after.settings, max_memory: none }

  claim if assess(before, resource, policy) returns was
      and assess(after, resource, policy) returns now {
    if was.new_size is some(needed) {
      now.current == was.current
        and if not exceeds_maximum(after.settings, resource, needed) {
          now.new_size == needed
        } else if now.new_size is some(size) {
          size != now.current and (size > now.current) == (needed > was.current)
        } else {
          now.maximum_effect is :prevented(shortfall) and shortfall.needed == needed
        }
    }
  }

  same_facts(before, after, resource, policy)
}

proof fn same_facts(before: Service, after: Service, resource: Resource, policy: Policy) {
  require after.differs_only_in_settings(before)
  require after.settings.cycle_days == before.settings.cycle_days

  claim identical(after.reservations(resource), before.reservations(resource))
  claim if assess(before, resource, policy) returns was
      and assess(after, resource, policy) returns now {
    now.demand == was.demand
      and now.fatal_size == was.fatal_size
      and now.failed_reduction == was.failed_reduction
  }
}
