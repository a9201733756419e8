// Why a change of settings leaves a service's raises standing.
part of assessment

proof fn same_facts(before: Service, after: Service, resource: Resource, policy: Policy) {
  require after.differs_only_in_settings(before)
  require after.settings.cycle_days == before.settings.cycle_days

  claim identical(after.reservations(resource), before.reservations(resource))
  claim if assess(before, resource, policy) returns was
      and assess(after, resource, policy) returns now {
    now.demand == was.demand
      and now.fatal_size == was.fatal_size
      and now.failed_reduction == was.failed_reduction
  }
}

proof fn raise_stands_within(
  maximum: Step?,
  low: Facts,
  high: Facts,
  reservations: [Amount],
  step: Step,
) {
  require reservations.min() == low.current
  require high == Facts { ..low, minimum: high.minimum, may_reduce: high.may_reduce }
  require high.minimum >= low.minimum

  claim if choose(low, reservations, step) returns was
      and choose(high, reservations, step) returns now
      and apply_maximum(maximum, was.1, low, reservations, step) returns was_allowed
      and apply_maximum(maximum, now.1, high, reservations, step) returns now_allowed {
    if was_allowed.0 is some(raised) and raised > was.0 {
      now.0 == was.0
        and if maximum is some(limit) and high.minimum.round_up(step) > limit {
          now_allowed.1 is :prevented(_)
        } else {
          now_allowed.0 is some(size) and size >= raised
        }
    }
  }

  if maximum is some(limit) {
    if choose(low, reservations, step) returns was and was.1 is some(raised) {
      largest_multiple(limit, raised, step)
    }
  }
}

proof fn largest_multiple(limit: Amount, size: Int, step: Step) {
  claim if size % step == 0 and size <= limit { size <= limit - limit % step }
}
