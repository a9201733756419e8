// Why a higher minimum, or a hold, leaves a raise standing. It's a step towards `raise_stands`.
part of sizing

pub proof fn raise_stands_within(low: Facts, high: Facts, fleet: Fleet, step: Step) {
  require high == Facts { ..low, minimum: high.minimum, may_reduce: high.may_reduce }
  require high.minimum >= low.minimum

  claim if decide(low, fleet, step) returns was and decide(high, fleet, step) returns now {
    if was.new_size is some(raised) and raised > was.current {
      now.current == was.current
        and if high.maximum is some(limit) and high.minimum.round_up(step) > limit {
          now.maximum_effect is :prevented(_)
        } else {
          now.new_size is some(size) and size >= raised
        }
    }
  }

  if low.maximum is some(limit) {
    if choose(low, fleet, step) returns wanted and wanted.size() is some(raised) {
      largest_multiple(limit, raised, step)
    }
  }
}

proof fn largest_multiple(limit: Amount, size: Int, step: Step) {
  claim if size % step == 0 and size <= limit { size <= limit - limit % step }
}
