// Gathers the facts about one resource of one service, and asks the sizing rule about them.
import ./calendar { Day, day_of, seconds_per_day }
import ./quantities { Amount, Resource }
import ./service { Service }
import ./sizing { Facts, Step, new_size }
import ./usage { Demand }

// Peaks count for this much longer than a cycle, so that even a short cycle sees two month ends.
const extra_lookback_days = 62

pub type CycleDays = Int where 1 <= it <= 366

pub data Policy { cycle_days: CycleDays, memory_step: Step, cpu_step: Step }

pub fn Policy.step(self, resource: Resource) -> Step {
  match resource {
    :memory => @memory_step
    :cpu => @cpu_step
  }
}

pub fn Policy.cycle_seconds(self) -> Int { @cycle_days * seconds_per_day }

// Why no reduction may be offered yet.
pub type Hold = observing(days: Int) | recent_kill

pub data Assessment {
  reservations: List<Amount>,  // one for each running instance
  current: Amount,
  demand: Demand,
  fatal_size: Amount?,
  hold: Hold?,
  new_size: Int?,
}

// The observed cycle and the peaks come from the same days, so a reduction allows for every peak of
// the cycle that justified it.
fn lookback_start(service: Service, policy: Policy) -> Day {
  max(day_of(service.newest) - policy.cycle_days - extra_lookback_days, 0)
}

// The rules that any advice has to keep, in the spec's terms.
pub spec fn is_safe(
  service: Service,
  resource: Resource,
  from: Int,
  to: Int,
  policy: Policy,
) -> Bool {
  to > 0
    and to % (if resource is :memory { policy.memory_step } else { policy.cpu_step }) == 0
    and (to >= from or has_seen_cycle(service, policy.cycle_days))
    and (resource is :cpu or not kills_a_recent_release(service, to))
}

spec fn has_seen_cycle(service: Service, days: Int) -> Bool {
  any seconds: Int {
    seconds >= days * 86_400
      and service.usage.coverage.spans(max(service.newest / 86_400 - days - 62, 0), seconds)
  }
}

spec fn kills_a_recent_release(service: Service, size: Int) -> Bool {
  any release, seen in service.releases.last_seen {
    seen >= service.newest - 86_400 and service.releases.is_fatal(release, size)
  }
}

fn find_hold(service: Service, resource: Resource, policy: Policy) -> Hold? {
  claim if result is none { has_seen_cycle(service, policy.cycle_days) }

  since = lookback_start(service, policy)
  observed = service.usage.coverage.longest_stretch(since, day_of(service.newest))
  if observed < policy.cycle_seconds() { return :observing(observed / seconds_per_day) }

  // What a killed instance needed is a guess, until the work that killed it has come round again.
  if resource is :memory and service.releases.last_kill is some(time) {
    if service.newest - time < policy.cycle_seconds() { return :recent_kill }
  }

  none
}

pub fn assess(service: Service, resource: Resource, policy: Policy) -> Assessment {
  claim if result.new_size is some(size) {
    is_safe(service, resource, result.current, size, policy)
  }

  // So a size above the current one is a reduction for no running instance.
  claim result.reservations.all(reserved => reserved <= result.current)

  reservations = service.instances.reservations(resource, service.newest)
  current = reservations.max() else panic("the newest sample's instance is running")
  demand = service.usage.demand(resource, lookback_start(service, policy))
  fatal_size = if resource is :memory {
    service.releases.fatal_size(service.recently())
  } else {
    none
  }

  hold = find_hold(service, resource, policy)
  facts = Facts { current, demand, too_small: fatal_size, may_reduce: hold is none }
  Assessment {
    reservations,
    current,
    demand,
    fatal_size,
    hold,
    new_size: new_size(facts, policy.step(resource)),
  }
}
