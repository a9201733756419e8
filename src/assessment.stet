// Gathers the facts about one resource of one service, and asks the sizing rule about them.
part proofs/assessment

import time
import ./calendar { Day, Second, day_of, month_end, seconds_per_day }
import ./quantities { Amount, Resource }
import ./service { Service }
import ./settings { CycleDays, Settings }
import ./sizing { Facts, Step, frees_enough, new_size, size_with_headroom, size_within }
import ./trial { Trial }
import ./usage { Demand }

// Peaks count for this much longer than a cycle, so that even a short cycle sees two month ends.
const extra_lookback_days = 62

// The run's options.
pub data Policy { cycle_days: CycleDays, memory_step: Step, cpu_step: Step }

pub fn Policy.step(self, resource: Resource) -> Step {
  match resource {
    :memory => @memory_step
    :cpu => @cpu_step
  }
}

pub fn Policy.cycle_days_for(self, service: Service) -> CycleDays {
  service.settings.cycle_days else @cycle_days
}

pub fn Policy.cycle_seconds_for(self, service: Service) -> Int {
  @cycle_days_for(service) * seconds_per_day
}

// Why no reduction may be offered yet.
pub type Hold =
  | frozen(until: time.Date)
  | observing(days: Int)
  | recent_kill
  | recent_setback
  | on_trial

// What the service's minimum did to the new size, if there is one.
pub type MinimumEffect = nothing | enlarged(minimum: Amount) | caused_raise

// What the service's maximum did to it.
pub type MaximumEffect = nothing | lowered(maximum: Amount) | prevented(Shortfall)

// A change that's called for, but that the maximum leaves no room to make.
pub data Shortfall { needed: Int, maximum: Amount }

pub data Assessment {
  reservations: List<Amount>,  // one for each running instance
  current: Amount,             // the smallest of those for a raise, and otherwise the largest
  demand: Demand,
  fatal_size: Amount?,
  failed_reduction: Amount?,  // the largest size at which a reduction went badly
  hold: Hold?,
  new_size: Int?,
  minimum_effect: MinimumEffect,
  maximum_effect: MaximumEffect,
}

// The observed cycle and the peaks come from the same days, so a reduction allows for every peak of
// the cycle that justified it.
fn lookback_start(service: Service, policy: Policy) -> Day {
  max(day_of(service.newest) - policy.cycle_days_for(service) - extra_lookback_days, 0)
}

// The rules that any advice has to keep, in the spec's terms.
pub spec fn is_safe(service: Service, resource: Resource, to: Int, policy: Policy) -> Bool {
  step = if resource is :memory { policy.memory_step } else { policy.cpu_step }
  days = cycle_of(service.settings, policy)
  is_at_maximum = exceeds_maximum(service.settings, resource, to + step)
  is_raise = service.reservations(resource).all(reserved => reserved <= to)
  to > 0
    and to >= minimum_of(service.settings, resource)
    and not exceeds_maximum(service.settings, resource, to)
    and to % step == 0
    and (is_raise
      or (not is_frozen(service.settings, service.newest)
        and has_seen_cycle(service, days)
        and frees_a_tenth(service.reservations(resource), to)))
    and (resource is :cpu or not kills_a_recent_release(service, to))
    and (resource is :cpu or fits_sure_peaks(service, to, days))
    and ((is_at_maximum and is_raise)
      or has_room_for_peaks(service, resource, to, days, if is_at_maximum { 0 } else { 10 }))
    and service.trials.all(trial => not is_repeated_by(trial, resource, to))
    and not service.has_failed(resource, to, 0)
}

// A running instance is at a size that has failed, is below the minimum, or that a recent peak
// doesn't fit in.
pub spec fn needs_raise(service: Service, resource: Resource, policy: Policy) -> Bool {
  opaque

  any reserved in service.reservations(resource) {
    (resource is :memory and kills_a_recent_release(service, reserved))
      or service.has_failed(resource, reserved, 0)
      or reserved < minimum_of(service.settings, resource)
      or any day: Day {
        is_recent_peak(service, resource, day, reserved + 1, cycle_of(service.settings, policy))
      }
  }
}

pub spec fn minimum_of(settings: Settings, resource: Resource) -> Int {
  (if resource is :memory { settings.min_memory } else { settings.min_cpu }) else 0
}

pub spec fn exceeds_maximum(settings: Settings, resource: Resource, size: Int) -> Bool {
  resource is :memory and settings.max_memory is some(maximum) and size > maximum
}

pub spec fn cycle_of(settings: Settings, policy: Policy) -> Int {
  settings.cycle_days else policy.cycle_days
}

// A service whose newest sample is at this time is frozen.
pub spec fn is_frozen(settings: Settings, newest: Int) -> Bool {
  settings.freeze_until is some(date) and newest < (date.day_number() + 1) * 86_400
}

spec fn has_seen_cycle(service: Service, days: Int) -> Bool {
  any seconds: Int {
    seconds >= days * 86_400
      and service.usage.coverage.spans(
        max(service.newest / 86_400 - days - 62, 0),
        seconds,
        service.settings.days_off else 0,
      )
  }
}

spec fn frees_a_tenth(reservations: [Amount], size: Int) -> Bool {
  reservations.sum(reserved => reserved - size) * 10 >= reservations.sum()
}

spec fn kills_a_recent_release(service: Service, size: Int) -> Bool {
  any release, seen in service.releases.last_seen {
    seen >= service.newest - 86_400 and service.releases.is_fatal(release, size)
  }
}

spec fn has_room_for_peaks(
  service: Service,
  resource: Resource,
  size: Int,
  days: Int,
  percent: Int,
) -> Bool {
  every day: Day {
    every level: Int {
      if is_recent_peak(service, resource, day, level, days) {
        size * 100 >= level * (100 + percent)
      }
    }
  }
}

spec fn fits_sure_peaks(service: Service, size: Int, days: Int) -> Bool {
  every day: Day {
    every level: Int {
      if is_recent_month(service, day, days) and service.usage.sure_peak_reaches(day, level) {
        size >= level
      }
    }
  }
}

spec fn is_recent_month(service: Service, day: Day, days: Int) -> Bool {
  month_end(day) >= service.newest / 86_400 - days - 62
}

spec fn is_recent_peak(
  service: Service,
  resource: Resource,
  day: Day,
  level: Int,
  days: Int,
) -> Bool {
  is_recent_month(service, day, days) and service.usage.reaches(resource, day, level)
}

spec fn is_repeated_by(trial: Trial, resource: Resource, size: Int) -> Bool {
  trial.resource == resource
    and trial.to < trial.from
    and trial.setback() is some(setback)
    and size <= setback.size
}

fn is_within_cycle(service: Service, time: Second, policy: Policy) -> Bool {
  service.newest - time < policy.cycle_seconds_for(service)
}

fn failed_reduction(trials: [Trial], resource: Resource) -> Amount? {
  claim every trial in trials { not is_repeated_by(trial, resource, (result else -1) + 1) }

  var largest: Amount? = none
  for trial in trials {
    if trial.resource == resource and trial.is_reduction() and trial.setback() is some(setback) {
      largest = max(setback.size, largest else 0)
    }
  }

  largest
}

// The size before a reduction that has just gone badly is the nearest one that's known to work.
fn fallback(service: Service, resource: Resource, current: Amount, policy: Policy) -> Amount {
  sizes = service.trials.filter_map(trial => {
    setback = try trial.setback()
    is_current = current <= setback.size and is_within_cycle(service, setback.time, policy)
    if trial.resource == resource and trial.is_reduction() and is_current {
      trial.from
    } else {
      none
    }
  })

  sizes.max() else 0
}

fn find_hold(service: Service, resource: Resource, policy: Policy) -> Hold? {
  claim if result is none { has_seen_cycle(service, cycle_of(service.settings, policy)) }
  claim (result is some(:frozen(_))) == is_frozen(service.settings, service.newest)

  if service.settings.freeze_until is some(date) and day_of(service.newest) <= date.day_number() {
    return :frozen(date)
  }

  since = lookback_start(service, policy)
  days_off = service.settings.days_off else 0
  observed = service.usage.coverage.longest_stretch(since, day_of(service.newest), days_off)
  if observed < policy.cycle_seconds_for(service) { return :observing(observed / seconds_per_day) }

  trials = service.trials.filter(trial => trial.resource == resource)
  if trials.any(
    trial => trial.setback() is some(setback) and is_within_cycle(service, setback.time, policy)
  ) {
    return :recent_setback
  }

  // What a killed instance needed is a guess, until the work that killed it has come round again.
  if resource is :memory and service.releases.last_kill is some(time) {
    if is_within_cycle(service, time, policy) { return :recent_kill }
  }

  if trials.any(
    trial => trial.applied is some(applied) and is_within_cycle(service, applied.first, policy)
  ) {
    return :on_trial
  }

  running = service.running(resource)
  if trials.any(trial => trial.is_being_taken_back(running, service.newest)) { return :on_trial }

  none
}

pub fn assess(service: Service, resource: Resource, policy: Policy) -> Assessment {
  claim if result.new_size is some(size) { is_safe(service, resource, size, policy) }
  claim if needs_raise(service, resource, policy) {
    (result.new_size is some(size) and size > result.current)
      or result.maximum_effect is :prevented(_)
  }

  claim if result.maximum_effect is :prevented(shortfall) {
    result.new_size is none
      and service.settings.max_memory == shortfall.maximum
      and exceeds_maximum(service.settings, resource, shortfall.needed)
  }

  claim result.reservations == service.reservations(resource)
  claim result.reservations.has(result.current)

  reservations = service.reservations(resource)
  smallest = reservations.min() else panic("the newest sample's instance is running")
  demand = service.usage.demand(resource, lookback_start(service, policy))
  fatal_size = if resource is :memory {
    service.releases.fatal_size(service.recently())
  } else {
    none
  }

  hold = find_hold(service, resource, policy)
  failed = failed_reduction(service.trials, resource)
  facts = Facts {
    current: smallest,
    demand,
    too_small: if failed is some(size) { max(size, fatal_size else 0) } else { fatal_size },
    fallback: fallback(service, resource, smallest, policy),
    minimum: service.settings.minimum(resource),
    may_reduce: hold is none,
  }

  step = policy.step(resource)
  (current, size) = choose(facts, reservations, step)
  (plain_current, plain_size) = choose(Facts { ..facts, minimum: 0 }, reservations, step)
  minimum_effect: MinimumEffect = if size == plain_size {
    :nothing
  } else if (size else 0) > current and (plain_size else 0) <= plain_current {
    :caused_raise
  } else {
    :enlarged(facts.minimum)
  }

  maximum = service.settings.maximum(resource)
  (allowed, maximum_effect) = apply_maximum(maximum, size, facts, reservations, step)
  Assessment {
    reservations,
    current,
    demand,
    fatal_size,
    failed_reduction: failed,
    hold,
    new_size: allowed,
    minimum_effect,
    maximum_effect,
  }
}

// Returns the size to change from, and the one to change to, if any. `facts` are about the smallest
// of the reservations.
//
// Sizes differ during a rollout, which may have stalled because the smallest is being killed. So
// that one decides whether to raise, and a raise reduces none of the others.
fn choose(facts: Facts, reservations: [Amount], step: Step) -> (Amount, Int?) {
  largest = reservations.max() else panic("the newest sample's instance is running")
  if new_size(Facts { ..facts, may_reduce: false }, step) is some(raised) {
    return (facts.current, max(raised, largest.round_up(step)))
  }

  reduced = new_size(Facts { ..facts, current: largest }, step)
  (largest, if reduced is some(to) and frees_enough(reservations, to) { reduced } else { none })
}

// Returns the size to change to, if any. `wanted` is the one that `choose` gave.
fn apply_maximum(
  maximum: Step?,
  wanted: Int?,
  facts: Facts,
  reservations: [Amount],
  step: Step,
) -> (Int?, MaximumEffect) {
  limit = maximum else return (wanted, :nothing)

  // A size that frees too little to be wanted may free enough once it's lowered.
  if (wanted else size_with_headroom(facts, step)) <= limit { return (wanted, :nothing) }
  largest = reservations.max() else panic("the newest sample's instance is running")
  is_raise = wanted is some(raised) and raised >= largest
  if size_within(limit, facts, step, is_raise) is some(size) {
    // A raise still reduces no instance, or a freeze would have to cancel it.
    is_change = if is_raise {
      size > facts.current and size >= largest
    } else {
      facts.may_reduce and frees_enough(reservations, size)
    }

    if is_change { return (size, :lowered(limit)) }
  }

  needed = wanted else return (none, :nothing)
  (none, :prevented(Shortfall { needed, maximum: limit }))
}

// Setting or lifting a freeze, or setting a higher minimum, never cancels or lowers a raise, unless
// no multiple of the step is left between the minimum and the maximum.
pub proof fn raise_stands(before: Service, after: Service, resource: Resource, policy: Policy) {
  require after.differs_only_in_settings(before)
  require after.settings.cycle_days == before.settings.cycle_days
  require after.settings.max_memory == before.settings.max_memory
  require minimum_of(after.settings, resource) >= minimum_of(before.settings, resource)

  claim if assess(before, resource, policy) returns was
      and assess(after, resource, policy) returns now {
    if was.new_size is some(raised) and raised > was.current {
      least = minimum_of(after.settings, resource).round_up(policy.step(resource))
      now.current == was.current
        and if exceeds_maximum(after.settings, resource, least) {
          now.maximum_effect is :prevented(_)
        } else {
          now.new_size is some(size) and size >= raised
        }
    }
  }

  same_facts(before, after, resource, policy)
  if assess(before, resource, policy) returns was and assess(after, resource, policy) returns now {
    // These are the facts that the two calls gather.
    smallest = was.reservations.min() else return
    low = Facts {
      current: smallest,
      demand: was.demand,
      too_small: if was.failed_reduction is some(size) {
        max(size, was.fatal_size else 0)
      } else {
        was.fatal_size
      },
      fallback: fallback(before, resource, smallest, policy),
      minimum: before.settings.minimum(resource),
      may_reduce: was.hold is none,
    }

    high = Facts { ..low, minimum: after.settings.minimum(resource), may_reduce: now.hold is none }
    raise_stands_within(
      after.settings.maximum(resource),
      low,
      high,
      was.reservations,
      policy.step(resource),
    )
  }
}

// What's advised with no maximum is still advised if it's within the maximum. Otherwise a raise is
// still a raise, and a reduction a reduction, or else the size that was needed is reported.
pub proof fn maximum_hides_nothing(
  before: Service,
  after: Service,
  resource: Resource,
  policy: Policy,
) {
  require after.differs_only_in_settings(before)
  require before.settings == Settings { ..after.settings, max_memory: none }

  claim if assess(before, resource, policy) returns was
      and assess(after, resource, policy) returns now {
    if was.new_size is some(needed) {
      now.current == was.current
        and if not exceeds_maximum(after.settings, resource, needed) {
          now.new_size == needed
        } else if now.new_size is some(size) {
          size != now.current and (size > now.current) == (needed > was.current)
        } else {
          now.maximum_effect is :prevented(shortfall) and shortfall.needed == needed
        }
    }
  }

  same_facts(before, after, resource, policy)
}
