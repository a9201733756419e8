// Finds why a service may not be offered a reduction yet.
import time
import ./calendar { day_of, seconds_per_day }
import ./policies { Policy }
import ./quantities { Resource }
import ./safety { cycle_of, has_seen_cycle, is_frozen }
import ./service { Service }

pub type Hold =
  | frozen(until: time.Date)
  | observing(days: Int)
  | recent_kill
  | recent_setback
  | on_trial

pub fn find_hold(service: Service, resource: Resource, policy: Policy) -> Hold? {
  claim if result is none { has_seen_cycle(service, cycle_of(service.settings, policy)) }
  claim (result is some(:frozen(_))) == is_frozen(service.settings, service.newest)

  if service.settings.freeze_until is some(date) and day_of(service.newest) <= date.day_number() {
    return :frozen(date)
  }

  since = policy.lookback_start(service)
  days_off = service.settings.days_off else 0
  observed = service.usage.coverage.longest_stretch(since, day_of(service.newest), days_off)
  if observed < policy.cycle_seconds_for(service) { return :observing(observed / seconds_per_day) }

  trials = service.trials.filter(trial => trial.resource == resource)
  if trials.any(
    trial => trial.setback() is some(setback) and policy.is_within_cycle(service, setback.time)
  ) {
    return :recent_setback
  }

  // What a killed instance needed is a guess, until the work that killed it has come round again.
  if resource is :memory and service.releases.last_kill is some(time) {
    if policy.is_within_cycle(service, time) { return :recent_kill }
  }

  if trials.any(
    trial => trial.applied is some(applied) and policy.is_within_cycle(service, applied.first)
  ) {
    return :on_trial
  }

  running = service.running(resource)
  if trials.any(trial => trial.is_being_taken_back(running, service.newest)) { return :on_trial }

  none
}
