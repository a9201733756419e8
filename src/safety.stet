// The terms in which claims say what advice has to be. None of this is run.
//
// It repeats the code's rules and numbers on purpose. If they shared them, one slip would change
// both.
import ./calendar { Day, month_end }
import ./policies { Policy }
import ./quantities { Amount, Resource }
import ./service { Service }
import ./settings { Settings }
import ./trial { Trial }

// The rules that any advice has to keep, in the spec's terms.
pub spec fn is_safe(service: Service, resource: Resource, to: Int, policy: Policy) -> Bool {
  step = if resource is :memory { policy.memory_step } else { policy.cpu_step }
  days = cycle_of(service.settings, policy)
  is_at_maximum = exceeds_maximum(service.settings, resource, to + step)
  is_raise = service.reservations(resource).all(reserved => reserved <= to)
  to > 0
    and to >= minimum_of(service.settings, resource)
    and not exceeds_maximum(service.settings, resource, to)
    and to % step == 0
    and (is_raise
      or (not is_frozen(service.settings, service.newest)
        and has_seen_cycle(service, days)
        and frees_a_tenth(service.reservations(resource), to)))
    and (resource is :cpu or not kills_a_recent_release(service, to))
    and (resource is :cpu or fits_sure_peaks(service, to, days))
    and ((is_at_maximum and is_raise)
      or has_room_for_peaks(service, resource, to, days, if is_at_maximum { 0 } else { 10 }))
    and service.trials.all(trial => not is_repeated_by(trial, resource, to))
    and not service.has_failed(resource, to, 0)
}

// A running instance is at a size that has failed, is below the minimum, or that a recent peak
// doesn't fit in.
pub spec fn needs_raise(service: Service, resource: Resource, policy: Policy) -> Bool {
  opaque

  any reserved in service.reservations(resource) {
    (resource is :memory and kills_a_recent_release(service, reserved))
      or service.has_failed(resource, reserved, 0)
      or reserved < minimum_of(service.settings, resource)
      or any day: Day {
        is_recent_peak(service, resource, day, reserved + 1, cycle_of(service.settings, policy))
      }
  }
}

pub spec fn minimum_of(settings: Settings, resource: Resource) -> Int {
  (if resource is :memory { settings.min_memory } else { settings.min_cpu }) else 0
}

pub spec fn exceeds_maximum(settings: Settings, resource: Resource, size: Int) -> Bool {
  resource is :memory and settings.max_memory is some(maximum) and size > maximum
}

pub spec fn cycle_of(settings: Settings, policy: Policy) -> Int {
  settings.cycle_days else policy.cycle_days
}

// A service whose newest sample is at this time is frozen.
pub spec fn is_frozen(settings: Settings, newest: Int) -> Bool {
  settings.freeze_until is some(date) and newest < (date.day_number() + 1) * 86_400
}

pub spec fn has_seen_cycle(service: Service, days: Int) -> Bool {
  any seconds: Int {
    seconds >= days * 86_400
      and service.usage.coverage.spans(
        max(service.newest / 86_400 - days - 62, 0),
        seconds,
        service.settings.days_off else 0,
      )
  }
}

spec fn frees_a_tenth(reservations: [Amount], size: Int) -> Bool {
  reservations.sum(reserved => reserved - size) * 10 >= reservations.sum()
}

spec fn kills_a_recent_release(service: Service, size: Int) -> Bool {
  any release, seen in service.releases.last_seen {
    seen >= service.newest - 86_400 and service.releases.is_fatal(release, size)
  }
}

spec fn has_room_for_peaks(
  service: Service,
  resource: Resource,
  size: Int,
  days: Int,
  percent: Int,
) -> Bool {
  every day: Day {
    every level: Int {
      if is_recent_peak(service, resource, day, level, days) {
        size * 100 >= level * (100 + percent)
      }
    }
  }
}

spec fn fits_sure_peaks(service: Service, size: Int, days: Int) -> Bool {
  every day: Day {
    every level: Int {
      if is_recent_month(service, day, days) and service.usage.sure_peak_reaches(day, level) {
        size >= level
      }
    }
  }
}

spec fn is_recent_month(service: Service, day: Day, days: Int) -> Bool {
  month_end(day) >= service.newest / 86_400 - days - 62
}

spec fn is_recent_peak(
  service: Service,
  resource: Resource,
  day: Day,
  level: Int,
  days: Int,
) -> Bool {
  is_recent_month(service, day, days) and service.usage.reaches(resource, day, level)
}

pub spec fn is_repeated_by(trial: Trial, resource: Resource, size: Int) -> Bool {
  trial.resource == resource
    and trial.to < trial.from
    and trial.setback() is some(setback)
    and size <= setback.size
}
