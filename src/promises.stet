// The rules of NOTES.md, stated about the samples themselves and not about what's saved of them.
//
// No command calls this module. Together the commands put a History through some list of these
// events, and the claims hold for every such list.
part proofs/promises

import ./calendar { Day, Second, month_end }
import ./history { History }
import ./plan { Change, is_safe_change, make_plan }
import ./policies { Policy }
import ./quantities { Amount, Resource }
import ./safety { cycle_of, exceeds_maximum, minimum_of }
import ./samples { Sample }
import ./settings { Settings }

// Each way in which a History can change.
pub type Event =
  | add(Sample)
  | compact
  | remember(service: Str, Resource, from: Amount, to: Int)
  | configure(service: Str, Settings)

pub fn advice_after(events: [Event], policy: Policy, top: Int) -> List<Change> {
  claim every change in result { avoids_kills(events, change) }
  claim every change in result {
    change.to >= change.from
      or observed_for(events, change.service, cycle_after(events, change.service, policy))
  }

  claim every change in result {
    fits_memory_peaks(
      events,
      change,
      cycle_after(events, change.service, policy),
      policy.memory_step,
    )
  }

  // Rule 4.
  claim every change in result {
    change.to > 0
      and change.to
          % (if change.resource is :memory { policy.memory_step } else { policy.cpu_step })
        == 0
  }

  claim every change in result { obeys_settings(events, change) }

  history = replay(events)
  changes = make_plan(history, policy, top).changes
  prove every change in changes { avoids_kills(events, change) } by {
    kills_are_avoided(events, history, change, policy)
  }

  prove every change in changes {
    change.to >= change.from
      or observed_for(events, change.service, cycle_after(events, change.service, policy))
  } by {
    cycle_was_observed(events, history, change, policy)
  }

  prove every change in changes {
    fits_memory_peaks(
      events,
      change,
      cycle_after(events, change.service, policy),
      policy.memory_step,
    )
  } by {
    peaks_fit(events, history, change, policy)
  }

  prove every change in changes { obeys_settings(events, change) } by {
    newest_is_a_sample(events, history, change.service)
  }

  changes
}

// The settings that the service was last given.
spec fn settings_after(events: [Event], service: Str) -> Settings {
  last = events.last() else return Settings {}
  if last is :configure(name, settings) and name == service { return settings }
  settings_after(events[..events.size - 1], service)
}

spec fn cycle_after(events: [Event], service: Str, policy: Policy) -> Int {
  cycle_of(settings_after(events, service), policy)
}

spec fn days_off_after(events: [Event], service: Str) -> Int {
  settings_after(events, service).days_off else 0
}

// Rule 1. The size is above all that a killed instance used or reserved, if its release has a
// sample in the service's last day.
spec fn avoids_kills(events: [Event], change: Change) -> Bool {
  change.resource is :cpu or every first in events {
    every second in events {
      if first is :add(kill)
          and second is :add(seen)
          and kill.was_killed
          and kill.service == change.service
          and seen.service == change.service
          and seen.release == kill.release
          and has_none_after(events, change.service, seen.time + 86_400) {
        change.to > kill.memory.reserved and change.to > kill.memory.used
      }
    }
  }
}

// Rule 2. Two of the service's samples are this many days apart, no more dates in a row between
// them lack one than its days off, and the first is at most 62 dates older than the last cycle.
spec fn observed_for(events: [Event], service: Str, days: Int) -> Bool {
  any first: Second {
    any last: Second { is_cycle(events, service, days, first, last) }
  }
}

spec fn is_cycle(events: [Event], service: Str, days: Int, first: Second, last: Second) -> Bool {
  last - first >= days * 86_400
    and has_sample_at(events, service, first)
    and has_sample_at(events, service, last)
    and is_recent(events, service, first / 86_400, days)
    and every date: Day {
      if first / 86_400 <= date <= last / 86_400 {
        has_sample_between(events, service, date - days_off_after(events, service), date)
      }
    }
}

// Rule 5. The size is a tenth above every sample of the months that reach into the last cycle and
// the 62 days before it, and above what a killed instance reserved. If one more step would pass the
// maximum, they only have to fit, and a raise only has to be above all that a killed instance held.
spec fn fits_memory_peaks(events: [Event], change: Change, days: Int, step: Int) -> Bool {
  is_at_maximum = exceeds_maximum(settings_after(events, change.service), :memory, change.to + step)
  change.resource is :cpu or every event in events {
    if event is :add(sample)
        and sample.service == change.service
        and is_recent(events, change.service, month_end(sample.time / 86_400), days) {
      change.to >= sample.memory.used
        and (is_at_maximum or change.to * 10 >= sample.memory.used * 11)
        and (not sample.was_killed
          or (change.to > max(sample.memory.used, sample.memory.reserved)
            and ((is_at_maximum and change.to >= change.from)
              or change.to * 10 > sample.memory.reserved * 11)))
    }
  }
}

// Rule 8. The size is from the minimum to the maximum, and a reduction needs a sample from after
// the freeze.
spec fn obeys_settings(events: [Event], change: Change) -> Bool {
  settings = settings_after(events, change.service)
  change.to >= minimum_of(settings, change.resource)
    and not exceeds_maximum(settings, change.resource, change.to)
    and (change.to >= change.from
      or not (settings.freeze_until is some(date)
        and has_none_after(events, change.service, (date.day_number() + 1) * 86_400 - 1)))
}

// The service's newest sample is at most a cycle and 62 days after this date.
spec fn is_recent(events: [Event], service: Str, date: Int, days: Int) -> Bool {
  has_none_after(events, service, (date + days + 62 + 1) * 86_400 - 1)
}

spec fn has_sample_between(events: [Event], service: Str, first: Int, last: Int) -> Bool {
  any event in events {
    event is :add(sample) and sample.service == service and first <= sample.time / 86_400 <= last
  }
}

spec fn has_none_after(events: [Event], service: Str, time: Int) -> Bool {
  every event in events {
    if event is :add(sample) and sample.service == service { sample.time <= time }
  }
}

spec fn has_sample_at(events: [Event], service: Str, time: Int) -> Bool {
  any event in events {
    event is :add(sample) and sample.service == service and sample.time == time
  }
}

// The history knows every sample and setting, and has made none up.
spec fn reflects(history: History, events: [Event]) -> Bool {
  (every event in events {
    if event is :add(sample) { history.knows(sample) }
  })
    and (every name: Text { history.settings_of(name) == settings_after(events, name) })
    and every name: Text {
      every day: Day {
        every time: Second {
          if history.cites(name, day, time) {
            has_sample_at(events, name, time) and day == time / 86_400
          }
        }
      }
    }
}

fn replay(events: [Event]) -> History {
  claim reflects(result, events)

  var history = History()
  for at, event in events {
    invariant reflects(history, events[..at])

    match event {
      :add(sample) => _ = history.add(sample)
      :compact => history.compact()
      :remember(service, resource, from, to) => history.remember_advice(service, resource, from, to)
      :configure(service, settings) => history.configure(service, settings)
    }
  }

  history
}
