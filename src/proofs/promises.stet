// Why what a history says of its samples is true of the samples themselves.
part of promises

proof fn newest_is_a_sample(events: [Event], history: History, name: Str) {
  require reflects(history, events), history.services.has(name)
  claim has_sample_at(events, name, history.services[name].newest)
  claim has_none_after(events, name, history.services[name].newest)

  newest = history.services[name].newest
  prove history.cites(name, newest / 86_400, newest)
}

proof fn kills_are_avoided(events: [Event], history: History, change: Change, policy: Policy) {
  require reflects(history, events), is_safe_change(history, change, policy)
  claim avoids_kills(events, change)

  newest_is_a_sample(events, history, change.service)
}

proof fn cycle_was_observed(events: [Event], history: History, change: Change, policy: Policy) {
  require reflects(history, events), is_safe_change(history, change, policy)
  claim change.to >= change.from
    or observed_for(events, change.service, cycle_after(events, change.service, policy))

  if change.to >= change.from { return }
  service = history.services[change.service]
  days = cycle_after(events, change.service, policy)
  since = max(service.newest / 86_400 - days - 62, 0)
  prove every seconds: Int {
    every from: Day {
      every to: Day {
        if seconds >= days * 86_400
            and since <= from
            and service.usage.coverage.is_stretch(
              from,
              to,
              seconds,
              days_off_after(events, change.service),
            ) {
          observed_for(events, change.service, days)
        }
      }
    }
  } by {
    stretch_is_a_cycle(events, history, change.service, days, from, to, seconds)
  }
}

proof fn stretch_is_a_cycle(
  events: [Event],
  history: History,
  name: Str,
  days: Int,
  from: Day,
  to: Day,
  seconds: Int,
) {
  require reflects(history, events), history.services.has(name)
  require history.services[name].usage.coverage.is_stretch(
    from,
    to,
    seconds,
    days_off_after(events, name),
  )
  require seconds >= days * 86_400, from >= history.services[name].newest / 86_400 - days - 62
  claim observed_for(events, name, days)

  spans = history.services[name].usage.coverage.days
  first = spans[from].first
  last = spans[to].last

  // The ends of the stretch, and a time on each date that has any, are those of real samples.
  prove history.cites(name, from, first) and history.cites(name, to, last)
  prove every date: Day {
    if spans.has(date) { has_sample_between(events, name, date, date) }
  } by {
    prove history.cites(name, date, spans[date].first)
  }

  prove is_cycle(events, name, days, first, last)
}

proof fn peaks_fit(events: [Event], history: History, change: Change, policy: Policy) {
  require reflects(history, events), is_safe_change(history, change, policy)
  claim fits_memory_peaks(
    events,
    change,
    cycle_after(events, change.service, policy),
    policy.memory_step,
  )

  newest_is_a_sample(events, history, change.service)
}
