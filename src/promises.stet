// The rules of NOTES.md, stated about the samples themselves and not about what's saved of them.
//
// The program never calls this. It does the same things to a History, in an order that depends on
// the commands that are run, and these claims hold for every order.
import ./assessment { Policy }
import ./calendar { Second }
import ./history { History }
import ./plan { Change, make_plan }
import ./quantities { Amount, Resource }
import ./samples { Sample }

// Each way in which a History can change.
pub type Event = add(Sample) | compact | remember(service: Str, Resource, from: Amount, to: Int)

pub fn advice_after(events: [Event], policy: Policy, top: Int) -> List<Change> {
  claim every change in result { avoids_kills(events, change) }

  make_plan(replay(events), policy, top).changes
}

// Rule 1. The size is above all that a killed instance used or reserved, if its release has a
// sample in the service's last day.
spec fn avoids_kills(events: [Event], change: Change) -> Bool {
  change.resource is :cpu or every first in events {
    every second in events {
      if first is :add(kill)
          and second is :add(seen)
          and kill.was_killed
          and kill.service == change.service
          and seen.service == change.service
          and seen.release == kill.release
          and has_none_after(events, change.service, seen.time + 86_400) {
        change.to > kill.memory.reserved and change.to > kill.memory.used
      }
    }
  }
}

spec fn has_none_after(events: [Event], service: Str, time: Int) -> Bool {
  every event in events {
    if event is :add(sample) and sample.service == service { sample.time <= time }
  }
}

spec fn has_sample_at(events: [Event], service: Str, time: Int) -> Bool {
  any event in events {
    event is :add(sample) and sample.service == service and sample.time == time
  }
}

// The history knows every sample, and has made none up.
spec fn reflects(history: History, events: [Event]) -> Bool {
  (every event in events {
    if event is :add(sample) { history.knows(sample) }
  })
    and every name: Text {
      every time: Second {
        if history.cites(name, time) { has_sample_at(events, name, time) }
      }
    }
}

fn replay(events: [Event]) -> History {
  claim reflects(result, events)

  var history = History()
  for at, event in events {
    invariant reflects(history, events[..at])

    match event {
      :add(sample) => _ = history.add(sample)
      :compact => history.compact()
      :remember(service, resource, from, to) => history.remember_advice(service, resource, from, to)
    }
  }

  history
}
