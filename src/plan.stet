// Picks the few changes that matter most, across all services.
import ./assessment { Assessment, assess }
import ./history { History }
import ./policies { Policy }
import ./quantities { Amount, Resource }
import ./safety { exceeds_maximum, is_safe, needs_raise }
import ./service { Service }
import ./settings { CycleDays }
import ./sizing { MaximumEffect, MinimumEffect, Shortfall }
import ./usage { Demand }

// For ranking, a core is worth about four gibibytes, as on a general-purpose node.
const bytes_per_millicore = (4 << 30) / 1000

// The most urgent comes first.
pub type Reason = killed | setback | tight | below_minimum | oversized

pub data Change {
  service: Text,
  resource: Resource,
  from: Amount,
  to: Int,
  instances: Size,
  freed: i128,  // It's negative for a raise.
  reason: Reason,
  demand: Demand,
  minimum_effect: MinimumEffect,
  maximum_effect: MaximumEffect,
}

pub fn Change.is_reduction(self) -> Bool { @to < @from }

pub data Plan {
  // Raises come first, and then reductions.
  changes: List<Change>,
  // The changes that didn't make the list.
  others: List<Change>,
  // The services whose maximums leave no room for a change that's called for.
  shortfalls: Map<Text, Shortfall>,
  // How many services are waiting for each length of cycle.
  observing: Map<CycleDays, Int>,
  frozen: Size,
  absent: Size,
}

pub spec fn is_safe_change(history: History, change: Change, policy: Policy) -> Bool {
  history.services.get(change.service) is some(service)
    and service.reservations(change.resource).has(change.from)
    and is_safe(service, change.resource, change.to, policy)
}

spec fn is_added_up(history: History, change: Change) -> Bool {
  service = history.services.get(change.service) else return false
  sizes = service.reservations(change.resource)
  change.instances == sizes.size and change.freed == sizes.sum(reserved => reserved - change.to)
}

spec fn has_raise(changes: [Change], name: Str, resource: Resource) -> Bool {
  any change in changes {
    change.service == name and change.resource == resource and change.to > change.from
  }
}

spec fn has_shortfall(
  shortfalls: Map<Text, Shortfall>,
  name: Str,
  service: Service,
  resource: Resource,
) -> Bool {
  shortfalls.get(name) is some(shortfall)
    and exceeds_maximum(service.settings, resource, shortfall.needed)
}

// Lists up to `top` raises and `top` reductions, so that neither kind can crowd out the other.
pub fn make_plan(history: History, policy: Policy, top: Int) -> Plan {
  claim result.changes.all(change => is_safe_change(history, change, policy))
  claim result.changes.all(change => is_added_up(history, change))

  // A raise that's needed is never dropped. It's only left off the list if that's full of raises,
  // or if it's reported as over the maximum.
  claim every name, service in history.services {
    every resource: Resource {
      if history.newest() - service.newest <= (7 + (service.settings.days_off else 0)) * 86_400
          and needs_raise(service, resource, policy) {
        has_raise(result.changes, name, resource)
          or has_raise(result.others, name, resource)
          or has_shortfall(result.shortfalls, name, service, resource)
      }
    }
  }

  // Every change that a maximum prevents is reported, whatever `top` is.
  claim every name, service in history.services {
    if not service.is_gone(history.newest())
        and assess(service, :memory, policy) returns assessed
        and assessed.maximum_effect is :prevented(shortfall) {
      result.shortfalls.get(name) == shortfall
    }
  }

  claim if result.others.any(change => change.to >= change.from) {
    result.changes.count(change => change.to >= change.from) >= top
  }

  newest = history.newest()
  var found = List<Change>(), observing = Map<CycleDays, Int>(), frozen: Size = 0, absent: Size = 0
  var shortfalls = Map<Text, Shortfall>()
  for name, service in history.services {
    invariant found.all(change => is_safe_change(history, change, policy))
    invariant found.all(change => is_added_up(history, change))
    invariant every other, seen in history.services {
      every resource: Resource {
        if not _rest.has(other)
            and not seen.is_gone(newest)
            and needs_raise(seen, resource, policy) {
          has_raise(found, other, resource) or has_shortfall(shortfalls, other, seen, resource)
        }
      }
    }

    invariant every other, seen in history.services {
      if not _rest.has(other)
          and not seen.is_gone(newest)
          and assess(seen, :memory, policy) returns assessed
          and assessed.maximum_effect is :prevented(shortfall) {
        shortfalls.get(other) == shortfall
      }
    }

    if service.is_gone(newest) {
      absent += 1
      continue
    }

    spec before = found
    spec reported = shortfalls
    for at, resource in Resource.all {
      invariant before.is_prefix_of(found)
      invariant every other: Text {
        if other != name { shortfalls.get(other) == reported.get(other) }
      }

      invariant found.all(change => is_safe_change(history, change, policy))
      invariant found.all(change => is_added_up(history, change))
      invariant every done in Resource.all[..at] {
        if needs_raise(service, done, policy) {
          has_raise(found, name, done) or has_shortfall(shortfalls, name, service, done)
        }
      }

      invariant if at > 0
          and assess(service, :memory, policy) returns memory
          and memory.maximum_effect is :prevented(shortfall) {
        shortfalls.get(name) == shortfall
      }

      assessed = assess(service, resource, policy)
      if resource is :memory and assessed.hold is some(:observing(_)) {
        observing.increment(policy.cycle_days_for(service))
      }

      if resource is :memory and assessed.hold is some(:frozen(_)) { frozen += 1 }
      if assessed.maximum_effect is :prevented(shortfall) { shortfalls[name] = shortfall }
      if assessed.new_size is some(size) {
        change = describe(name, resource, size, assessed)

        // The proof can do without this, but then takes a long search.
        prove is_safe_change(history, change, policy)
        found.push(change)
        prove if size > assessed.current { has_raise(found, name, resource) }
      }
    }
  }

  found.sort_by(change => (Int(change.reason), -change.worth(), change.service[..]))
  (changes, others) = pick(found, top)
  Plan { changes, others, shortfalls, observing, frozen, absent }
}

// Returns the first `top` raises and reductions, and then the rest.
fn pick(ranked: [Change], top: Int) -> (List<Change>, List<Change>) {
  claim every change in result.0 { ranked.has(change) }
  claim every change in ranked { result.0.has(change) or result.1.has(change) }
  claim if result.1.any(change => change.to >= change.from) {
    result.0.count(change => change.to >= change.from) >= top
  }

  var changes = List<Change>(), others = List<Change>(), raises = 0, reductions = 0
  for change in ranked {
    invariant changes.count(each => each.to >= each.from) >= min(raises, top)

    edit count = if change.is_reduction() { reductions } else { raises }
    count += 1
    if count <= top { changes.push(change) } else { others.push(change) }
  }

  (changes, others)
}

fn describe(service: Str, resource: Resource, size: Int, assessed: Assessment) -> Change {
  claim result.freed == assessed.reservations.sum(reserved => reserved - size)

  Assessment { reservations, current, demand, minimum_effect, maximum_effect, .. } = assessed
  Change {
    service,
    resource,
    from: current,
    to: size,
    instances: reservations.size,
    freed: reservations.sum(reserved => i128(reserved) - size),
    reason: reason_for(size, assessed),
    demand,
    minimum_effect,
    maximum_effect,
  }
}

fn reason_for(size: Int, assessed: Assessment) -> Reason {
  if size < assessed.current { return :oversized }
  if assessed.fatal_size is some(fatal) and assessed.current <= fatal { return :killed }
  if assessed.failed_reduction is some(failed) and assessed.current <= failed { return :setback }
  if assessed.minimum_effect is :caused_raise { :below_minimum } else { :tight }
}

// The capacity that the change moves, in bytes of memory or their worth in processor time.
fn Change.worth(self) -> i128 {
  match @resource {
    :memory => @freed.abs()
    :cpu => @freed.abs() * bytes_per_millicore
  }
}
