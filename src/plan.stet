// Picks the few changes that matter most, across all services.
import ./assessment { Assessment, Policy, assess, is_safe }
import ./history { History }
import ./quantities { Amount, Resource }
import ./usage { Demand }

// For ranking, a core is worth about four gibibytes, as on a general-purpose node.
const bytes_per_millicore = (4 << 30) / 1000

// The most urgent comes first.
pub type Reason = killed | setback | tight | oversized

pub data Change {
  service: Text,
  resource: Resource,
  from: Amount,
  to: Int,
  instances: Size,
  freed: i128,  // It's negative for a raise.
  reason: Reason,
  demand: Demand,
}

pub fn Change.is_reduction(self) -> Bool { @to < @from }

pub data Plan {
  // Raises come first, and then reductions.
  changes: List<Change>,
  // The changes that didn't make the list.
  others: List<Change>,
  observing: Size,
  absent: Size,
}

pub spec fn is_safe_change(history: History, change: Change, policy: Policy) -> Bool {
  history.services.get(change.service) is some(service)
    and service.reservations(change.resource).has(change.from)
    and is_safe(service, change.resource, change.to, policy)
}

// Lists up to `top` raises and `top` reductions, so that neither kind can crowd out the other.
pub fn make_plan(history: History, policy: Policy, top: Int) -> Plan {
  claim result.changes.all(change => is_safe_change(history, change, policy))

  newest = history.newest()
  var found = List<Change>(), observing: Size = 0, absent: Size = 0
  for name, service in history.services {
    invariant found.all(change => is_safe_change(history, change, policy))

    if service.is_gone(newest) {
      absent += 1
      continue
    }

    for resource in Resource.all {
      assessed = assess(service, resource, policy)
      if resource is :memory and assessed.hold is some(:observing(_)) { observing += 1 }
      if assessed.new_size is some(size) { found.push(describe(name, resource, size, assessed)) }
    }
  }

  found.sort_by(change => (Int(change.reason), -change.worth(), change.service[..]))
  var changes = List<Change>(), others = List<Change>(), raises = 0, reductions = 0
  for change in found {
    edit count = if change.is_reduction() { reductions } else { raises }
    count += 1
    if count <= top { changes.push(change) } else { others.push(change) }
  }

  Plan { changes, others, observing, absent }
}

fn describe(service: Str, resource: Resource, size: Int, assessed: Assessment) -> Change {
  Assessment { reservations, current, demand, .. } = assessed
  Change {
    service,
    resource,
    from: current,
    to: size,
    instances: reservations.size,
    freed: reservations.sum(reserved => i128(reserved) - size),
    reason: reason_for(size, assessed),
    demand,
  }
}

fn reason_for(size: Int, assessed: Assessment) -> Reason {
  if size < assessed.current { return :oversized }
  if assessed.fatal_size is some(fatal) and assessed.current <= fatal { return :killed }
  if assessed.failed_reduction is some(failed) and assessed.current <= failed { return :setback }
  :tight
}

// The capacity that the change moves, in bytes of memory or their worth in processor time.
fn Change.worth(self) -> i128 {
  match @resource {
    :memory => @freed.abs()
    :cpu => @freed.abs() * bytes_per_millicore
  }
}
