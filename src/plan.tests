import ./helpers { day, sample }
import ./samples { Sample }

const policy = Policy { cycle_days: 1, memory_step: 1, cpu_step: 1 }
const gib = 1 << 30

// Adds the sample at the start and the end of a day that begins at its time.
fn History.add_day(edit self, service: Str, first: Sample) {
  _ = @add(Sample { ..first, service })
  _ = @add(Sample { ..first, service, time: first.time + day })
}

fn names(changes: [Change]) -> Text {
  changes.map(change => "{change.service} {change.resource}").join(", ")
}

test "kills come first, and then the changes that move the most capacity" {
  fits = (800, 1000)
  var history = History()
  history.add_day("small", sample(0, memory: (0, gib), cpu: fits))
  history.add_day("large", sample(0, memory: (0, 5 * gib), cpu: (0, 1000)))
  history.add_day("tight", sample(0, memory: (gib, gib), cpu: fits))
  history.add_day("killed", sample(0, memory: fits, cpu: fits, was_killed: true))
  expect names(make_plan(history, policy, 5).changes)
    == "killed memory, tight memory, large memory, large cpu, small memory"

  few = make_plan(history, policy, 1)
  expect names(few.changes) == "killed memory, large memory"
  expect names(few.others) == "tight memory, large cpu, small memory"
}

test "the capacity that's freed is added up over the running instances" {
  var history = History()
  history.add_day("api", sample(0, instance: "a", memory: (400, 1000)))
  history.add_day("api", sample(0, instance: "b", memory: (400, 800)))
  change = make_plan(history, policy, 5).changes.first_where(each => each.resource is :memory)
    else panic("memory is oversized")
  expect (change.from, change.to, change.instances, change.freed) == (1000, 500, 2, 800)
}

// The small instances would grow to 600, and the large one would free 400.
test "a reduction has to free a tenth of what all the instances reserve" {
  (small, freed) = each((1, some(312)), (2, some(224)), (3, none), (20, none))
  var history = History()
  for at in 0..=small {
    size = if at == 0 { 1000 } else { 512 }
    history.add_day("api", sample(0, instance: "i{at}", memory: (480, size), cpu: (800, 1000)))
  }

  expect make_plan(history, policy, 5).changes.first()?.freed == freed
}

test "a service that has gone quiet gets no advice, and a new one is counted as being observed" {
  var history = History()
  history.add_day("gone", sample(0))
  _ = history.add(sample(8 * day + 1))
  expect make_plan(history, policy, 5) == Plan {
    changes: [],
    others: [],
    shortfalls: Map(),
    observing: Map.of_pairs([(1, 1)]),
    frozen: 0,
    absent: 1,
  }
}
