import ./helpers { day, hour, sample }
import ./sizing { Shortfall }

const policy = Policy { cycle_days: 31, memory_step: 10, cpu_step: 50 }

// Adds an idle sample every six hours, at both ends too.
fn Service.idle(edit self, from: Int, to: Int, release: Str = "v1", reserved: Amount = 1000) {
  for time in from..=to by 6 * hour {
    _ = @add(sample(time, release: release, memory: (100, reserved), cpu: (100, reserved)))
  }

  @compact()
}

test "a reduction waits for a full cycle, to the second" {
  var service = Service()
  service.idle(0, 31 * day - 1)
  _ = service.add(sample(31 * day - 1))
  resource = each(Resource.all)
  expect assess(service, resource, policy).hold == :observing(30)
  expect assess(service, resource, policy).new_size is none

  _ = service.add(sample(31 * day))
  expect assess(service, resource, policy).new_size == if resource is :memory { 130 } else { 150 }
}

test "a cycle with a day missing, or one from long ago, doesn't count" {
  var service = Service()
  service.idle(0, 30 * day)
  service.idle(32 * day, 60 * day)
  expect assess(service, :cpu, policy).hold == :observing(30)
  service.idle(31 * day, 31 * day)
  expect assess(service, :cpu, policy).hold is none
  service.idle(200 * day, 202 * day)
  expect assess(service, :cpu, policy).hold == :observing(2)
}

test "a kill is answered at once, with more than the instance held" {
  var service = Service()
  _ = service.add(sample(0, was_killed: true))
  expect assess(service, :memory, policy).new_size == 1570
  expect assess(service, :cpu, policy).new_size is none
}

test "a kill holds back memory reductions for a cycle" {
  var service = Service()
  service.idle(0, 40 * day)
  _ = service.add(sample(10 * day, memory: (100, 200), was_killed: true))
  expect assess(service, :memory, policy).hold == :recent_kill
  expect assess(service, :cpu, policy).hold is none
  service.idle(40 * day, 41 * day)
  expect assess(service, :memory, policy).new_size == 280
}

test "a kill limits its own release for good, and others only while it's a monthly peak" {
  var service = Service()
  _ = service.add(sample(0, memory: (500, 500), was_killed: true))
  service.idle(hour, 400 * day)
  expect assess(service, :memory, policy).new_size == 630
  service.idle(400 * day, 402 * day, release: "v2")
  expect assess(service, :memory, policy).new_size == 130

  // A canary brings the old release back, beside the new one.
  _ = service.add(sample(402 * day - hour, instance: "canary", release: "v1"))
  expect assess(service, :memory, policy).new_size == 630
}

test "a monthly peak outlasts its faded day" {
  var service = Service()
  _ = service.add(sample(30 * day, memory: (600, 1000), cpu: (400, 1000)))
  service.idle(30 * day, 123 * day)
  expect assess(service, :memory, policy).demand == Demand { usual: 100, peak: 600, sure_peak: 600 }
  expect assess(service, :memory, policy).new_size == 660
  expect assess(service, :cpu, policy).new_size == 450
  service.idle(123 * day, 124 * day)
  expect assess(service, :memory, policy).new_size == 130
}

// Returns a service that was told on day 31 to go from 1000 to 200, and did.
fn reduced(resource: Resource) -> Service {
  var service = Service()
  service.idle(0, 31 * day)
  service.remember_advice(resource, 1000, 200)
  service.idle(32 * day, 33 * day, reserved: 200)
  service
}

test "a change has to last a cycle before the next reduction" {
  var service = reduced(:cpu)
  service.idle(33 * day, 63 * day - 1, reserved: 200)
  expect assess(service, :cpu, policy).hold == :on_trial
  service.idle(63 * day, 63 * day, reserved: 200)
  expect assess(service, :cpu, policy).new_size == 150
}

test "a reduction that went badly is undone, and isn't tried again for a year, by any release" {
  resource = each(Resource.all)
  var service = reduced(resource)
  _ = service.add(sample(33 * day + hour, memory: (200, 200), cpu: (200, 200), was_killed: true))
  expect assess(service, resource, policy).new_size == 1000

  service.remember_advice(resource, 200, 1000)
  service.idle(34 * day, 64 * day, release: "v2")
  expect assess(service, resource, policy).hold == :recent_setback
  service.idle(64 * day, 398 * day, release: "v2")
  expect assess(service, resource, policy).new_size == 250
  service.idle(398 * day, 399 * day, release: "v2")
  expect assess(service, resource, policy).new_size == if resource is :memory { 130 } else { 150 }
}

test "a reduction that the operator took back isn't offered again" {
  var service = reduced(:memory)
  service.idle(34 * day, 40 * day)
  expect assess(service, :memory, policy).new_size is none
  service.idle(40 * day, 70 * day)
  expect assess(service, :memory, policy).new_size == 250
}

test "a reduction that was taken back is remembered when the size is cut again without advice" {
  resource = each(Resource.all)
  var service = reduced(resource)
  service.idle(34 * day, 70 * day)
  service.idle(71 * day, 72 * day, reserved: 900)
  expect assess(service, resource, policy).new_size == 250
}

test "a reduction that's taken back after a raise was advised isn't offered again" {
  resource = each(Resource.all)
  var service = reduced(resource)
  service.remember_advice(resource, 200, 300)
  service.idle(34 * day, 170 * day)
  expect assess(service, resource, policy).new_size == 250
}

test "a reduction that was adjusted and then lasted isn't blamed when the size goes back up" {
  var service = reduced(:cpu)
  service.remember_advice(:cpu, 200, 249)
  service.idle(34 * day, 70 * day, reserved: 249)
  service.idle(71 * day, 80 * day)
  expect assess(service, :cpu, policy).new_size == 150
}

test "a raise by a quarter takes a reduction back, even if it was advised" {
  var service = reduced(:cpu)
  raised = each(250, 300)
  service.remember_advice(:cpu, 200, raised)
  service.idle(34 * day, 70 * day, reserved: raised)
  service.idle(71 * day, 80 * day)
  expect assess(service, :cpu, policy).new_size == 250
}

test "a reduction isn't offered again in the day that it takes to be sure of a take-back" {
  resource = each(Resource.all)
  var service = reduced(resource)
  service.idle(33 * day, 62 * day + 18 * hour, reserved: 200)
  for time in 63 * day..64 * day by 6 * hour {
    service.idle(time, time)
    expect assess(service, resource, policy).hold == :on_trial
  }

  service.idle(64 * day, 64 * day)
  expect assess(service, resource, policy).hold == :recent_setback
}

test "advice that waited almost a year is still watched after it's applied" {
  var service = Service()
  service.idle(0, 31 * day)
  service.remember_advice(:cpu, 1000, 200)
  service.idle(31 * day, 390 * day)
  service.idle(391 * day, 400 * day, reserved: 200)
  service.idle(401 * day, 440 * day)
  expect assess(service, :cpu, policy).new_size == 250
}

test "advice that was repeated lately is still watched, a year after it was first given" {
  var service = Service()
  service.idle(0, 31 * day)
  service.remember_advice(:cpu, 1000, 200)
  service.idle(31 * day, 395 * day)
  service.remember_advice(:cpu, 1000, 200)
  service.idle(395 * day, 397 * day)
  service.idle(398 * day, 400 * day, reserved: 200)
  service.idle(401 * day, 440 * day)
  expect assess(service, :cpu, policy).new_size == 250
}

test "advice that's waiting keeps its date if it's repeated, and is replaced if it changes" {
  var service = Service()
  for (time, size) in [(0, 500), (day, 500)] {
    service.idle(time, time)
    service.remember_advice(:memory, 1000, size)
  }

  expect service.trials.map(trial => (trial.first_given, trial.to)) == [(0, 500)]
  service.remember_advice(:memory, 1000, 600)
  service.remember_advice(:memory, 1000, 2000)
  expect service.trials.map(trial => (trial.first_given, trial.to)) == [(day, 600), (day, 2000)]
}

test "advice that's repeated once the sizes have evened out is judged against the new ones" {
  var service = Service()
  _ = service.add(sample(0, instance: "old", cpu: (100, 400)))
  for time in [0, 2 * day] {
    service.idle(time, time)
    service.remember_advice(:cpu, 1000, 200)
  }

  for time in [3 * day, 3 * day + hour] { _ = service.add(sample(time, cpu: (400, 400))) }
  expect assess(service, :cpu, policy).failed_reduction == 400
}

test "a take-back isn't replaced by new advice, though a newer raise got the reduced samples" {
  var service = Service()
  _ = service.add(sample(0, instance: "small", cpu: (100, 150)))
  service.idle(0, 0)
  service.remember_advice(:cpu, 1000, 200)
  service.remember_advice(:cpu, 150, 1000)
  service.idle(day, 2 * day, reserved: 200)
  service.idle(3 * day, 40 * day)
  service.remember_advice(:cpu, 1000, 250)
  expect assess(service, :cpu, policy).failed_reduction == 200
}

test "a stalled rollout's small instance is raised, and its large one isn't reduced" {
  var service = Service()
  for time in [0, hour] {
    _ = service.add(sample(time, instance: "old", memory: (100, 995)))
    _ = service.add(sample(time, instance: "new", memory: (100, 200), was_killed: true))
    assessed = assess(service, :memory, policy)
    expect (assessed.current, assessed.new_size) == (200, some(1000))
    service.remember_advice(:memory, 200, 1000)
  }

  expect service.trials.size == 1
}

// An earlier sample of another release, in a month that's either recent or not.
data Past { is_recent: Bool, used: Small, reserved: Small, was_killed: Bool }
type Small = Int where 0 <= it <= 40
type Pasts = List<Past> where it.size <= 3

test "a kill gets the largest raise that the maximum allows, if all that's known to be real fits" (
  pasts: Pasts,
  used: Small,
  reserved: Small,
) {
  var service = Service()
  for at, past in pasts {
    time = if past.is_recent { 150 * day + at } else { at }
    _ = service.add(
      sample(time, "a", "v0", (past.used, past.reserved), was_killed: past.was_killed)
    )
  }

  _ = service.add(sample(200 * day, memory: (used, reserved), was_killed: true))
  service.compact()
  fine = Policy { ..policy, memory_step: 2 }
  needed = assess(service, :memory, fine).new_size else panic("a kill calls for a raise")
  for maximum in 1..needed {
    service.configure(Settings { max_memory: maximum })
    size = maximum / 2 * 2
    fits = size > max(used, reserved)
      and pasts.filter(past => past.is_recent).all(past => if past.was_killed {
        size > max(past.used, past.reserved)
      } else {
        size >= past.used
      })

    assessed = assess(service, :memory, fine)
    if fits {
      expect assessed.new_size == size
    } else {
      expect assessed.maximum_effect == :prevented(Shortfall { needed, maximum })
    }
  }
}

test "no take-back is under way while an instance that was small already runs alone" {
  resource = each(Resource.all)
  weekly = Policy { ..policy, cycle_days: 7 }
  var service = Service()
  for time in 0..=20 * day by hour {
    _ = service.add(sample(time, "b", memory: (100, 200), cpu: (100, 200)))
    size = if time <= 8 * day { 1000 } else { 200 }
    if time <= 18 * day {
      _ = service.add(sample(time, memory: (100, size), cpu: (100, size)))
    }

    if time == 8 * day { service.remember_advice(resource, 1000, 200) }
    if time > 16 * day { expect assess(service, resource, weekly).hold is none }
  }
}
