import ./helpers { day, hour, sample }

const policy = Policy { cycle_days: 31, memory_step: 10, cpu_step: 50 }

// Adds an idle sample every six hours, at both ends too.
fn Service.idle(edit self, from: Int, to: Int, release: Str = "v1") {
  for time in from..=to by 6 * hour { _ = @add(sample(time, release: release)) }
  @compact()
}

test "a reduction waits for a full cycle, to the second" {
  var service = Service()
  service.idle(0, 31 * day - 1)
  _ = service.add(sample(31 * day - 1))
  resource = each(Resource.all)
  expect assess(service, resource, policy).hold == :observing(30)
  expect assess(service, resource, policy).new_size is none

  _ = service.add(sample(31 * day))
  expect assess(service, resource, policy).new_size == if resource is :memory { 130 } else { 150 }
}

test "a cycle with a day missing, or one from long ago, doesn't count" {
  var service = Service()
  service.idle(0, 30 * day)
  service.idle(32 * day, 60 * day)
  expect assess(service, :cpu, policy).hold == :observing(30)
  service.idle(31 * day, 31 * day)
  expect assess(service, :cpu, policy).hold is none
  service.idle(200 * day, 202 * day)
  expect assess(service, :cpu, policy).hold == :observing(2)
}

test "a kill is answered at once, with more than the instance held" {
  var service = Service()
  _ = service.add(sample(0, was_killed: true))
  expect assess(service, :memory, policy).new_size == 1600
  expect assess(service, :cpu, policy).new_size is none
}

test "a kill holds back memory reductions for a cycle" {
  var service = Service()
  service.idle(0, 40 * day)
  _ = service.add(sample(10 * day, memory: (100, 200), was_killed: true))
  expect assess(service, :memory, policy).hold == :recent_kill
  expect assess(service, :cpu, policy).hold is none
  service.idle(40 * day, 41 * day)
  expect assess(service, :memory, policy).new_size == 280
}

test "a kill limits its own release for good, and others only while it's a monthly peak" {
  var service = Service()
  _ = service.add(sample(0, memory: (500, 500), was_killed: true))
  service.idle(hour, 400 * day)
  expect assess(service, :memory, policy).new_size == 510
  service.idle(400 * day, 402 * day, release: "v2")
  expect assess(service, :memory, policy).new_size == 130

  // A canary brings the old release back, beside the new one.
  _ = service.add(sample(402 * day - hour, instance: "canary", release: "v1"))
  expect assess(service, :memory, policy).new_size == 510
}

test "a monthly peak outlasts its faded day" {
  var service = Service()
  _ = service.add(sample(30 * day, memory: (600, 1000), cpu: (400, 1000)))
  service.idle(30 * day, 123 * day)
  expect assess(service, :memory, policy).demand == Demand { usual: 100, peak: 600 }
  expect assess(service, :memory, policy).new_size == 660
  expect assess(service, :cpu, policy).new_size == 450
  service.idle(123 * day, 124 * day)
  expect assess(service, :memory, policy).new_size == 130
}
