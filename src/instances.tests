import ./helpers { hour, sample }

// Notes a sample as a service does.
fn Instances.add(edit self, edit usage: Usage, sample: Sample) {
  @note(sample)
  _ = usage.add(sample)
}

test "an instance reserves what its newest sample says, in whichever order they came" {
  var instances = Instances(), usage = Usage()
  for time in each([1, 2, 3], [3, 2, 1], [2, 3, 3]) {
    instances.add(edit usage, sample(time * hour, memory: (0, time * 100), cpu: (0, time)))
  }

  expect instances.running(:memory, usage, 3 * hour).values() == [300]
  expect instances.running(:cpu, usage, 4 * hour + 300).values() == [3]
  expect instances.running(:cpu, usage, 4 * hour + 301).is_empty()
}

test "an instance that was replaced isn't counted beside its replacement" {
  var instances = Instances(), usage = Usage()
  for minute in 0..30 {
    name = if minute < 20 { "old" } else { "new" }
    instances.add(edit usage, sample(minute * 60, instance: name, memory: (0, 100 + minute)))
  }

  expect instances.running(:memory, usage, 29 * 60).values() == [129]
}
