import ./helpers { day, hour, sample }

test "a sample is known by its instance and its second" {
  var usage = Usage()
  expect usage.add(sample(60)) == :counted
  expect usage.add(sample(60, cpu: (999, 1000))) == :repeated
  expect usage.add(sample(60, instance: "b")) == :counted
  expect usage.add(sample(59)) == :counted
  expect usage.add(sample(60 + day)) == :counted
  expect usage.demand(:cpu, 0) == Demand { usual: 100, peak: 100, sure_peak: 100 }
}

test "a day closes after two weeks, but one that had no samples can still be filled in" {
  var usage = Usage()
  for time in [0, 2 * day] { _ = usage.add(sample(time)) }
  usage.close_old_days(15)
  expect usage.add(sample(hour)) == :too_late
  expect usage.add(sample(day)) == :counted
  expect usage.add(sample(2 * day + hour)) == :counted
}

test "a closed day counts a new instance for one run, and keeps the higher processor peak" {
  (first, second) = each((100, 800), (800, 100))
  var usage = Usage()
  for minute in 0..1000 { _ = usage.add(sample(minute * 60, cpu: (first, 1000))) }
  usage.close_old_days(20)
  expect usage.add(sample(0, "b", cpu: (second, 1000))) == :counted
  expect usage.add(sample(0, "b")) == :repeated
  expect usage.add(sample(1, "a")) == :too_late
  usage.close_old_days(20)
  expect usage.add(sample(1, each("a", "b"))) == :too_late
  expect usage.demand(:cpu, 0) == Demand { usual: first, peak: 800, sure_peak: 800 }
}

test "a day that's over 460 days old is closed to every instance" {
  var usage = Usage()
  for time in [0, day] { _ = usage.add(sample(time)) }
  usage.close_old_days(461)
  expect usage.add(sample(0, each("a", "b"))) == :too_late
  expect usage.add(sample(day, "a")) == :too_late
  expect usage.add(sample(day, "b")) == :counted
}

test "a row that's too late still raises the memory peak" {
  var usage = Usage()
  _ = usage.add(sample(0))
  usage.close_old_days(20)
  expect usage.add(sample(hour, memory: (900, 1000))) == :too_late
  expect usage.demand(:memory, 0) == Demand { usual: 100, peak: 900, sure_peak: 900 }
}

test "one burst is a memory peak, but a processor peak has to last" {
  var usage = Usage()
  for minute in 0..1440 {
    used = if minute == 0 { 960 } else if minute < 30 { 480 } else { 100 }
    _ = usage.add(sample(minute * 60, memory: (used, 1000), cpu: (used, 1000)))
  }

  usage.close_old_days(each(0, 20))
  expect usage.demand(:memory, 0) == Demand { usual: 100, peak: 960, sure_peak: 960 }
  expect usage.demand(:cpu, 0) == Demand { usual: 100, peak: 480, sure_peak: 480 }
}

test "a killed instance needed a quarter more than it held" {
  var usage = Usage()
  _ = usage.add(sample(0, memory: each((100, 800), (800, 100)), was_killed: true))
  expect usage.demand(:memory, 0) == Demand { usual: 1000, peak: 1000, sure_peak: 801 }
}

type Few = Int where 0 <= it <= 2
type Step = add(week: Few, second: Few, is_second_instance: Bool) | close(week: Few)

test "the histograms hold each counted sample once, whatever is repeated" (steps: List<Step>) {
  var usage = Usage(), counted = List<(Int, Int, Bool)>()
  for step in steps {
    match step {
      :close(week) => usage.close_old_days(week * 7 + open_days)
      :add(week, second, is_second) => {
        instance = if is_second { "b" } else { "a" }
        if usage.add(sample(week * 7 * day + second, instance)) is not :counted { continue }
        expect not counted.has((week, second, is_second))
        counted.push((week, second, is_second))
      }
    }
  }

  newest = counted.map(entry => entry.0).max() else 0
  weight = counted.sum(entry => 1.0 / F64(1 << (newest - entry.0)))
  expect usage.profile(each(Resource.all), 100).faded.total() == weight
}

// An instance has a sample every ten minutes while it lives. It's busy for the first few.
data Life { start: Tick, ticks: Tick, busy: Tick, level: Busy }
type Tick = Int where 0 <= it <= 144
type Busy = Int where 2 <= it <= 63
type Lives = List<Life> where it.size <= 3
type Crowd = Int where 0 <= it <= 60

test "a peak covers each lasting instance for all but a twentieth of its day, in any crowd" (
  lives: Lives,
  crowd: Crowd,
  is_closed: Bool,
) {
  idle = Life { start: 0, ticks: 144, busy: 0, level: 2 }
  var usage = Usage(), all = List<Int>(), lasting = List<List<Int>>()
  for instance, life in lives + List.filled(crowd, idle) {
    ticks = min(life.ticks, 144 - life.start)
    levels = List.filled_by(ticks, tick => if tick * 8 < life.busy { Int(life.level) } else { 1 })
    for tick, level in reverse levels {
      _ = usage.add(sample((life.start + tick) * 600, "i{instance}", cpu: (level, 1000)))
    }

    all.extend(levels)
    if (ticks - 1) * 600 >= 12 * hour { lasting.push(levels) }
  }

  if is_closed { usage.close_old_days(20) }
  enough = List.filled_by(64, limit => limit).first_where(limit => {
    all.count(level => level > limit) * 100 <= all.size
      and lasting.all(own => own.count(level => level > limit) * 20 <= own.size)
  })

  expect usage.demand(:cpu, 0).peak == enough
}
