import ./helpers { day, hour, sample }

// At 400 an instance is killed and starved, if `suffers`.
fn sample_at(time: Second, instance: Str, size: Amount, suffers: Bool) -> Sample {
  is_short = suffers and size == 400
  reading = (if is_short { size } else { 100 }, size)
  sample(time, instance, memory: reading, cpu: reading, was_killed: is_short)
}

// The second instance starts at 350 too. By going to 400 it follows both the advice to reduce the
// largest to that, and the advice to raise the smallest to 2000.
fn Service.run_day(edit self, date: Int, second_size: Amount, suffers: Bool) {
  for time in [date * day, date * day + 2 * hour] {
    for (instance, size) in [("a", 2000), ("b", second_size), ("c", 350)] {
      _ = @add(sample_at(time, instance, size, suffers))
    }
  }
}

fn Service.advise(edit self, resource: Resource, is_reduction: Bool) {
  (from, to) = if is_reduction { (2000, 400) } else { (350, 2000) }
  @remember_advice(resource, from, to)
}

// Whether each piece of advice that went badly was a reduction.
fn Service.blamed(self) -> List<Bool> {
  @trials
    .filter(trial => trial.setback() is some(setback) and setback.trouble is not :undone)
    .map(trial => trial.is_reduction())
}

data Given { is_reduction: Bool, is_next_day: Bool }
type Advice = List<Given> where 1 <= it.size <= 6

test "trouble is blamed on the advice that was given last, which keeps its first date" (
  resource: Resource,
  advice: Advice,
) {
  var service = Service(), today = 0, first_dates = Map<Bool, Int>()
  service.run_day(today, 350, suffers: false)
  for given in advice {
    if given.is_next_day {
      today += 1
      service.run_day(today, 350, suffers: false)
    }

    service.advise(resource, given.is_reduction)
    _ = first_dates.get_or_insert(given.is_reduction, today)
  }

  service.run_day(today + 1, 400, suffers: true)
  expect service.blamed() == [advice[advice.size - 1].is_reduction]
  for trial in service.trials {
    expect trial.first_given / day == first_dates[trial.is_reduction()]
  }
}

type Step = reduce | raise | wait | try_out
type Steps = List<Step> where it.size <= 8

test "advice that's given again takes no samples from before that, if they're folded again" (
  resource: Resource,
  steps: Steps,
) {
  var service = Service(), sizes: List<Amount> = [350]
  service.run_day(0, 350, suffers: true)
  for step in steps {
    if step is :reduce | :raise {
      service.advise(resource, step is :reduce)
    } else {
      sizes.push(if step is :try_out { 400 } else { 350 })
      service.run_day(sizes.size - 1, sizes[sizes.size - 1], suffers: true)
    }

    var again = copy service
    for date, size in sizes { again.run_day(date, size, suffers: true) }
    expect again == service
  }
}

test "a late sample is blamed on the advice that was the newest at its time" (resource: Resource) {
  is_reduction_first = each(false, true)
  date = each(1, 3, 5)
  var service = Service()
  for at in 0..3 {
    service.run_day(2 * at, 350, suffers: false)
    service.advise(resource, is_reduction_first == (at != 1))
  }

  service.run_day(date, 400, suffers: true)
  expect service.blamed() == [is_reduction_first == (date != 3)]
}

// How long before the newest sample another one came. These are on both sides of each limit: five
// minutes, a day, the two weeks that a date is open, and the 460 days that its instances are known.
table Age    | seconds: Int {
  grace      | 300
  overdue    | 301
  an_hour    | hour
  one_pace   | 2 * hour - 301
  two_hours  | 2 * hour
  a_day      | day
  over_a_day | day + 1
  days       | 3 * day
  weeks      | 20 * day
  last_known | 460 * day
  forgotten  | 461 * day
}

data Seen { is_second_instance: Bool, age: Age }
type Run = List<Seen> where it.size <= 3
type Runs = List<Run> where it.size <= 5

const now = 500 * day + 12 * hour

fn Seen.instance(self) -> Text {
  if @is_second_instance { "b" } else { "a" }
}

// Each sample reserves its age, to show which one an instance's size is from.
fn Service.fold(edit self, run: [Seen]) {
  for seen in run {
    _ = @add(sample(now - seen.age.seconds, seen.instance(), memory: (0, seen.age.seconds)))
  }

  @compact()
}

test "the same instances are running, however their rows are split among runs or repeated" (
  earlier: Runs,
  later: Runs,
) {
  var service = Service()
  for run in earlier { service.fold(run) }
  _ = service.add(sample(now, "newest", memory: (0, 0)))
  service.compact()
  for run in later { service.fold(run) }

  var expected = Map<Text, Amount>()
  expected["newest"] = 0
  for instance, own in (earlier + later).flat_map(run => run).group_by(seen => seen.instance()) {
    ages = Set.of(own.map(seen => seen.age.seconds).filter(age => age <= 460 * day)).keys().sorted()
    silence = ages.first() else continue
    pace = (ages.get(1) else silence) - silence
    if silence <= min(pace + 300, day) { expected[instance] = silence }
  }

  expect service.running(:memory) == expected
  for run in earlier + later {
    service.fold(run)
    expect service.running(:memory) == expected
  }
}
