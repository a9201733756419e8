import ./helpers { day, hour, sample }

fn reduction(resource: Resource) -> Trial {
  Trial(resource, day, 1000, 500, Map.of_pairs([("a", 1000)]))
}

test "advice is applied once a later sample has moved its way" {
  var trial = Trial(:memory, day, 1000, 500, Map.of_pairs([("a", 800), ("b", 1000)]))
  trial.note(sample(day, memory: (100, 500)), true)
  trial.note(sample(2 * day, memory: (100, 800)), true)
  expect trial.applied is none

  trial.note(sample(4 * day, memory: (100, 600)), true)
  trial.note(sample(3 * day, memory: (100, 700)), true)
  expect trial.applied == Applied { first: 3 * day, last: 4 * day, size: 600 }
  expect trial.setback() is none
}

test "a kill is blamed on a reduction only at the reduced size, even in a repeated row" {
  var trial = reduction(:memory)
  trial.note(sample(2 * day, was_killed: true), true)
  expect trial.setback() is none
  trial.note(sample(3 * day, memory: (100, 500), was_killed: true), each(true, false))
  expect trial.setback() == Setback { trouble: :killed, time: 3 * day, size: 500 }
}

test "trouble at the advised size counts, even on an instance that had that size already" {
  var trial = Trial(each(Resource.all), day, 1000, 500, Map.of_pairs([("a", 500), ("b", 1000)]))
  trial.note(sample(2 * day, memory: (500, 500), cpu: (500, 500), was_killed: true), true)
  expect trial.applied is none and trial.setback()?.size == 500
}

test "a day is starved when over a twentieth of its samples are tight, each counted once" {
  var trial = reduction(:cpu)
  for minute in 0..19 {
    trial.note(sample(2 * day + minute * 60, cpu: (475, 500)), true)
  }

  trial.note(sample(2 * day + hour, cpu: (476, 500)), true)
  trial.note(sample(2 * day + hour, cpu: (476, 500)), false)
  expect trial.setback() is none

  trial.note(sample(2 * day + 2 * hour, cpu: (500, 500)), true)
  trial.compact(100)
  expect trial.setback() == Setback { trouble: :starved, time: 2 * day + 2 * hour, size: 500 }
}

test "a reduction that's taken back has gone badly, but a rollout hasn't" {
  var trial = reduction(:memory)
  trial.note(sample(2 * day, memory: (100, 500)), true)
  trial.note(sample(3 * day), true)
  expect trial.setback() is none
  trial.note(sample(3 * day + 1), true)
  expect trial.setback() == Setback { trouble: :undone, time: 2 * day, size: 500 }
}

test "a reduction that lasted a month isn't blamed when the size goes up again" {
  var trial = reduction(:memory)
  for time in [2 * day, 33 * day] { trial.note(sample(time, memory: (100, 500)), true) }
  trial.note(sample(40 * day), true)
  expect trial.setback() is none
}

test "a size that was taken back isn't hidden by a kill at a smaller one" {
  var trial = reduction(:memory)
  trial.note(sample(2 * day, memory: (100, 500)), true)
  trial.note(sample(4 * day), true)
  trial.note(sample(5 * day, memory: (100, 200), was_killed: true), true)
  expect trial.setback()?.size == 500
}

test "a size that's taken back after a kill is reported as killed, and dates from the take-back" {
  var trial = reduction(:memory)
  trial.note(sample(2 * day, memory: (100, 500), was_killed: true), true)
  trial.note(sample(9 * day, memory: (100, 500)), true)
  trial.note(sample(11 * day), true)
  expect trial.setback() == Setback { trouble: :killed, time: 2 * day, size: 500 }
  expect trial.last_news() == 9 * day
}

// A sample at the advised size, some quarters of an hour after 22:00. An instance that's ahead had
// that size before the advice.
data Tick { quarter: Quarter, is_tight: Bool, is_ahead: Bool }
type Quarter = Int where 0 <= it <= 14

fn Tick.time(self) -> Second { 2 * day + 22 * hour + @quarter * hour / 4 }

test "only the hour after a rollout is excused, at any time of day and in any order" (
  ticks: List<Tick>,
) {
  var trial = Trial(:cpu, day, 1000, 500, Map.of_pairs([("ahead", 500), ("a", 1000)]))
  for tick in ticks {
    instance = if tick.is_ahead { "ahead" } else { "a" }
    used = if tick.is_tight { 500 } else { 100 }
    trial.note(sample(tick.time(), instance, cpu: (used, 500)), true)
    trial.compact(0)
  }

  start = ticks.filter(tick => not tick.is_ahead).map(tick => tick.time()).min()
  var starved = List<Second>()
  for _, own in ticks.group_by(tick => tick.time() / day) {
    tight = own.filter(tick => tick.is_tight).map(tick => tick.time())
    is_start_up = start is some(first) and tight.all(time => first <= time < first + hour)
    if tight.size * 20 > own.size and not is_start_up { starved.extend(tight) }
  }

  expect trial.setback()?.time == starved.max()
}

test "a kill counts, even at start-up" {
  var trial = reduction(:memory)
  trial.note(sample(2 * day, memory: (100, 500), was_killed: true), true)
  expect trial.setback()?.trouble == :killed
}
