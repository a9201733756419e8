// Remembers which instances each closed day has had.
//
// Days are kept as runs, so an instance takes its name and a few bytes however long it lives.
import bytes { Bytes }
import ./calendar { Day }

data Run { first: Day, last: Day }

type Days { runs: List<Run> = [] }

pub Days is Bytes

fn Days.has(self, day: Day) -> Bool { @runs.any(run => run.first <= day <= run.last) }

fn Days.add(edit self, day: Day) {
  claim every other: Day { @has(other) == (other == day or (old self).has(other)) }

  if @has(day) { return }
  for edit run in @runs {
    if run.first <= run.last and run.first - 1 <= day <= run.last + 1 {
      run = Run { first: min(run.first, day), last: max(run.last, day) }
      return
    }
  }

  @runs.push(Run { first: day, last: day })
}

fn Days.forget_before(edit self, oldest: Day) {
  claim every day: Day { @has(day) == (day >= oldest and (old self).has(day)) }

  @runs.retain(run => run.last >= oldest)
  for edit run in @runs { run.first = max(run.first, oldest) }
}

pub type Roster { days: Days = Days {}, by_instance: Map<Text, Days> = Map() }

pub Roster is Bytes

pub fn Roster.new() -> Roster { Roster {} }

// The day's instances are known.
pub fn Roster.covers(self, day: Day) -> Bool { @days.has(day) }

pub fn Roster.has(self, instance: Str, day: Day) -> Bool {
  @by_instance.get(instance) is some(days) and days.has(day)
}

pub fn Roster.last_day_before(self, instance: Str, day: Day) -> Day? {
  days = try @by_instance.get(instance)
  try days.runs.filter(run => run.first < day).map(run => Day(min(run.last, day - 1))).max()
}

pub spec fn Roster.has_all(self, instances: [Text], day: Day) -> Bool {
  every instance in instances { @has(instance, day) }
}

pub spec fn Roster.extends(self, before: Roster) -> Bool {
  every day: Day {
    (@covers(day) or not before.covers(day)) and every instance: Text {
      if before.has(instance, day) { @has(instance, day) }
    }
  }
}

pub fn Roster.add(edit self, instances: [Text], day: Day) {
  claim @extends(old self) and @has_all(instances, day)
  claim every other: Day { @covers(other) == (other == day or (old self).covers(other)) }

  for at, instance in instances {
    invariant @extends(old self) and @has_all(instances[..at], day)

    @by_instance.get_or_insert_by(instance, () => Days {}).add(day)
  }

  @days.add(day)
}

pub fn Roster.forget_before(edit self, oldest: Day) {
  claim every day: Day { @covers(day) == (day >= oldest and (old self).covers(day)) }
  claim every name: Text {
    every day: Day {
      @has(name, day) == (day >= oldest and (old self).has(name, day))
    }
  }

  @days.forget_before(oldest)
  for _, edit days in @by_instance { days.forget_before(oldest) }
  @by_instance.retain((_, days) => not days.runs.is_empty())
}

test "an instance takes one run while it lives, and nothing once it's forgotten" {
  var roster = Roster()
  for day in 100..200 { roster.add(["a"], day) }
  for day in reverse 0..100 { roster.add(["a"], day) }
  expect roster.by_instance["a"].runs == [Run { first: 0, last: 199 }]
  roster.forget_before(200)
  expect roster == Roster()
}
