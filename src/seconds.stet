// Remembers exactly which seconds of one day an instance has been counted at.
import bytes { Bytes }
import ./calendar { seconds_per_day }

pub type SecondOfDay = u32 where it < seconds_per_day

pub type SecondSet { rising: List<SecondOfDay> = [] }
  claim @rising.is_sorted()

pub fn SecondSet.new() -> SecondSet {
  claim every second: SecondOfDay { not result.has(second) }

  SecondSet {}
}

pub spec fn SecondSet.has(self, second: SecondOfDay) -> Bool { @rising.has(second) }

// Returns whether the second is new.
pub fn SecondSet.add(edit self, second: SecondOfDay) -> Bool {
  claim result == not (old self).has(second)
  claim every other: SecondOfDay { @has(other) == (other == second or (old self).has(other)) }

  at = @rising.partition_point(earlier => earlier < second)
  if @rising.get(at) == second { return false }
  @rising.insert(at, second)
  true
}

pub fn SecondSet.last_before(self, limit: Int) -> SecondOfDay? {
  @rising.get(@rising.partition_point(second => second < limit) - 1)
}

// `count` seconds, each of which is `gap` after the one before. The first gap is from midnight.
data Run { gap: SecondOfDay, count: u32 }
pub Run is Bytes

// A set is saved as runs, so a day of evenly spaced samples takes a few bytes.
pub SecondSet is StandIn {
  fn stand_in(self) -> List<Run> {
    var runs = List<Run>(), previous: SecondOfDay = 0
    for second in @rising {
      gap = second - previous
      if edit runs.last() is some(run) and run.gap == gap {
        run.count += 1
      } else {
        runs.push(Run { gap, count: 1 })
      }

      previous = second
    }

    runs
  }

  fn from_stand_in(take runs: List<Run>) -> SecondSet? {
    var rising = List<SecondOfDay>(), second: SecondOfDay = 0
    for run in runs {
      for _ in 0..run.count {
        invariant rising.is_sorted() and rising.all(earlier => earlier <= second)

        if run.gap == 0 and not rising.is_empty() { return none }
        second = try SecondOfDay.of(second + run.gap)
        rising.push(second)
      }
    }

    SecondSet { rising }
  }
}
