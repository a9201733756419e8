// Remembers exactly which seconds of one day an instance has been counted at.
import bitset { BitSet }
import bytes { Bytes }
import ./calendar { seconds_per_day }

pub type SecondOfDay = u32 where it < seconds_per_day

// Adding to a sorted list moves all that's later, so a set that outgrows this many seconds changes
// to a bit for each second of the day. By then that takes about as much memory.
const max_listed = 2048

// Only one of the two is in use.
pub type SecondSet { rising: List<SecondOfDay> = [], bits: BitSet? = none }
  claim @rising.is_sorted()

pub fn SecondSet.new() -> SecondSet {
  claim every second: SecondOfDay { not result.has(second) }

  SecondSet {}
}

pub spec fn SecondSet.has(self, second: SecondOfDay) -> Bool {
  if @bits is some(bits) { bits.has(second) } else { @rising.has(second) }
}

// Returns whether the second is new.
pub fn SecondSet.add(edit self, second: SecondOfDay) -> Bool {
  claim result == not (old self).has(second)
  claim every other: SecondOfDay { @has(other) == (other == second or (old self).has(other)) }
  claim result or identical(self, old self)

  // Asking first shows that a repeated second leaves the bits untouched.
  if edit @bits is some(bits) { return not bits.has(second) and bits.add(second) }
  at = @rising.partition_point(earlier => earlier < second)
  if @rising.get(at) == second { return false }
  @rising.insert(at, second)
  if @rising.size > max_listed { self = as_bits(@rising) }
  true
}

fn as_bits(seconds: [SecondOfDay]) -> SecondSet {
  claim every second: SecondOfDay { result.has(second) == seconds.has(second) }

  var bits = BitSet()
  for at, second in seconds {
    invariant every other: SecondOfDay { bits.has(other) == seconds[..at].has(other) }

    bits.add(second)
  }

  SecondSet { bits }
}

pub fn SecondSet.last_before(self, limit: Int) -> SecondOfDay? {
  bits = @bits else return @rising.get(@rising.partition_point(second => second < limit) - 1)
  for second in reverse 0..min(limit, seconds_per_day) {
    if bits.has(second) { return SecondOfDay(second) }
  }

  none
}

// `count` seconds, each of which is `gap` after the one before. The first gap is from midnight.
data Run { gap: SecondOfDay, count: u32 }
pub Run is Bytes

fn runs_of(rising: [SecondOfDay]) -> List<Run> {
  var runs = List<Run>(), previous: SecondOfDay = 0
  for second in rising {
    gap = second - previous
    if edit runs.last() is some(run) and run.gap == gap {
      run.count += 1
    } else {
      runs.push(Run { gap, count: 1 })
    }

    previous = second
  }

  runs
}

// A set is saved as runs, so a day of evenly spaced samples takes a few bytes.
pub SecondSet is StandIn {
  fn stand_in(self) -> List<Run> {
    bits = @bits else return runs_of(@rising)
    runs_of(bits.list().map(second => SecondOfDay(second)))
  }

  fn from_stand_in(take runs: List<Run>) -> SecondSet? {
    var rising = List<SecondOfDay>(), second: SecondOfDay = 0
    for run in runs {
      for _ in 0..run.count {
        invariant rising.is_sorted() and rising.all(earlier => earlier <= second)

        if run.gap == 0 and not rising.is_empty() { return none }
        second = try SecondOfDay.of(second + run.gap)
        rising.push(second)
      }
    }

    if rising.size > max_listed { as_bits(rising) } else { SecondSet { rising } }
  }
}
