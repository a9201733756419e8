import bytes { Bytes }

data Saved is Bytes { set: SecondSet }

fn set_of(seconds: [SecondOfDay]) -> SecondSet {
  var set = SecondSet()
  for second in seconds { _ = set.add(second) }
  set
}

test "a second is new only the first time" (seconds: List<SecondOfDay>) {
  var set = SecondSet()
  for at, second in seconds { expect set.add(second) == not seconds[..at].has(second) }
}

test "a set reads back as it was saved" (seconds: List<SecondOfDay>) {
  saved = Saved { set: set_of(seconds) }
  expect bytes.try_decode<Saved>(bytes.encode(saved)) == saved
}

test "evenly spaced samples take a few bytes, in whichever order they came" {
  minutes = List.filled_by(1440, minute => SecondOfDay((1439 - minute) * 60 + 7))
  saved = bytes.encode(Saved { set: set_of(minutes) })
  expect saved.size < 24
  expect bytes.try_decode<Saved>(saved)?.set.rising == minutes.reversed()
}

test "runs that repeat a second or leave the day are refused" {
  expect SecondSet.from_stand_in([Run { gap: 0, count: 2 }]) is none
  expect SecondSet.from_stand_in([Run { gap: 60, count: 1440 }]) is none
}

// Some evenly spaced seconds, which may be enough to outgrow a list.
data Stretch { first: SecondOfDay, gap: Gap, is_long: Bool, is_backwards: Bool }
type Gap = Int where 1 <= it <= 40
type Stretches = List<Stretch> where it.size <= 3

test "a set acts the same as a list and as bits" (stretches: Stretches, limit: SecondOfDay) {
  var set = SecondSet(), plain = Set<SecondOfDay>()
  for stretch in stretches {
    for at in 0..(if stretch.is_long { max_listed } else { 1 }) {
      offset = at * if stretch.is_backwards { -stretch.gap } else { stretch.gap }
      second = SecondOfDay((offset + stretch.first).floor_mod(seconds_per_day))
      expect set.add(second) == not plain.has(second)
      plain.add(second)
    }
  }

  rising = plain.keys().sorted()
  for before in [-1, Int(limit), 2 * seconds_per_day] {
    expect set.last_before(before) == rising.filter(second => second < before).max()
  }

  saved = bytes.encode(Saved { set })
  expect saved == bytes.encode(Saved { set: SecondSet { rising } })
  expect bytes.try_decode<Saved>(saved) == Saved { set }
}
