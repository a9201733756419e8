import bytes { Bytes }

data Saved is Bytes { set: SecondSet }

fn set_of(seconds: [SecondOfDay]) -> SecondSet {
  var set = SecondSet()
  for second in seconds { _ = set.add(second) }
  set
}

test "a second is new only the first time" (seconds: List<SecondOfDay>) {
  var set = SecondSet()
  for at, second in seconds { expect set.add(second) == not seconds[..at].has(second) }
}

test "a set reads back as it was saved" (seconds: List<SecondOfDay>) {
  saved = Saved { set: set_of(seconds) }
  expect bytes.try_decode<Saved>(bytes.encode(saved)) == saved
}

test "evenly spaced samples take a few bytes, in whichever order they came" {
  minutes = List.filled_by(1440, minute => SecondOfDay((1439 - minute) * 60 + 7))
  saved = bytes.encode(Saved { set: set_of(minutes) })
  expect saved.size < 24
  expect bytes.try_decode<Saved>(saved)?.set.rising == minutes.reversed()
}

test "runs that repeat a second or leave the day are refused" {
  expect SecondSet.from_stand_in([Run { gap: 0, count: 2 }]) is none
  expect SecondSet.from_stand_in([Run { gap: 60, count: 1440 }]) is none
}
