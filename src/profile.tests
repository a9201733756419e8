fn one_sample(level: Level) -> Histogram {
  var samples = Histogram()
  samples.add(level)
  samples
}

test "a day counts half as much each week, in whichever order days are folded" {
  days: List<(Day, Level)> = [(100, 30), (107, 20), (114, 10)]
  var profile = Profile()
  for at in each([0, 1, 2], [2, 1, 0], [1, 2, 0]) {
    (day, level) = days[at]
    profile.fold(day, one_sample(level))
  }

  expect profile.faded.total() == 1.75
  expect profile.faded.percentile(57) == 10
  expect profile.faded.percentile(85) == 20
  expect profile.faded.percentile(86) == 30
}

test "a gap of many years leaves only the new day" {
  var profile = Profile()
  profile.fold(0, one_sample(30))
  profile.fold(20_000, one_sample(10))
  expect profile.faded.total() == 1.0
  expect profile.faded.percentile(100) == 10
}

test "a peak counts until its whole month has passed" {
  var profile = Profile()
  profile.note_peak(0, 900)
  profile.note_peak(5, 100)
  profile.note_peak(31, 200)
  expect profile.peak_since(30) == 900
  expect profile.peak_since(31) == 200
  expect profile.peak_since(59) == 0
}
