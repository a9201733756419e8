fn longest_hours(hours: [Int], from: Day = 0, days_off: Size = 0) -> Int {
  var coverage = Coverage()
  for hour in hours { coverage.note(hour * 3600) }
  coverage.longest_stretch(from, 100, days_off) / 3600
}

test "a stretch runs from its first sample to its last, in whichever order they came" {
  expect longest_hours([]) == 0
  expect longest_hours([5]) == 0
  expect longest_hours([23, 24]) == 1
  expect longest_hours([50, 30, 7, 5, 49]) == 45
}

test "a date with no sample breaks a stretch" {
  expect longest_hours([0, 23, 48, 60]) == 23
  expect longest_hours([0, 23, 48, 80]) == 32
}

test "days before the first one asked for don't count" {
  expect longest_hours([0, 24, 48, 72], from: 2) == 24
}

test "days off bridge that many dates in a row, each time, but add nothing at the ends" {
  expect longest_hours([0, 72, 144], days_off: 2) == 144
  expect longest_hours([0, 72, 168, 192], days_off: 2) == 72
  expect longest_hours([48, 50], days_off: 31) == 2
  expect longest_hours([0, 48, 72], from: 1, days_off: 2) == 24
}
