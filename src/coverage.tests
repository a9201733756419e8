fn longest_hours(hours: [Int], from: Day = 0) -> Int {
  var coverage = Coverage()
  for hour in hours { coverage.note(hour * 3600) }
  coverage.longest_stretch(from, 100) / 3600
}

test "a stretch runs from its first sample to its last, in whichever order they came" {
  expect longest_hours([]) == 0
  expect longest_hours([5]) == 0
  expect longest_hours([23, 24]) == 1
  expect longest_hours([50, 30, 7, 5, 49]) == 45
}

test "a date with no sample breaks a stretch" {
  expect longest_hours([0, 23, 48, 60]) == 23
  expect longest_hours([0, 23, 48, 80]) == 32
}

test "days before the first one asked for don't count" {
  expect longest_hours([0, 24, 48, 72], from: 2) == 24
}
