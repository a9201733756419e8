import ./helpers { sample }

test "the largest kill counts, and an instance may have been using more than it reserved" {
  var releases = Releases()
  releases.note(sample(10, memory: (900, 1000)))
  expect releases.fatal_size(0) is none
  releases.note(sample(20, memory: (300, 500), was_killed: true))
  expect releases.fatal_size(0) == 500
  releases.note(sample(30, memory: (700, 500), was_killed: true))
  releases.note(sample(40, memory: (100, 200), was_killed: true))
  expect releases.fatal_size(0) == 700
}

test "a kill stops counting when its release is replaced, and counts again after a rollback" {
  var releases = Releases()
  releases.note(sample(10, release: "v1", was_killed: true))
  releases.note(sample(20, release: "v2"))
  expect releases.fatal_size(10) == 1000
  expect releases.fatal_size(11) is none

  releases.forget_before(11)
  releases.note(sample(30, release: "v1"))
  expect releases.fatal_size(11) == 1000
}
