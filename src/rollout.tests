import ./helpers { day, hour }

type Date = Int where 0 <= it <= 8
type Hour = Int where 0 <= it <= 2
data Seen { date: Date, o_clock: Hour, is_reduced: Bool, rung: Rung }
type Rung = Int where 0 <= it <= 3

// The dates are 0 to 4 and 30 to 33, to be on both sides of each limit.
fn Seen.time(self) -> Second {
  (if @date < 5 { @date } else { @date + 25 }) * day + @o_clock * hour
}

fn Seen.size(self) -> Amount { [500, 600, 625, 750][@rung] }

test "take-backs are those of a plain list, in whichever order samples came" (samples: List<Seen>) {
  var rollout = Rollout()
  for seen in samples {
    if seen.is_reduced {
      rollout.note_reduced(seen.time(), seen.size())
    } else {
      rollout.note_unchanged(seen.time())
    }
  }

  reduced = samples.filter(seen => seen.is_reduced).sorted_by(seen => seen.time())
  var expected = List<(Second, Amount)>()
  for size in [500, 600, 625, 750] {
    near = reduced.filter(seen => seen.size() * 100 < size * 125)
    var is_in_place = false
    for at, last in near {
      if last.size() == size { is_in_place = true }
      next_date = near.get(at + 1)?.date else 9
      is_gone = samples.any(seen => seen.date < next_date and seen.time() > last.time() + day)
      if is_in_place and is_gone and last.time() - reduced[0].time() < 31 * day {
        expected.push((last.time(), size))
        is_in_place = false
      }
    }
  }

  expect rollout.take_backs().map(last => (last.time, last.size)).sorted() == expected.sorted()
}

test "a size that's left on the 31st day is taken back, though the next size lasts" {
  var rollout = Rollout()
  for time in [0, 31 * day - 1] { rollout.note_reduced(time, 250) }
  for date in 31..40 { rollout.note_reduced(date * day, 1900) }
  expect rollout.take_backs() == [Sighting { time: 31 * day - 1, size: 250 }]
}

test "a size of nothing hasn't been left while it's in place" {
  var rollout = Rollout()
  for date in 0..5 { rollout.note_reduced(date * day, 0) }
  expect rollout.take_backs().is_empty() and not rollout.is_being_left(0, 0)
}

test "a gap in the samples isn't a take-back, though the old size is the first one seen after it" {
  var rollout = Rollout()
  rollout.note_reduced(0, 500)
  rollout.note_unchanged(3 * day)
  rollout.note_reduced(3 * day + 1, 500)
  expect rollout.take_backs().is_empty()
}

test "nothing more is kept once a reduction has lasted" {
  var rollout = Rollout()
  for date in 0..365 { rollout.note_reduced(date * day, 500) }
  expect rollout.days.size == 33
}
