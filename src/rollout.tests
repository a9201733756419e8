import ./helpers { day, hour }

type Date = Int where 0 <= it <= 8
type Hour = Int where 0 <= it <= 2
data Seen { date: Date, o_clock: Hour, is_reduced: Bool, is_larger: Bool }

// The dates are 0 to 4 and 30 to 33, to be on both sides of each limit.
fn Seen.time(self) -> Second {
  (if @date < 5 { @date } else { @date + 25 }) * day + @o_clock * hour
}

fn Seen.size(self) -> Amount {
  if @is_larger { 600 } else { 500 }
}

test "take-backs are those of a plain list, in whichever order samples came" (samples: List<Seen>) {
  var rollout = Rollout()
  for seen in samples {
    if seen.is_reduced {
      rollout.note_reduced(seen.time(), seen.size())
    } else {
      rollout.note_unchanged(seen.time())
    }
  }

  reduced = samples.filter(seen => seen.is_reduced).sorted_by(seen => (seen.time(), seen.size()))
  var expected = List<Sighting>()
  for at, last in reduced {
    next_date = reduced.get(at + 1)?.date else 9
    is_gone = samples.any(seen => seen.date < next_date and seen.time() > last.time() + day)
    if is_gone and last.time() - reduced[0].time() < 31 * day {
      expected.push(Sighting { time: last.time(), size: last.size() })
    }
  }

  expect rollout.take_backs() == expected
}

test "a gap in the samples isn't a take-back, though the old size is the first one seen after it" {
  var rollout = Rollout()
  rollout.note_reduced(0, 500)
  rollout.note_unchanged(3 * day)
  rollout.note_reduced(3 * day + 1, 500)
  expect rollout.take_backs().is_empty()
}

test "nothing more is kept once a reduction has lasted" {
  var rollout = Rollout()
  for date in 0..365 { rollout.note_reduced(date * day, 500) }
  expect rollout.days.size == 32
}
