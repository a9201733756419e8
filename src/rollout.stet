// Tells whether a reduction was taken back, from the sizes that were in place on each date.
//
// Each date is judged by itself, so samples may come in any order, and nothing that happens on a
// later date hides a take-back.
import bytes { Bytes }
import ./calendar { Day, Second, day_of, seconds_per_day }
import ./quantities { Amount }

// A reduction that's taken back sooner than this is assumed to have hurt in a way that the samples
// don't show, such as latency.
const undo_seconds = 31 * seconds_per_day

pub data Sighting { time: Second, size: Amount }

// One date's last sample at a reduced size, and its last at any other.
data LastSamples { reduced: Sighting? = none, unchanged: Second? = none }

pub type Rollout {
  first_reduced: Second? = none,
  // When a reduced size was seen to have lasted. Later samples can't matter, and aren't kept.
  settled: Second? = none,
  days: Map<Day, LastSamples> = Map(),
}

pub Rollout is Bytes

pub fn Rollout.new() -> Rollout { Rollout {} }

pub fn Rollout.note_reduced(edit self, time: Second, size: Amount) {
  if @is_settled_before(time) { return }
  @first_reduced = min(time, @first_reduced else time)
  if not @is_early(time) { @settled = time }

  edit last = @days.get_or_insert(day_of(time), LastSamples {})
  if last.reduced is some(known) and (known.time, known.size) >= (time, size) { return }
  last.reduced = Sighting { time, size }
}

pub fn Rollout.note_unchanged(edit self, time: Second) {
  if @is_settled_before(time) { return }
  edit last = @days.get_or_insert(day_of(time), LastSamples {})
  last.unchanged = max(time, last.unchanged else 0)
}

fn Rollout.is_settled_before(self, time: Second) -> Bool {
  @settled is some(settled) and settled < time
}

fn Rollout.is_early(self, time: Second) -> Bool {
  @first_reduced is some(first) and time - first < undo_seconds
}

// The reduced size was seen at this time or later, and hadn't lasted long enough to be trusted.
pub fn Rollout.is_unsettled_since(self, since: Int) -> Bool {
  @settled is none
    and @days.any((_, last) => last.reduced is some(reduced) and reduced.time >= since)
}

// Returns the last sample at a reduced size before each take-back. Old and new sizes run side by
// side during a rollout, so the new one has to be gone for a day.
pub fn Rollout.take_backs(self) -> List<Sighting> {
  var found = List<Sighting>(), latest: Sighting? = none
  for day in @days.keys().sorted() {
    last = @days[day]
    if last.reduced is some(reduced) {
      latest = if @is_early(reduced.time) { reduced } else { none }
    } else if latest is some(reduced) and (last.unchanged else 0) > reduced.time + seconds_per_day {
      found.push(reduced)
      latest = none
    }
  }

  found
}
