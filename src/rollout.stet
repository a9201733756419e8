// Tells whether a reduction was taken back, from the sizes that were in place on each date.
//
// Each date is judged by itself, so samples may come in any order, and nothing that happens on a
// later date hides a take-back.
part old_layouts/rollout

import bytes { Bytes }
import ./calendar { Day, Second, day_of, seconds_per_day }
import ./quantities { Amount }

// A reduction that's taken back sooner than this is assumed to have hurt in a way that the samples
// don't show, such as latency.
const undo_seconds = 31 * seconds_per_day

pub data Sighting { time: Second, size: Amount }

// A reduced size, and whether it was a newer reduction that put it in place.
data Reduced { size: Amount, is_newer: Bool = false }

// An instance at another reduced size has only left this one if it's a quarter above it, or more.
// Going back up from a newer reduction is that one's take-back, and leaves the older one in place.
fn Reduced.is_kept_by(self, other: Amount) -> Bool {
  @is_newer or other <= @size or other * 4 < @size * 5
}

// One date's last sample at each reduced size, and its last at the old size or a larger one.
data LastSamples { reduced: Map<Reduced, Second> = Map(), unchanged: Second? = none }

pub type Rollout {
  first_reduced: Second? = none,
  // By the end of this date every size had lasted or been taken back, so later ones aren't kept.
  settled: Day? = none,
  days: Map<Day, LastSamples> = Map(),
  has_lost_sizes: Bool = false,  // Only old_layouts/rollout.stet uses this.
}

pub fn Rollout.new() -> Rollout { Rollout {} }

pub fn Rollout.note_reduced(edit self, time: Second, size: Amount, is_newer: Bool = false) {
  if @is_settled_before(time) { return }
  first = min(time, @first_reduced else time)
  @first_reduced = first

  // A size that was left at the last moment needs another day to be judged.
  if time - first >= undo_seconds + seconds_per_day { @settled = day_of(time) }

  edit last = @days.get_or_insert_by(day_of(time), () => LastSamples {})
  edit known = last.reduced.get_or_insert(Reduced { size, is_newer }, time)
  known = max(known, time)
}

pub fn Rollout.note_unchanged(edit self, time: Second) {
  if @is_settled_before(time) { return }
  edit last = @days.get_or_insert_by(day_of(time), () => LastSamples {})
  last.unchanged = max(time, last.unchanged else 0)
}

fn Rollout.is_settled_before(self, time: Second) -> Bool {
  @settled is some(settled) and settled < day_of(time)
}

fn Rollout.is_early(self, time: Second) -> Bool {
  @first_reduced is some(first) and time - first < undo_seconds
}

// A size that hadn't lasted long enough to be trusted was kept at this time or later, and is now
// left by every instance. `smallest` is the least of the reduced sizes that are running.
pub fn Rollout.is_being_left(self, since: Int, smallest: Amount?) -> Bool {
  (_, standing) = @judge()
  standing.any(
    (reduced, kept) => kept >= since and not (smallest is some(size) and reduced.is_kept_by(size))
  )
}

// Returns each size that was taken back, with the time of the last sample that kept it.
pub fn Rollout.take_backs(self) -> List<Sighting> { @judge().0 }

// Returns the take-backs, and when each size that could still be taken back was last kept. Old and
// new sizes run side by side during a rollout, so a size has to be left for a day.
fn Rollout.judge(self) -> (List<Sighting>, Map<Reduced, Second>) {
  var found = List<Sighting>(), standing = Map<Reduced, Second>()
  for day in @days.keys().sorted() {
    last = @days[day]
    for reduced, time in last.reduced { standing[reduced] = time }

    ladder = last.ladder()
    end = max(ladder.last()?.time else 0, last.unchanged else 0)
    for reduced, edit kept in standing {
      keepers = ladder.partition_point(rung => reduced.is_kept_by(rung.size))
      if keepers > 0 { kept = ladder[keepers - 1].time }
      if end > kept + seconds_per_day { found.push(Sighting { time: kept, size: reduced.size }) }
    }

    standing.retain((_, kept) => end <= kept + seconds_per_day and @is_early(kept))
  }

  (found, standing)
}

// Returns the date's reduced sizes in rising order, each with the last time at it or a smaller one.
fn LastSamples.ladder(self) -> List<Sighting> {
  var rungs = @reduced.map((reduced, time) => Sighting { time, size: reduced.size })
  rungs.sort_by(rung => rung.size)
  for at in 1..rungs.size { rungs[at].time = max(rungs[at].time, rungs[at - 1].time) }
  rungs
}
