// Reads rollouts from old histories. README.md in this folder lists the layouts.
part of rollout

pub Rollout is Bytes {
  version = 2

  fn upgrade(take old: RolloutV1) -> Rollout {
    RolloutV1 { first_reduced, days, .. } = take old
    var rollout = Rollout { first_reduced, has_lost_sizes: first_reduced is not none }
    for _, last in days {
      if last.reduced is some(seen) { rollout.note_reduced(seen.time, seen.size) }
      if last.unchanged is some(time) { rollout.note_unchanged(time) }
    }

    rollout
  }
}

// The second layout has one reduced size for each date, and was settled by any that came late.
data RolloutV1 {
  first_reduced: Second? = none,
  settled: Second? = none,
  days: Map<Day, LastSamplesV1> = Map(),
}

data LastSamplesV1 { reduced: Sighting? = none, unchanged: Second? = none }

pub RolloutV1 is Bytes

// The second layout didn't keep every size that it saw. A repeated sample would bring a lost one
// back, so folding a file again would change advice.
pub fn Rollout.ignores_repeated_samples(self) -> Bool { @has_lost_sizes }

// For the false take-backs of the fifth layout and before. Returns the latest time that was
// forgotten.
pub fn Rollout.forget_unchanged_after(edit self, limit: Second) -> Second? {
  var latest: Second? = none
  for day, edit last in @days {
    if last.unchanged is some(time) and time > limit {
      latest = max(time, latest else 0)
      last.unchanged = if day == day_of(limit) { limit } else { none }
    }
  }

  latest
}
