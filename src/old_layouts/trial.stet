// Reads trials from old histories. README.md in this folder lists the layouts.
part of trial

pub Trial is Bytes {
  version = 2
  first_given as "given", last_repeated as "repeated", last_overtook as "renewed"

  fn upgrade(take old: TrialV1) -> Trial {
    TrialV1 { resource, given, from, to, smallest, applied, last_unchanged, kill, strain } =
      take old
    var rollout = Rollout()
    if to < from and applied is some(known) {
      rollout.note_reduced(known.first, known.size)
      rollout.note_reduced(known.last, known.size)
      if last_unchanged is some(time) and time > known.last {
        // No reduced size was seen in between, so a take-back dates from a day after the last one.
        rollout.note_unchanged(min(time, known.last + seconds_per_day + 1))
        rollout.note_unchanged(time)
      }
    }

    Trial { resource, first_given: given, from, to, smallest, applied, rollout, kill, strain }
  }
}

// The first layout has one last sample at an unchanged size, and not one for each date.
data TrialV1 {
  resource: Resource,
  given: Second,
  from: Amount,
  to: Int,
  smallest: Amount,
  applied: Applied? = none,
  last_unchanged: Second? = none,
  kill: Setback? = none,
  strain: Map<Day, Strain> = Map(),
}

pub TrialV1 is Bytes

// Up to the fifth layout, an instance that was ahead was noted as if it had the old size. No
// instance really had that after `last_unmoved`, unless its samples belonged to newer advice, up to
// `last_of_newer`.
pub fn Trial.drop_false_take_backs(edit self, last_of_newer: Second) {
  if @ahead.is_empty() { return }
  @last_ahead = @rollout.forget_unchanged_after(max(last_of_newer, @last_unmoved else 0))
}
