# Notes

## Open questions
- **Do the days on which an already small instance runs alone use up the 31 days for a take-back?**
  They don't, since that would hide one. For take-backs they're like a gap in the samples. So if the
  instance that was reduced stops within the 31 days, and any instance is at the old size months
  later, the reduction goes from held to undone.

## Rules that must always hold
1. I'm never told to use a memory size at or below one that killed the same release.
2. I'm offered no reduction until the service's full business cycle has been observed.
3. No sample is counted twice, however my files overlap, and folding a file again changes no advice.
4. Every size that I'm told to use is a whole multiple of the allowed step.
5. A recent monthly peak still fits in the size that I'm told to use, though its day has faded, and
   even if I fold one node at a time. Only a raise that's held to the maximum may do without the
   quarter that's added to a kill.
6. I'm not told to repeat a reduction that went badly in the last year, or that I took back, wholly
   or by a quarter.
7. A run that fails, crashes or meets another run never leaves my history damaged or half changed.
8. I'm never told to use a size below a service's minimum, or to reduce a frozen service.
9. A minimum or a freeze never cancels or lowers a raise. But if no multiple of the step lies
   between the minimum and the maximum, the raise is reported as prevented.
10. A service with no settings is sized by the run's options alone. Removing a setting leaves no
    trace but the advice that was given meanwhile.
11. I'm never told to use more memory than a service's maximum.
12. A raise that the maximum prevents is never passed over in silence.
13. A maximum never leads to a size that a recent sample doesn't fit in, or that has failed.
14. A reduction is only called undone if some instance was then seen at a larger size.
15. Which instances are running doesn't depend on how my rows were split among runs.

## Other rules
- A business cycle is the service's own if it has one, or else the run's `--cycle`, or 31 days. It
  has been observed when samples span that many times 24 hours, with no more UTC dates missing in a
  row than the service's days off. One sample is enough for a date, and a new release doesn't
  restart it. So with 31 days off, two samples can make a cycle.
- A service's cycle doesn't change the 31 days in which a reduction can be taken back.
- A raise for a minimum has the usual headroom too, so it can go well above the minimum. Like any
  raise by a quarter, it takes back a reduction that was applied in the 31 days before.
- A raise for a minimum goes at least as high as the largest instance, like any raise. So with
  instances at 128Mi and 8Gi, a minimum of 1Gi gives a raise to 8Gi.
- Advice that a setting rules out just leaves the list of changes. Like any advice, it has no result
  until its service has a newer sample.
- A maximum applies before a reduction is tested for freeing a tenth, so it can bring about one that
  wasn't worth making. That still waits like any other.
- A raise that's held to the maximum never shrinks a larger instance. So with a tight instance at
  1Gi and another at 8Gi, a maximum of 4Gi reports a need for 8Gi.
- If no multiple of the step lies between the minimum and the maximum, the need is reported, even if
  there'd be a raise without the minimum. `set` can't refuse that, since the step isn't saved.
- A kill's quarter still makes a size tight, so a service that was raised to its maximum after a
  kill goes on being reported as needing more, while that month is recent.
- In a history from before a maximum could take a kill's quarter away, the saved peaks count as real
  use, quarter and all.
- A need is only reported if there'd be a raise or a reduction without the maximum. Otherwise a
  service that's above its maximum, and can't be reduced to it, keeps its size with no mention.
- A freeze that has run out stays among the service's settings until it's removed.
- A monthly peak counts for a cycle and 62 days more, so a yearly peak needs `--cycle 366`. A bad
  reduction counts for a year.
- A reservation is also the limit. An instance that's killed while using more than it reserved is
  taken to have been killed at what it used.
- A last row with no line ending is taken to be whole, as CSV allows.
- Runs take turns, with no time limit, so a `fold` that's waiting for its input holds up `advise`.
- Days are UTC. Ages are measured from the newest sample and not from the clock, so old files give
  the advice that they would have given at the time.
- A sample that's more than a day ahead of the clock is refused, as is an amount above 2^50 bytes or
  millicores, a row over 1 MiB, and a name that's empty or has control characters or outer spaces.
- Amounts are rounded up to a byte or a millicore. A step that would need rounding is refused.
  Memory that ends in `m` is thousandths of a byte, and is refused below 1Mi as a slip for `Mi`.
- If two rows disagree about one sample, the first is counted, but a kill or a memory peak in either
  is kept.
- Samples from a history that was saved before instances had their own percentiles only count
  towards the pooled one, and not towards an instance's 12 hours.
- An instance is running until its next sample is 5 minutes overdue, going by its last two, or until
  it has been silent for a day. So one that comes back after days counts as running for a day. Freed
  capacity is added up over the running instances.
- The 5 minutes hold across nodes too. If one node's clock or file runs further ahead, the instances
  on the others don't count as running, and if they're smaller, their kills get no raise.
- A service's instances are given one size. One that was small already is known by its name, so if
  it's renamed it passes for one that was reduced, and can hide a take-back. Sizes that differ for
  good need their own service names.
- If running instances differ in size, the smallest decides a raise, which goes at least as high as
  the largest. A reduction is from the largest, and has to free a tenth of what they all reserve.
- A service that's over a week plus its days off behind the newest sample is left out of `advise`,
  and isn't counted as frozen, but is remembered with its settings.
- Raises after a kill are listed first, then those after a bad reduction, those for usage, and those
  that only a minimum calls for. Each kind, and the reductions, go by the capacity that they move,
  with a core worth 4Gi. That includes what a minimum adds.
- Only the changes that `advise` lists are remembered. A reduction is applied once an instance moves
  to the advised size or below the smallest that was running, and a raise once one moves above its
  old size. An instance that keeps its name and its size hasn't moved. New advice replaces unapplied
  advice in the same direction.
- Advice has been fine, or has held, only since the last sample at the old size. If the old size
  comes back without being advised, it's reported as changed again, unless it went badly. Dates with
  no samples count towards the time that it has held.
- An instance that had a reduction's size already, or a smaller one, and still has it, neither shows
  a take-back nor hides one. Once the reduction is applied, the days on which it runs alone count as
  fine. That isn't so for a raise, which is then reported as changed again.
- In a history from before that rule, a take-back that only such an instance showed is dropped,
  unless an instance has since had the old size or followed newer advice.
- Only the hour after the first instance moved is start-up. A second instance that moves at 23:30 on
  a later date can still starve it, if that date has few other samples at the reduced size.
- Tight samples from before advice was first followed, on an instance that had the size already,
  aren't start-up.
- A kill or a starved day is blamed on the newest advice that its instance followed, and on newer
  advice whose size it had already. A take-back of a size that was killed or starved is reported as
  that trouble.
- A take-back bars every reduced size that was in place in the 31 days and has been left, and not
  only the last. So after 2 cores, 1900m, 250m and 2 cores again, it's "undone at 1900m", and no
  reduction is offered for a year.
- A take-back is judged as of the end of each date, so one sample on that date that's less than a
  quarter above the reduced size cancels it. It's dated by the last such sample, which has to come
  within 31 days of the first at any reduced size. An operator who tries that size again within the
  year is told to raise it.
- Going up by a quarter from a size that a newer reduction put in place takes back only that one.
- A reduction that was applied in a history from before take-backs by a quarter is judged by the
  last reduced size of each date, which is all that was kept, and by rows that are counted later.
  That misses a size that was left on the date that it was applied, and can show a false take-back
  if instances had different reduced sizes.
- Repeated advice keeps its date, unless the smallest running size has changed. It counts as the
  newest, but only for samples from after it was repeated. In a history from before that rule, it
  has to be given once more to become the newest.
- A reduction that wasn't advised, or only by `show` or `--dry-run`, isn't watched, though a kill
  after it counts like any other.
- Advice is forgotten a year after it was last given, was applied, or last went badly or was taken
  back. Kills are never forgotten.
