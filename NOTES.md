# Notes

## Rules that must always hold
1. I'm never told to use a memory size at or below one that killed the same release.
2. I'm offered no reduction until the service's full business cycle has been observed.
3. No sample is counted twice, however my files overlap, and folding a file again changes no advice.
4. Every size that I'm told to use is a whole multiple of the allowed step.
5. A recent monthly peak still fits in the size that I'm told to use, though its day has faded, and
   even if I fold one node at a time. A raise that's held to the maximum may do without the quarter
   that's added to a kill, but a maximum never leads to a size that a recent sample doesn't fit in,
   or that has failed.
6. I'm not told to repeat a reduction that went badly in the last year, or that I took back, wholly
   or by a quarter. It's only called undone if some instance was then seen at a larger size.
7. A run that fails, crashes or meets another run never leaves my history damaged or half changed.
8. I'm never told to use a size below a service's minimum or above its maximum, or to reduce a
   frozen service.
9. A raise that the maximum prevents is never passed over in silence. A minimum or a freeze never
   cancels or lowers a raise, unless no multiple of the step lies between the minimum and the
   maximum, and then it's reported as prevented.
10. A service with no settings is sized by the run's options alone, so removing a setting leaves no
    trace but the advice that was given meanwhile.
11. Which instances are running doesn't depend on how my rows were split among runs.

## Other rules

### Samples and time
- Days are UTC. Ages are measured from the newest sample and not from the clock, so old files give
  the advice that they would have given at the time.
- A sample that's more than a day ahead of the clock is refused, as is an amount above 2^50 bytes or
  millicores, a row over 1 MiB, and a name that's empty or has control characters or outer spaces.
- Amounts are rounded up to a byte or a millicore. A step that would need rounding is refused.
  Memory that ends in `m` is thousandths of a byte, and is refused below 1Mi as a slip for `Mi`.
- A size is printed exactly, in the largest binary unit that divides it if there is one. So a
  maximum of `2G` is printed as `1953125Ki`.
- If two rows disagree about one sample, the first is counted, but a kill or a memory peak in either
  is kept.
- A reservation is also the limit. An instance that's killed while using more than it reserved is
  taken to have been killed at what it used.

### Sizes and the list of changes
- A cycle has been observed when samples span that many times 24 hours, with no more dates missing
  in a row than the service's days off. A new release doesn't restart it.
- A service's instances are given one size, so sizes that differ for good need their own service
  names. If running instances differ, the smallest decides a raise, which goes at least as high as
  the largest, and a reduction is from the largest. So with instances at 128Mi and 8Gi, a minimum of
  1Gi gives a raise to 8Gi, and a maximum of 4Gi then reports a need for 8Gi.
- Raises after a kill are listed first, then those after a bad reduction, those for usage, and those
  that only a minimum calls for. Each kind, and the reductions, go by the capacity that they move,
  with a core worth 4Gi. That includes what a minimum adds.
- A service that's left out of `advise` for being behind isn't counted as frozen, but is remembered
  with its settings.

### Settings
- A raise for a minimum has the usual headroom too, so it can go well above the minimum.
- A maximum applies before a reduction is tested for freeing a tenth, so it can bring about one that
  wasn't worth making.
- A kill's quarter still makes a size tight, so a service that was raised to its maximum after a
  kill goes on being reported as needing more, while that month is recent.
- `set` can't refuse a minimum and a maximum with no multiple of the step between them, since the
  step isn't saved.
- A freeze that has run out stays among the service's settings until it's removed.

### Following advice
- Only the changes that `advise` lists are remembered, and they have no result until their service
  has a newer sample. Any other reduction isn't watched, though a kill after it counts.
- New advice replaces unapplied advice in the same direction. Repeated advice keeps its date, unless
  the smallest running size has changed. It becomes the newest, but only for later samples.
- A reduction is applied once an instance moves to the advised size or below the smallest that was
  running, and a raise once one moves above its old size. An instance that keeps its name and its
  size hasn't moved.
- A kill or a starved date is blamed on the newest advice that its instance followed, and on newer
  advice whose size it had already.
- Start-up is only the hour after the first instance moved. It doesn't cover earlier samples of an
  instance that had the size already. A second instance that moves at 23:30 on a later date can
  still starve it, if that date has few other samples at the reduced size.
- Advice has been fine, or has held, only since the last sample at the old size. If the old size
  comes back without being advised, it's reported as changed again, unless it went badly. Dates with
  no samples count towards the time that it has held. So do the days on which an already small
  instance runs alone, once a reduction is applied. After a raise, an already large instance that
  runs alone makes it changed again.
- Advice is forgotten a year after it was last given, was applied, or last went badly or was taken
  back. Kills are never forgotten.

### Take-backs
- **When there is one.** Each date is judged as of its end, so one sample on it that's less than a
  quarter above the reduced size cancels a take-back. It's dated by the last such sample, which has
  to come within 31 days of the first at any reduced size, whatever the cycle. The days on which an
  already small instance runs alone are like a gap in the samples, and don't use up the 31 days. So
  if the reduced instance stops within them, and any instance is at the old size months later, the
  reduction goes from held to undone.
- **What it takes back.** It bars every reduced size that was in place in the 31 days and has been
  left. So after 2 cores, 1900m, 250m and 2 cores again, it's "undone at 1900m", and no reduction is
  offered for a year. But going up by a quarter from a size that a newer reduction put in place
  takes back only that one. A take-back of a size that was killed or starved is reported as that
  trouble.

### Histories from earlier builds
- Samples from before instances had their own percentiles only count towards the pooled one, and not
  towards an instance's 12 hours.
- A reduction that was applied before take-backs by a quarter is judged by the last reduced size of
  each date, which is all that was kept, and by rows that are counted later. That misses a size that
  was left on the date that it was applied, and can show a false take-back if instances had
  different reduced sizes.
- Peaks from before a maximum could take a kill's quarter away count as real use, quarter and all.
- A saved take-back that only an already small instance showed is dropped, unless an instance has
  since had the old size or followed newer advice.
- Advice that was repeated before that made it the newest has to be given once more to become so.
