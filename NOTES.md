# Notes

## Open questions
- **How long is a business cycle?** The spec speaks of monthly peaks, so it's 31 days unless
  `--cycle` says otherwise.
- **When has a cycle been observed?** When samples span that many times 24 hours with no UTC date
  missing, since the missing day could be the busy one. So a service that's switched off at
  weekends is never reduced. One sample is enough for a date, so hours may be missing.
- **Does a new release start the cycle again?** No. A service that's released every week would
  never be reduced.

## Rules that must always hold
1. I'm never told to use a memory size at or below one that killed the same release.
2. I'm offered no reduction until a full business cycle has been observed.
3. No sample is counted twice, however my files overlap.
4. Every size that I'm told to use is a whole multiple of the allowed step.
5. A monthly peak still fits in the size that I'm told to use, though its day has faded.
6. I'm not told to repeat a reduction that went badly.
7. A run that fails, crashes or meets another run never leaves my history damaged or half changed.
