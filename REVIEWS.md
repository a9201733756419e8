# Reviews

## 2027-01-09, at 1471ce6

### Bugs, worst first

**1. Folding a file again changes the advice, and until then a killed instance gets no raise.**
Instance `a` is silent for three days, and comes back for one sample, in which it's killed.

first.csv:

    time,service,instance,release,memory_used,memory_reserved,cpu_used,cpu_reserved,oom_killed
    2026-01-01T12:00:00Z,api,a,v1,500Mi,1Gi,700m,1,
    2026-01-01T12:00:00Z,api,b,v1,500Mi,2Gi,700m,1,
    2026-01-03T12:00:00Z,api,b,v1,500Mi,2Gi,700m,1,

second.csv:

    time,service,instance,release,memory_used,memory_reserved,cpu_used,cpu_reserved,oom_killed
    2026-01-04T12:00:00Z,api,a,v1,1Gi,1Gi,700m,1,true
    2026-01-04T13:00:00Z,api,b,v1,500Mi,2Gi,700m,1,

On a new history, run `fold first.csv`, `fold second.csv`, `advise`, `fold first.csv` and `advise`.

- **The right answer:** both runs of `advise` print the same. Rule 3 in NOTES.md says that "folding
  a file again changes no advice". NOTES.md also says that an instance's pace is forgotten once it
  has been silent for a day, so by the notes `a` isn't running either time.
- **What it did:** the first `advise` printed "No change is worth making." The repeated `fold`
  counted 0 samples and skipped 3. The second `advise` then printed
  `raise  api  memory  1Gi  2Gi  2  killed for lack of memory`. Folding all five rows in one run
  gives that raise too, so the advice also depends on how the rows are split among runs.

**2. A file that's sorted newest first takes minutes to fold, if it has a sample every second.**
This is one day of 200 instances, 17 million rows:

    python3 -c '
    print("time,service,instance,release,memory_used,memory_reserved,cpu_used,cpu_reserved,oom_killed")
    for t in reversed(range(86400)):
        for i in range(200): print(f"{1767225600+t},api,i{i},v1,500Mi,4Gi,100m,2,")' > day.csv

- **The right answer:** `fold day.csv` takes about as long as for the same rows oldest first, which
  was 13 s. README.md asks for no order, and gives about two million rows a second. Exports are
  often newest first.
- **What it did:** it took 264 s. With 30 instances it took 19 s, against 1.4 s. Each was timed
  once. `show` printed the same for both orders, so only time is lost.

### For the owner to decide
README.md or NOTES.md names each of these gaps. Each was tried, and could hurt a user.

- **A maximum can cut a healthy service to almost no headroom.** One that uses 3450Mi of 4Gi gets no
  memory change. With a maximum of 3500Mi it's told to reduce to 3456Mi, 6Mi above its peak. Once
  that's applied, `advise` says that it needs 4352Mi.
- **A killed service can get no raise, though there's room for one.** After a kill at 3Gi, with a
  maximum of 3500Mi, it only "needs 4800Mi". The ticket would "rather have less headroom".
- **So can a service whose rollout has stalled.** With one instance killed at 1Gi, another at 3500Mi
  and a maximum of 3500Mi, it "needs 3520Mi", though 1600Mi would do. It's the same if one instance
  took the ticket's 3776Mi and another is still tight at 3Gi. A minimum and a maximum that are both
  3500Mi leave no raise either.
- **A service can stay above its maximum with no warning.** At 3776Mi, using 3000Mi, with a maximum
  of 3500Mi, `advise` doesn't mention its memory, and `show` says "keep: no change is worth making".
  That's the size that the ticket couldn't schedule.
- **A node whose clock is 7 minutes ahead hides another node's kill.** If the killed instance is the
  smaller one, `advise` says "No change is worth making."
- **A last cell that's cut short can't be put right.** With `250m` cut to `250`, the advice is to
  raise 1 core to 317450m, and folding the whole file afterwards changes nothing.
- **Late rows for a closed date lose their processor peak.** A row at 4 cores was skipped, and the
  peak stayed at 704m. `fold` does say that it skipped one.
- **A rollback can meet a size that killed it.** v1 was killed at 2Gi. After 130 days of v2, the
  advice is 640Mi, with no word about v1.
- **A reduction from `--dry-run` that's applied and taken back is offered again at once.**
- **With 31 days off, two samples are a cycle,** and 4Gi is cut to 640Mi on their word.
- **`advise | fold -` on one history hangs** if `fold` gets its turn first, as each waits for the
  other.

### Tried, with nothing found
- 400 random histories of up to 25 rounds, with shuffled rows, kills, new releases, renamed
  instances, gaps, partial rollouts, take-backs and changing maximums. No memory size broke rules 1,
  4 or 11, no running size that had killed went unmentioned, and folding a file again left `show`
  the same. Their instances were all sampled together, unlike those of bug 1.
- CSV with a BOM, CRLF, bare CRs, blank lines, a repeated header or column, stray quotes, a row
  inside a quoted cell, NULs and bad UTF-8. Odd times, amounts up to 1024Ti, odd names, and bad or
  contradictory values for `set`.
- A history that's cut short, empty or a link, a linked folder, an input that's replaced while it's
  read, a full disk for output, a `fold` that's killed, and 40 of them at once.
- 30,000 services, a million instances and releases, and 1.4 million different sizes after a
  reduction. No command took more than 6 s.
