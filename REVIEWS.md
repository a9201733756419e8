# Reviews

## 2027-01-09, at 6deb581

This review looked where the one below didn't: at which advice a sample is credited to, scaling
down, dates that are partly folded, and histories from older builds. The code hasn't changed, so
that review's two bugs are still open.

### Bugs, worst first
Each input starts on a new history, and uses these shell functions. `days` folds hourly samples from
one day of 2026 up to another, for each `INSTANCE,MEMORY_RESERVED,CPU_USED,CPU_RESERVED`.

    steady() { tmp/main --state tmp/review "$@"; }
    days() {
      python3 -c '
    import sys
    print("time,service,release,memory_used,oom_killed,instance,memory_reserved,cpu_used,cpu_reserved")
    for hour in range(int(sys.argv[1]) * 24, int(sys.argv[2]) * 24):
        for cells in sys.argv[3:]: print(f"{1767225600 + hour * 3600},api,v1,500Mi,,{cells}")
    ' "$@" | steady fold -
    }

**1. A reduction that starved a service is offered again, if a raise was advised while it waited.**
The reduction is advised, then a raise that nobody applies, and then the reduction again.

    days 0 33 a,640Mi,300m,2 b,640Mi,300m,350m
    steady advise                                      # reduce 2 to 400m
    steady set api --min-cpu 400m; steady advise       # raise 350m to 2
    steady set api --min-cpu none; steady advise       # reduce 2 to 400m
    days 33 70 a,640Mi,300m,400m b,640Mi,300m,400m     # The reduction is applied,
    days 70 72 a,640Mi,400m,400m b,640Mi,400m,400m     # and starves both instances.
    steady advise
    days 72 200 a,640Mi,300m,2 b,640Mi,300m,2
    steady advise

- **The right answer:** the reduction "went badly: starved at 400m", the service is told to go back
  to 2 cores, and 400m isn't offered for a year. That's rule 6, and NOTES.md blames a starved day on
  "the newest advice that its instance followed", which was the reduction. Without the two lines
  that have `set`, the program does all that, and its last advice is 500m.
- **What it did:** it called the reduction "not applied, and no longer advised", and said that the
  raise from 350m to 2 "went badly: starved at 400m". It advised 500m and not 2 cores. The last
  `advise`, four months after the starving, printed `reduce  api  cpu  2  400m`.
- **It needs no settings.** In place of those two lines, fold one sample of each instance using 340m
  at 00:00 on day 33, advise, fold the rest of that day at 300m every 5 minutes, and advise. The
  same three pieces of advice are given, and the move to 400m is again credited to the raise.

**2. Scaling down is taken for a take-back, and a healthy service is told to raise 640Mi to 4Gi.**
Instance `b` is a canary that has the smaller size already.

    days 0 33 a,4Gi,800m,1 b,640Mi,800m,1
    steady advise                                      # reduce 4Gi to 640Mi
    days 33 35 a,640Mi,800m,1 b,640Mi,800m,1           # It's applied.
    days 35 37 b,640Mi,800m,1                          # One instance is enough for two days.
    days 37 39 a,640Mi,800m,1 b,640Mi,800m,1
    steady advise

- **The right answer:** no change, and the reduction is "fine for 5 of 31 days", as it is if `a` is
  the one that stays. By README.md, a take-back needs every instance to go to the old size or a
  quarter above the reduced one. Here every sample since the advice is at 640Mi, and none is tight.
- **What it did:** it printed `raise  api  memory  640Mi  4Gi  2  an earlier reduction went badly`,
  which takes 6.75Gi, and "went badly: undone at 640Mi on 2026-02-04". With that raise applied,
  640Mi still wasn't offered in July.

### For the owner to decide
README.md or NOTES.md gives the rule behind each of these. Each was tried, and could hurt a user.

- **A month-end job can be cut to a twenty-fifth of the processor time that it uses.** One of six
  instances used 3800m for 70 minutes on January 31. Two days later the advice was to reduce 4 cores
  to 150m, with "peak 100m". It's the same for an instance that lives 11 hours at 3700m, among 50
  idle ones. The spec says that monthly peaks are kept.
- **One sample can starve a date that has only begun.** A service has a busy minute each midnight,
  and its file ends at 00:00:00. It's told to go from 500m back to 2 cores, since its reduction
  "went badly". The next file makes that "fine for 3 of 31 days".
- **A canary that runs for over 31 days hides a take-back.** The other instance followed it to 640Mi
  on the 34th day, and a day later both went back to 4Gi. 640Mi was offered again at once.
- **One sample from a smaller one-off instance blocks a reduction for a year.** With 4Gi to 640Mi
  advised and never applied, one row at 3Gi made it "undone at 3Gi", and no reduction was left.
- **A kill nine months later is still blamed on a reduction,** even in a new release. The service is
  told to go from 640Mi all the way back to 4Gi.
- **One row that's dated a month ahead hides every other service,** if that's not ahead of the
  clock. A service that had just been killed got no raise, and was only counted among those "with no
  samples in the last week". No command removes the row.
- **Just after a rollout that renames instances, both sets count.** With hourly samples, three
  instances that had all been replaced showed as "in place on 3 of 6 instances".

Decimal sizes are also hard to recognize, though they're exact: `set api --max-memory 2G` prints
"max-memory 1953125Ki".

### Tried, with nothing found
- 300 random histories of 16 rounds, with staggered instances, partial rollouts, take-backs, kills
  and scaling. Folding them one instance at a time, shuffled, with old files folded again, printed
  the same `advise` and `show` as folding them in order.
- The same histories, begun by one of three older builds and carried on by this one. All opened.
  Those from just before settings, and just before maximums, printed the same throughout. A build
  from before maximums refuses today's history, as README.md says.
- A `--state` that's empty, a file, or inside another history. Folding the history itself, a folder,
  a gzip file, a pipe, and one file twice in a run. A private history stays private.
- Reservations of 0, a killed row and its restart in the same second, and the largest steps and
  `--top`.
- Two weeks of 2,000 instances, sampled unevenly every 15 seconds: 161 million rows folded in 60 s,
  and made a 282 MB history. `advise`, `show` and `set` each took under 2 s, and up to 1.5 GB. A
  year of 500 instances folded in one run of 5 s.

## 2027-01-09, at 1471ce6

### Bugs, worst first

**1. Folding a file again changes the advice, and until then a killed instance gets no raise.**
Instance `a` is silent for three days, and comes back for one sample, in which it's killed.

first.csv:

    time,service,instance,release,memory_used,memory_reserved,cpu_used,cpu_reserved,oom_killed
    2026-01-01T12:00:00Z,api,a,v1,500Mi,1Gi,700m,1,
    2026-01-01T12:00:00Z,api,b,v1,500Mi,2Gi,700m,1,
    2026-01-03T12:00:00Z,api,b,v1,500Mi,2Gi,700m,1,

second.csv:

    time,service,instance,release,memory_used,memory_reserved,cpu_used,cpu_reserved,oom_killed
    2026-01-04T12:00:00Z,api,a,v1,1Gi,1Gi,700m,1,true
    2026-01-04T13:00:00Z,api,b,v1,500Mi,2Gi,700m,1,

On a new history, run `fold first.csv`, `fold second.csv`, `advise`, `fold first.csv` and `advise`.

- **The right answer:** both runs of `advise` print the same. Rule 3 in NOTES.md says that "folding
  a file again changes no advice". NOTES.md also says that an instance's pace is forgotten once it
  has been silent for a day, so by the notes `a` isn't running either time.
- **What it did:** the first `advise` printed "No change is worth making." The repeated `fold`
  counted 0 samples and skipped 3. The second `advise` then printed
  `raise  api  memory  1Gi  2Gi  2  killed for lack of memory`. Folding all five rows in one run
  gives that raise too, so the advice also depends on how the rows are split among runs.

**2. A file that's sorted newest first takes minutes to fold, if it has a sample every second.**
This is one day of 200 instances, 17 million rows:

    python3 -c '
    print("time,service,instance,release,memory_used,memory_reserved,cpu_used,cpu_reserved,oom_killed")
    for t in reversed(range(86400)):
        for i in range(200): print(f"{1767225600+t},api,i{i},v1,500Mi,4Gi,100m,2,")' > day.csv

- **The right answer:** `fold day.csv` takes about as long as for the same rows oldest first, which
  was 13 s. README.md asks for no order, and gives about two million rows a second. Exports are
  often newest first.
- **What it did:** it took 264 s. With 30 instances it took 19 s, against 1.4 s. Each was timed
  once. `show` printed the same for both orders, so only time is lost.

### For the owner to decide
README.md or NOTES.md names each of these gaps. Each was tried, and could hurt a user.

- **A maximum can cut a healthy service to almost no headroom.** One that uses 3450Mi of 4Gi gets no
  memory change. With a maximum of 3500Mi it's told to reduce to 3456Mi, 6Mi above its peak. Once
  that's applied, `advise` says that it needs 4352Mi.
- **A killed service can get no raise, though there's room for one.** After a kill at 3Gi, with a
  maximum of 3500Mi, it only "needs 4800Mi". The ticket would "rather have less headroom".
- **So can a service whose rollout has stalled.** With one instance killed at 1Gi, another at 3500Mi
  and a maximum of 3500Mi, it "needs 3520Mi", though 1600Mi would do. It's the same if one instance
  took the ticket's 3776Mi and another is still tight at 3Gi. A minimum and a maximum that are both
  3500Mi leave no raise either.
- **A service can stay above its maximum with no warning.** At 3776Mi, using 3000Mi, with a maximum
  of 3500Mi, `advise` doesn't mention its memory, and `show` says "keep: no change is worth making".
  That's the size that the ticket couldn't schedule.
- **A node whose clock is 7 minutes ahead hides another node's kill.** If the killed instance is the
  smaller one, `advise` says "No change is worth making."
- **A last cell that's cut short can't be put right.** With `250m` cut to `250`, the advice is to
  raise 1 core to 317450m, and folding the whole file afterwards changes nothing.
- **Late rows for a closed date lose their processor peak.** A row at 4 cores was skipped, and the
  peak stayed at 704m. `fold` does say that it skipped one.
- **A rollback can meet a size that killed it.** v1 was killed at 2Gi. After 130 days of v2, the
  advice is 640Mi, with no word about v1.
- **A reduction from `--dry-run` that's applied and taken back is offered again at once.**
- **With 31 days off, two samples are a cycle,** and 4Gi is cut to 640Mi on their word.
- **`advise | fold -` on one history hangs** if `fold` gets its turn first, as each waits for the
  other.

### Tried, with nothing found
- 400 random histories of up to 25 rounds, with shuffled rows, kills, new releases, renamed
  instances, gaps, partial rollouts, take-backs and changing maximums. No memory size broke rules 1,
  4 or 11, no running size that had killed went unmentioned, and folding a file again left `show`
  the same. Their instances were all sampled together, unlike those of bug 1.
- CSV with a BOM, CRLF, bare CRs, blank lines, a repeated header or column, stray quotes, a row
  inside a quoted cell, NULs and bad UTF-8. Odd times, amounts up to 1024Ti, odd names, and bad or
  contradictory values for `set`.
- A history that's cut short, empty or a link, a linked folder, an input that's replaced while it's
  read, a full disk for output, a `fold` that's killed, and 40 of them at once.
- 30,000 services, a million instances and releases, and 1.4 million different sizes after a
  reduction. No command took more than 6 s.
