# steady

steady tells the operator of a cluster how much memory and processor time to reserve for each
service. Most reservations are guesses, which either waste capacity or get a service killed.

Each day you give steady the usage samples that you've collected, and it folds them into a small
saved history, in which older days fade but monthly peaks are kept. It then prints a few worthwhile
changes, the capacity that they free, and how its earlier advice turned out. It changes nothing in
the cluster. Read [Limits](#limits) before you act on its advice.

## Try it
Run these commands from the top of this repository. They build the program, fold five weeks of
samples from three services, and ask for advice. Then they do the same for five more days.

    stet build -o tmp/steady
    rm -rf tmp/demo
    tmp/steady --state tmp/demo fold demo/first.csv
    tmp/steady --state tmp/demo advise
    tmp/steady --state tmp/demo fold demo/second.csv
    tmp/steady --state tmp/demo advise

Between the two files the operator applied two reductions. The second `advise` prints this:

    Advice for 3 services, from samples up to 2026-02-09

    CHANGE  SERVICE  RESOURCE    FROM      TO  INSTANCES  WHY
    raise   search   memory    1280Mi     3Gi          1  killed for lack of memory
    reduce  api      cpu            2    500m          2  usually 392m, peak 400m
    reduce  billing  memory       4Gi  3008Mi          1  usually 560Mi, peak 2.64Gi
    reduce  billing  cpu            1    900m          1  usually 116m, peak 800m

    The reductions free 1.06Gi of memory and 3.1 CPU.
    The raises take 1.75Gi of memory.

    Earlier advice: 1 went badly, 1 on trial, 2 not applied

    ADVISED     SERVICE  RESOURCE  FROM      TO  RESULT
    2026-02-04  search   memory     3Gi  1280Mi  went badly: killed at 1280Mi on 2026-02-08
    2026-02-04  api      memory     2Gi   768Mi  fine for 4 of 31 days
    2026-02-04  api      cpu          2    500m  not applied yet
    2026-02-04  billing  memory     4Gi  3392Mi  not applied, and no longer advised

To see the figures behind one service's advice, run `tmp/steady --state tmp/demo show billing`.

## Commands
| Command | What it does |
|-|-|
| `fold FILE...` | Adds samples to the history. `-` is standard input. If any row is bad, nothing is added. |
| `advise` | Prints up to `--top` (5) raises and as many reductions, and remembers them unless you say `--dry-run`. |
| `show SERVICE` | Prints one service's usage, peaks, kills and earlier advice, and why a size is being kept. |
| `set SERVICE OPTION...` | Saves some of one service's settings, keeps its others, and prints them all. |
| `settings` | Prints the settings of each service that has any. |

The history is kept in the folder that `--state` names, which is `steady-state` by default. Use one
for each cluster. `advise` and `show` take the length of your business cycle as `--cycle` (31 days),
and the steps that sizes come in as `--memory-step` (64Mi) and `--cpu-step` (50m). Those options
aren't saved. The exit code is 1 for a failure and 2 for a wrong command line.

`advise` leaves out a service whose samples are over a week behind the newest of any service.

## A service's own settings
This gives api a memory minimum, and lets it be off at weekends:

    tmp/steady --state tmp/demo set api --min-memory 1Gi --days-off 2

| Option of `set` | What it does |
|-|-|
| `--min-memory SIZE`, `--min-cpu CORES` | No size below this is advised, and a running instance below it gets a raise at once. If nothing else calls for that raise, it's listed after the others. |
| `--max-memory SIZE` | No memory size above this is advised. A size that would be is lowered to the largest multiple of the step that isn't. A `set` that would leave it below `--min-memory` exits 2. |
| `--cycle DAYS` (1 to 366) | Replaces the run's cycle for this service, in observing, peaks, waits and results. |
| `--days-off DAYS` (1 to 31) | This many dates in a row may have no samples without breaking a cycle. The service can also be this much more than a week behind before `advise` leaves it out. |
| `--freeze-until DATE` | No reduction is offered until the service has a sample from after this UTC date. Raises go on. |

The value `none` removes a setting. Settings are saved in the history, apply at once to the samples
that are in it, and last until you change them. The service has to have been folded first.

If a change is called for but the maximum leaves none to make, none is listed or remembered. `show`
gives the size that the service would get with no maximum, and so does `advise`, whatever `--top`
is:

    db needs 5056Mi of memory, over its maximum of 4Gi.

## Samples
A file is CSV with these columns, in any order. Others are ignored.

    time,service,instance,release,memory_used,memory_reserved,cpu_used,cpu_reserved,oom_killed
    2026-01-01T12:00:00Z,api,api-0,v12,575Mi,2Gi,327m,2,

`time` is RFC 3339 or Unix seconds. Amounts are written as in Kubernetes, so a bare number is bytes
or cores. Memory units go up to `Ti`. `oom_killed` is `true` or `1` if the instance was killed for
lack of memory.

Rows with the same service, instance and second are the same sample. Files may overlap and come in
any order. But once a date with samples is 14 days behind its service's newest, it's closed to the
instances that it has had. Later runs skip their rows, apart from their kills and memory peaks.

A closed date still counts the rows of another instance, for one run, so a backlog can be folded one
node at a time. Its processor peak becomes the higher of what it was and that of the new rows by
themselves. Two kinds of closed date skip every row: those over 460 days behind the service's newest
sample, and those closed by a build that didn't yet remember their instances.

Sizes and totals go by the instances that are running. An instance's next sample is expected after
the same gap as its last two had, and it's running until that's 5 minutes overdue, or until it has
been silent for a day. So one that comes back after days counts as running for a day. A sample on a
date that's over 460 days behind the service's newest no longer counts as one of the two, and with
only one, an instance runs for 5 minutes.

## How a size is chosen
- **Usual use** is the 95th percentile of all samples, in which a day counts half as much each week.
- **The peak** is the highest of the calendar months that reach into the last cycle and the 62 days
  before it. For memory that's the highest sample, and for the processor the busiest date's peak.
- **A date's processor peak** is the highest of the 99th percentile of all instances together, and
  each instance's own 95th. Only an instance whose counted samples on that date span at least 12
  hours has its own, so a short-lived instance's start-up doesn't set the size.
- **A killed instance** needed a quarter more than it used or reserved, whichever was larger.
- **The size** is the least multiple of the step that's 25% above usual use, 10% above the peak, 25%
  above any size that has failed, and at least the service's minimum. A size has failed if it killed
  a release that has been seen in the service's last day of samples, or if a reduction to it went
  badly in the last year.
- **A maximum** may take away all of that headroom. In a raise it may take a kill's quarter too, so
  long as the size is above all that an instance killed in the peak's months used or reserved. It
  leaves no change to make if the lowered size is below what's left of the peak or below the
  minimum, or has failed. The same goes for a raise that would grow no instance, or would shrink
  one.
- **A raise** is advised when the peak is over 95% of the reservation, or that's a size that failed
  or is below the minimum.
- **A reduction** has to free a tenth of what the running instances reserve. It waits until a whole
  cycle has been observed with no date missing, apart from days off, and for a cycle after advice
  was applied or went badly. For memory it also waits for a cycle after any kill. It waits, too,
  while an earlier one is being taken back, or the service is frozen.

## How earlier advice is judged
- **A reduction went badly** if an instance was then killed, if a date was starved (over 5% of its
  samples at the reduced size were tight, using over 95% of its processor time), or if you took it
  back. For a cycle after that, a service that's still at that size is told to go back to the one it
  had before. Advice that's given again counts as the newest, so it gets the blame.
- **Start-up is excused:** a date isn't starved if all of its tight samples come less than an hour
  after the first sample that followed the advice. Kills always count.
- **A reduced size is taken back** if, within 31 days, every instance goes to the old size or to a
  quarter above the reduced one, or more, for over a day. That holds even if it was advised. The
  result names the largest size that was taken back. An instance that already had the advised size
  or a smaller one, and still has it, neither shows a take-back nor hides one. So scaling down to it
  takes nothing back.

## Limits
These are the known ways in which the program can let you down.

**You can be told to use too little.**
- An hour's burst on one instance among many may not count as a processor peak, and nor may an
  instance that lives less than 12 hours. So a month-end job can be cut far below what it uses.
  Protect it with `set SERVICE --min-cpu`.
- A peak only counts for a cycle and 62 days more, so a yearly peak needs `--cycle 366`.
- One sample is enough for a date, so with 31 days off, two samples can make a cycle.
- A maximum can cut a healthy service to almost no headroom.
- An old kill stops counting once its release has had no samples for a day. So if you roll back to
  that release, it can meet a size that killed it.

**A reduction that hurt can be offered again.**
- Advice from `show` or `--dry-run` isn't watched, so if you apply it and take it back, it can be
  offered again at once. Run `advise` before you act.
- If instances differ in size, and you apply a reduction after a newer raise was advised, the raise
  can get the blame for any trouble, and the reduced size can be offered again. Run `advise` first,
  and only apply the reduction if it's still listed.
- The 31 days for a take-back start when the first instance is reduced. So a canary that runs for
  longer than that hides a take-back by the rest.
- An instance is known by its name. One that was small already and is renamed passes for one that
  was reduced, and can hide a take-back.

**A raise can be missed.**
- An instance whose next sample is 5 minutes overdue is left out of the totals, and its kills may
  get no raise. That happens if another node's file or clock is further ahead. So the files of one
  run should end at the same time, and if you fold one node at a time, fold them all before you ask
  for advice.
- One row that's dated over a week after the others, though not ahead of the clock, makes `advise`
  leave out every other service until they catch up. No command removes the row.
- A raise never shrinks an instance. So if a rollout has stalled and the largest instance is above
  what the maximum allows, the smaller ones only get a report of what's needed, even after a kill.
- A service that's above its maximum, and can't be reduced to it, keeps its size with no mention,
  unless there would be a change without the maximum.

**A good reduction can be judged wrongly.**
- A date is judged by the samples that it has so far. One tight sample can starve a date that has
  only begun, and the service is told to go back until more of that date is folded.
- One sample from a smaller one-off instance counts as applying a reduction, and then as taking it
  back, which bars that size and all below it for a year.
- A kill is blamed on a reduction for as long as the advice is remembered, even months later and in
  a new release. The service is then told to go all the way back to its old size.
- Just after a rollout that renames instances, the old ones count as running too, until they're
  overdue. So a finished rollout can show as "in place on 3 of 6 instances".

**Folding can lose data, or wait for ever.**
- A last row needs no line ending, so a file that's cut inside its last cell can pass for whole. A
  `250m` that's cut to `250` is read as 250 cores. Folding the whole file afterwards doesn't put
  that right, so only fold finished files.
- Late rows for a date that's closed to their instance are skipped, and their processor peak is
  lost. `fold` says how many it skipped.
- Runs take turns, with no time limit, so a `fold` that's waiting for its input holds up `advise`.
  If `advise` is piped into `fold -` on the same history, both can hang.
- An earlier build may refuse a history that this one has saved, so keep a copy before you upgrade.

## What's proved
The compiler proves these rules for every input. In them, the cycle is the service's own if it has
one, and the recent months are those that reach into the last cycle and the 62 days before it.

The first five are about the samples and settings themselves, in whatever order they came.
src/promises.stet states them.
- An advised memory size is above all that a killed instance used or reserved, if its release has a
  sample in the service's last day.
- A reduction is only offered if the service's samples span a cycle, with no more dates missing in a
  row than its days off.
- Every advised size is a multiple of the step.
- An advised memory size is at least a tenth above every sample of the recent months. If one more
  step would pass the maximum, the samples still fit, but there may be no room to spare. It's always
  above all that an instance killed in those months used or reserved.
- No change is to a size below the service's minimum or above its maximum. A service with a freeze
  is only offered a reduction if it has a sample from after that date.

The rest take the history's word for which instances are running, what each date's processor peak
was, and which reductions went badly.
- No running instance is told to shrink before a cycle has been observed.
- An advised processor size is at least a tenth above the processor peak of each date in the recent
  months, whether or not the date has closed.
- No change is to a size at or below a remembered reduction that went badly. Neither closing days
  nor new advice forgets one within a year.
- A running size that has failed, or that's below a recent peak or the minimum, gets a raise if its
  service has been seen in the last week plus its days off. That's only left off the list if `--top`
  other raises are on it, or if it's reported as over the maximum.
- A maximum leaves the size that's chosen for a service alone, unless it's above the maximum. Then
  either a raise is still a raise and a reduction still a reduction, or the size that was needed is
  reported, whatever `--top` is.
- Setting or lifting a freeze, or setting or increasing a minimum, never cancels or lowers the raise
  that's chosen for a service. But if no multiple of the step is left between the minimum and the
  maximum, the need is reported instead.
- What a change frees is the sum over the running instances, and for a reduction that's at least a
  tenth of what they reserve.
- A sample that has been added can't be counted again, and a skipped one changes no histogram.
- A run saves at most once, and only after it has taken the lock and then read the history. What it
  saves has every kill and memory peak that the history had, and lets none of its samples be counted
  again. `fold` and `advise` save the settings that they read. A bad file or a dry run saves
  nothing.

## What's only tested
No proof covers these jobs.
- **Input and output** are tested by examples. That covers reading CSV and options, merging the
  options of `set` into a service's settings, reading a saved history back, and all printing,
  including the totals.
- **Counting** is tested with drawn files. Every row reaches the history, a new sample is counted
  just once, and folding a file again changes no advice. Folding a backlog one node at a time counts
  the same samples as folding it together, and gives at least the same processor peak.
- **Which instances are running,** and what they reserve, is tested with rows that are split among
  runs in drawn ways, and repeated.
- **A date's percentiles,** and which instances lasted 12 hours, are tested with drawn instances
  among up to 60 idle ones.
- **Choosing and listing changes** is compared with a slow model that keeps every sample, as
  instances apply, hedge and take back advice, and as settings come and go. Only tests show that a
  reduction is ever offered, that a size which fits but is over 95% full gets a raise, and that
  those changes reach the list. The same goes for using the largest size that a maximum allows, for
  raising a killed service whenever that size will do, and for sizing a service with no settings by
  the run's options alone. The order of the list is tested by examples, and so is removing a setting
  without a trace.
- **Following advice** is tested with simulated operators, who keep their own lists of kills and bad
  reductions and are never told to repeat one. That covers remembering advice, noticing that it went
  badly, and not losing that to later samples. Drawn cases also check which advice gets the blame,
  how long it has been fine, what counts as start-up, and that a size is called undone when it was
  taken back and not otherwise.
- **Keeping the history whole** is tested with simulated crashes, power cuts and simultaneous runs,
  which also try whether the lock is held until the save. A checksum is checked each time that the
  history is read.

## Speed and size
`fold` was measured at about two million rows a second, in any order. Two weeks of 200 services with
1,000 instances, sampled each minute, made a 10 MB history and took 180 MB of memory. With unevenly
spaced times it was 70 MB, since the open days remember each sample's second. A closed day takes a
few bytes, and each instance of the last 460 days takes its name and about 15 more. So 500 days of
those instances, sampled twice a day, made 5 MB, or 22 MB if they all got new names every day.

## Working on it
`stet prove` checks the proofs, and `stet test --scripts` runs the tests. NOTES.md has the rules
that must always hold, and the finer ones that this page leaves out.

| To change | Start in |
|-|-|
| The commands and their options | src/main.stet and src/command_line.stet |
| What's remembered about a service | src/service.stet and src/usage.stet |
| How a size is chosen | src/assessment.stet, src/holds.stet and src/sizing.stet |
| How advice is followed | src/attribution.stet, src/trial.stet and src/rollout.stet |
| What's claimed about advice | src/promises.stet, src/safety.stet and src/proofs/ |
| How old histories are read | src/old_layouts/ |
| The tests of whole commands | src/main.tests and src/end_to_end/ |
