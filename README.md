# steady

Advises how much memory and processor time to reserve for each service in a cluster. Give it each
day's usage samples, and it keeps small fading histograms and monthly peaks. It prints a few
worthwhile changes, the capacity that they free, and how its earlier advice turned out.

## Try it
    stet build -o tmp/steady
    tmp/steady --state tmp/demo fold demo/first.csv
    tmp/steady --state tmp/demo advise
    tmp/steady --state tmp/demo fold demo/second.csv
    tmp/steady --state tmp/demo advise
    tmp/steady --state tmp/demo show billing

Between the two files the operator applied two reductions. The second `advise` prints:

    Advice for 3 services, from samples up to 2026-02-09

    CHANGE  SERVICE  RESOURCE    FROM      TO  INSTANCES  WHY
    raise   search   memory    1280Mi     3Gi          1  killed for lack of memory
    reduce  api      cpu            2    500m          2  usually 392m, peak 400m
    reduce  billing  memory       4Gi  3008Mi          1  usually 560Mi, peak 2.64Gi
    reduce  billing  cpu            1    900m          1  usually 116m, peak 800m

    The reductions free 1.06Gi of memory and 3.1 CPU.
    The raises take 1.75Gi of memory.

    Earlier advice: 1 went badly, 1 on trial, 2 not applied

    ADVISED     SERVICE  RESOURCE  FROM      TO  RESULT
    2026-02-04  search   memory     3Gi  1280Mi  went badly: killed at 1280Mi on 2026-02-08
    2026-02-04  api      memory     2Gi   768Mi  fine for 4 of 31 days
    2026-02-04  api      cpu          2    500m  not applied yet
    2026-02-04  billing  memory     4Gi  3392Mi  not applied, and no longer advised

## Commands
| Command | What it does |
|-|-|
| `fold FILE...` | Adds samples to the history. `-` is standard input. If any row is bad, nothing is added. |
| `advise` | Prints up to `--top` (5) raises and as many reductions, and remembers them unless you say `--dry-run`. |
| `show SERVICE` | Prints one service's usage, peaks, kills and earlier advice, and why a size is being kept. |

The history is in the folder `--state` (`steady-state`). Use one for each cluster. `advise` and
`show` take `--cycle` (31 days), `--memory-step` (64Mi) and `--cpu-step` (50m), which aren't saved.
The exit code is 1 for a failure and 2 for a wrong command line.

## Samples
A file is CSV with these columns, in any order. Others are ignored.

    time,service,instance,release,memory_used,memory_reserved,cpu_used,cpu_reserved,oom_killed
    2026-01-01T12:00:00Z,api,api-0,v12,575Mi,2Gi,327m,2,

`time` is RFC 3339 or Unix seconds. Amounts are written as in Kubernetes, so a bare number is bytes
or cores. `oom_killed` is `true` or `1` if the instance was killed for lack of memory.

Rows with the same service, instance and second are the same sample. Files may overlap and come in
any order. But once a day with samples is 14 days behind its service's newest, it's closed, and
later runs skip its rows, apart from their kills and memory peaks. So fold a backlog in one command.

## How a size is chosen
- **Usual use** is the 95th percentile of all samples, in which a day counts half as much each week.
- **The peak** is the highest of the calendar months that reach into the last cycle and the 62 days
  before it. For memory that's the highest sample, and for the processor the busiest day's 99th
  percentile.
- **A killed instance** needed a quarter more than it used or reserved, whichever was larger.
- **The size** is the least multiple of the step that's 25% above usual use, 10% above the peak, and
  25% above any size that has failed. A size has failed if it killed a release that has been seen in
  the service's last day of samples, or if a reduction to it went badly in the last year.
- **A raise** is advised when the peak is over 95% of the reservation, or that's a size that failed.
- **A reduction** has to free a tenth. It waits until a whole cycle has been observed with no date
  missing, and for a cycle after advice was applied or went badly. For memory it also waits for a
  cycle after any kill.
- **A reduction went badly** if an instance was then killed, if over 5% of a day's samples used over
  95% of the reduced processor time, or if you took it back within 31 days. For a cycle after that,
  a service that's still at that size is told to go back to the one it had before.

## What's proved, and what's tested
Proved, for every history and every choice of options:
- Each change that's picked is a multiple of the step. A memory size is above every remembered kill
  of the releases seen in the service's last day of samples. Telling which those are is only tested.
- No running instance is told to shrink unless its service's samples span a cycle with no date
  missing. Recording each day's first and last sample, and telling which instances are running, are
  only tested.
- No change is at or below a remembered reduction that went badly. Noticing that one did, and
  remembering it for a year, are only tested.
- Adding a kill to the history records its size, and no later change to the history forgets it.
- A sample that has been added can't be counted again, and a skipped one changes no histogram.
- The sizing rule leaves room for the peak that it's given, and always raises a size that's below
  that peak or that has failed. Finding the peak is only tested.
- A dry run doesn't save.

Only tested: reading CSV, fading and percentiles (against a slow model), ranking, the printed text,
that a saved history reads back, and that crashes, power cuts and simultaneous runs leave it whole.
A checksum is checked each time that the history is read.

Measured: `fold` reads about a million rows a second. Two weeks of 200 services with 1,000 instances,
sampled each minute, made an 8 MB history and took 180 MB of memory. With unevenly spaced times
it was 57 MB, since the open days remember each sample's second. A closed day takes a few bytes.
