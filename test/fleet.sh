#!/bin/sh
# Folds two million samples: 100 services with 2 instances each, every 5 minutes for 35 days.
set -eu

# Prints the samples from one day up to another, of instances whose names have this prefix. Each
# service has a memory peak on January 31.
samples() {
  awk -v from="$1" -v to="$2" -v prefix="${3:-i}" 'BEGIN {
    print "time,service,instance,release,memory_used,memory_reserved,cpu_used,cpu_reserved,oom_killed"
    for (tick = from * 288; tick < to * 288; tick++)
      for (service = 0; service < 100; service++)
        for (instance = 0; instance < 2; instance++) {
          memory = tick == 30 * 288 ? 900 : 300 + tick * 7 % 100
          printf "%d,s%d,%s%d,v1,%dMi,%dMi,%dm,1,\n",
            1767225600 + tick * 300, service, prefix, instance, memory, 2048 + service,
            700 + tick * 13 % 100
        }
  }'
}

expect_text() {
  grep -qF -- "$1" out || { echo "expected '$1', but got: $(cat out)"; exit 1; }
}

samples 0 30 | "$PROGRAM" fold - > out
expect_text "Counted 1,728,000 samples."
"$PROGRAM" advise > out
expect_text "No reduction yet for 100 services"

samples 28 35 | "$PROGRAM" fold - > out
expect_text "Counted 288,000 samples."
expect_text "Skipped 115,200 that had been counted already."
"$PROGRAM" advise > out
expect_text "reduce  s99      memory    2147Mi  1Gi          2"
expect_text "The reductions free 10.95Gi of memory."

test "$(wc -c < steady-state/history)" -lt 1000000

# Another node's backlog is counted once, though its dates have closed.
samples 10 20 other | "$PROGRAM" fold - > out
expect_text "Counted 576,000 samples."
samples 10 20 other | "$PROGRAM" fold - > out
expect_text "Skipped 576,000 from days that were folded in and closed."

test "$(wc -c < steady-state/history)" -lt 1000000

# Each kind of setting takes effect on that history, and removing them all leaves no trace.
cp steady-state/history before
"$PROGRAM" set s99 --freeze-until 2026-02-04 > out
"$PROGRAM" set s98 --cycle 366 --days-off 31 > out
"$PROGRAM" set s0 --min-memory 4Gi > out
"$PROGRAM" advise --dry-run > out
expect_text "raise   s0       memory       2Gi  4Gi          2  below its minimum"
expect_text "No reduction yet for 1 service, until a full 366-day cycle has been observed."
expect_text "No reduction for 1 frozen service."
"$PROGRAM" set s97 --max-memory 1000Mi > out
"$PROGRAM" set s1 --max-memory 900Mi > out
"$PROGRAM" advise --dry-run > out
expect_text "2145Mi  960Mi          2  usually 400Mi, peak 900Mi, maximum 1000Mi"
expect_text "s1 needs 1Gi of memory, over its maximum of 900Mi."
for service in s0 s1 s97 s98 s99; do
  "$PROGRAM" set $service --min-memory none --max-memory none --cycle none --days-off none \
    --freeze-until none > out
done
cmp before steady-state/history
