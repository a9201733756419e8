#!/bin/sh
# Folds one day of 20 instances, sampled each second, in different orders. Each has to give the
# same result as oldest first, in about the same processor time.
set -eu

# Writes the day. The argument works out the second of the rows that come nth.
samples() {
  awk 'BEGIN {
    print "time,service,instance,release,memory_used,memory_reserved,cpu_used,cpu_reserved,oom_killed"
    for (n = 0; n < 86400; n++) {
      second = '"$1"'
      for (instance = 0; instance < 20; instance++)
        printf "%d,api,i%d,v1,%dMi,4Gi,%dm,2,\n",
          1767225600 + second, instance, 300 + second * 7 % 100, 700 + second * 13 % 100
    }
  }' > day.csv
}

# Prints the milliseconds of processor time that the quickest of three folds took.
fold_time() {
  for _ in 1 2 3; do
    rm -rf steady-state
    ("$PROGRAM" fold day.csv > result; times) | tail -n 1 |
      awk -F '[ms ]+' '{ printf "%d\n", (($1 + $3) * 60 + $2 + $4) * 1000 }'
  done | sort -n | head -n 1
  "$PROGRAM" show api >> result
}

samples n
oldest_first=$(fold_time)
grep -qF "Counted 1,728,000 samples." result
mv result expected

expect_same() {
  samples "$2"
  took=$(fold_time)
  cmp expected result
  if [ "$took" -gt $((oldest_first * 2)) ]; then
    echo "$1 took $took ms, against $oldest_first ms oldest first"
    exit 1
  fi
}

expect_same "newest first" "86399 - n"
expect_same "each half newest first" "(n < 43200 ? 43199 : 129599) - n"
expect_same "even seconds, and then odd ones" "n % 43200 * 2 + (n >= 43200)"
expect_same "scattered" "n * 53401 % 86400"
